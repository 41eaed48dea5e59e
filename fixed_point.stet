// A stamp's decimal number, held exactly as a count of its unit's smallest part.
//
// Labels have their own code for a fraction, which fits in an Int and so is faster.

pub table Unit | decimals: Int | parts: i128 {
  second       | 9             | 1_000_000_000
  day          | 20            | 100_000_000_000_000_000_000
  week         | 0             | 1
}

// This has room for 2^56 days, which is the most that's read.
pub type Parts = i128 where -(1 << 124) <= it <= 1 << 124

// Reads ASCII digits, with an optional minus, and an optional point with digits on both sides.
// A whole part of more than 2^56 is read as 2^56. That's two billion years even in seconds, so it's
// refused just as its true value would be, and not as malformed.
pub fn parse(written: Str, unit: Unit) -> Parts? {
  // This keeps callers' sums from overflowing. 2^100 is a loose bound on the fraction that's quick
  // to prove, since it needs only that each half in `parse_fraction` fits an Int.
  claim if result is some(parts) { parts.abs() <= (1 << 56) * unit.parts + (1 << 100) }

  (whole, decimals) = written.trim_prefix("-").bytes.cut('.')
  fraction = if decimals is some(digits) { try parse_fraction(digits, unit) } else { 0 }
  size = i128(try whole.parse_size_clamped()) * unit.parts + fraction
  if written.starts_with("-") { -size } else { size }
}

// Reads the digits after a point, and allows any number of trailing zeros.
fn parse_fraction(digits: [u8], unit: Unit) -> Parts? {
  significant = digits.trim_end_chars("0")
  if digits.is_empty() or significant.size > unit.decimals { return none }

  // Twenty digits don't fit in an Int, so they're read as two tens.
  var padded: [u8; 20] = ['0'; 20]
  for at, digit in significant { padded[20 - unit.decimals + at] = digit }
  i128(try padded[..10].parse_digits(10)) * 10_000_000_000 + try padded[10..].parse_digits(10)
}

// Prints as "-1.5", with no trailing zeros, and no point for a whole number.
pub fn text(parts: Parts, unit: Unit) -> Text {
  sign = if parts < 0 { "-" } else { "" }
  (whole, fraction) = (parts.abs() / unit.parts, parts.abs() % unit.parts)
  if fraction == 0 { return "{sign}{whole}" }
  "{sign}{whole}.{fraction.text().pad_start(unit.decimals, '0').trim_end_chars("0")}"
}
