part of label

// Reads a label as it's printed, or as RFC 3339 writes one. A zone such as +09:00 is taken off, so
// 2017-01-01T08:59:60+09:00 gives 2016-12-31T23:59:60. Returns none for anything else, which
// includes a fraction that's finer than a nanosecond.
pub fn Label.parse(text: Str) -> Label? { (try UnboundedLabel.parse(text)).label() }

// A well-formed time with its zone taken off, which may have moved it outside the years 0 to 9999.
pub type UnboundedLabel { day: Int, nanos: NanosOfDay }

// Returns none outside the years 0 to 9999.
pub fn UnboundedLabel.label(self) -> Label? { Label { day: try DayNumber.of(@day), nanos: @nanos } }

// Returns none if the text is malformed.
pub fn UnboundedLabel.parse(text: Str) -> UnboundedLabel? {
  (local, zone) = cut_zone(text.bytes)
  if local.size < 19 or local[10] is not 'T' | 't' | ' ' or local[16] != ':' { return none }
  date = try Date.parse(local[..10])
  minutes_ahead = if zone is some(bytes) { try parse_zone(bytes) } else { 0 }
  minute = try parse_minutes(local[11..16]) - minutes_ahead
  minute_of_day = minute.floor_mod(minutes_per_day)
  on_local_date = try Label.of(
    date,
    minute_of_day / 60,
    minute_of_day % 60,
    try local[17..19].parse_digits(10),
    try parse_fraction(local[19..]),
  )

  UnboundedLabel {
    day: on_local_date.day + minute.floor_div(minutes_per_day),
    nanos: on_local_date.nanos,
  }
}

// Says whether a label's text ends with Z, or with a zone such as +09:00.
pub fn has_zone(text: Str) -> Bool { cut_zone(text.bytes).1 is not none }

fn cut_zone(text: [u8]) -> ([u8], [u8]?) {
  if text.last() is some('Z' | 'z') { return (text[..text.size - 1], text[text.size - 1..]) }
  at = text.size - "+09:00".size
  if text.get(at) is some('+' | '-') { (text[..at], text[at..]) } else { (text, none) }
}

// Returns how many minutes a zone is ahead of Greenwich.
fn parse_zone(zone: [u8]) -> Int? {
  if zone.strip_prefix("+") is some(rest) { return parse_minutes(rest) }
  if zone.strip_prefix("-") is some(rest) { return -(try parse_minutes(rest)) }
  if zone.equals_no_case_ascii("Z") { 0 } else { none }
}

// Reads HH:MM.
fn parse_minutes(text: [u8]) -> Int? {
  if text.size != 5 or text[2] != ':' { return none }
  hour = try text[..2].parse_digits(10)
  minute = try text[3..].parse_digits(10)
  if hour < 24 and minute < 60 { hour * 60 + minute } else { none }
}

// Undoes `fraction_text`, and allows any number of trailing zeros.
fn parse_fraction(text: [u8]) -> Int? {
  if text.is_empty() { return 0 }
  digits = try text.strip_prefix(".")
  if digits.is_empty() or not digits.all(c => c.is_digit()) { return none }
  if digits.size > 9 and digits[9..].any(c => c != '0') { return none }

  var padded: [u8; 9] = ['0'; 9]
  for at, digit in digits.first_items(9) { padded[at] = digit }
  padded.parse_digits(10)
}
