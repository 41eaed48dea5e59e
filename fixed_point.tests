fn reprinted(written: Str, unit: Unit) -> Text? { text(try parse(written, unit), unit) }

test reprinted {
  "0", :second                    => "0"
  "-0.0", :second                 => "0"
  "-0.25", :second                => "-0.25"
  "0012.500", :second             => "12.5"
  "1.000000001000", :second       => "1.000000001"
  "1.0000000001", :second         => none
  "-1.01234567890123456789", :day => "-1.01234567890123456789"
  "9.999999999999999999990", :day => "9.99999999999999999999"
  "1.000000000000000000001", :day => none
}

test "a number is a count of its unit's parts" {
  expect parse("-1.5", :second) == -1_500_000_000
  expect parse("1.00000000020000000003", :day) == 100_000_000_020_000_000_003
}

test "text that isn't a plain decimal number is refused" {
  written = each(
    "",
    "-",
    ".",
    "1.",
    ".5",
    "-.5",
    "+1",
    "--1",
    "1.-5",
    "1.5.0",
    "1.0x0",
    "1e9",
    "1_0",
    " 1",
    "١",
  )
  expect parse(written, each(Unit.all)) is none
}

type Whole = Int where -(1 << 56) <= it <= 1 << 56

test "a number reads back from its text" (whole: Whole, fraction: i128, unit: Unit) {
  parts = i128(whole) * unit.parts + fraction.floor_mod(unit.parts)
  expect parse(text(parts, unit), unit) == parts
}

test "a huge number is well formed, and stays huge" {
  unit = each(Unit.all)
  expect parse("9".repeat(50), unit) == (1 << 56) * unit.parts
  expect parse("-{"9".repeat(50)}", unit) == -(1 << 56) * unit.parts
  expect parse("{"0".repeat(50)}1.{"0".repeat(50)}", unit) == unit.parts
}
