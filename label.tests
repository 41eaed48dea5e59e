const new_years_eve = Date { year: 2016, month: 12, day: 31 }

fn shown(hour: Int, minute: Int, second: Int, nanosecond: Int) -> Text? {
  "{try Label.of(new_years_eve, hour, minute, second, nanosecond)}"
}

test shown {
  0, 0, 0, 0              => "2016-12-31T00:00:00"
  1, 2, 10, 4             => "2016-12-31T01:02:10.000000004"
  23, 59, 59, 999_999_999 => "2016-12-31T23:59:59.999999999"
  23, 59, 60, 0           => "2016-12-31T23:59:60"
  23, 59, 60, 250_000_000 => "2016-12-31T23:59:60.25"
  23, 59, 61, 0           => none
  23, 58, 60, 0           => none
  22, 59, 60, 0           => none
  24, 0, 0, 0             => none
  0, 60, 0, 0             => none
  0, 0, -1, 0             => none
  0, 0, 0, 1_000_000_000  => none
}

test "a label is rebuilt from its fields" (label: Label) {
  expect Label.of(label.date(), label.hour(), label.minute(), label.second(), label.nanosecond())
    == label
}

test "labels are ordered as their text is" (a: Label, b: Label) {
  expect (a < b) == ("{a}" < "{b}")
}

fn shown_from_count(count: i128) -> Text? { "{try Label.from_count(count)}" }

test shown_from_count {
  0                           => "1970-01-01T00:00:00"
  -1                          => "1969-12-31T23:59:59.999999999"
  1_483_228_800_000_000_000   => "2017-01-01T00:00:00"
  253_402_300_799_999_999_999 => "9999-12-31T23:59:59.999999999"
  253_402_300_800_000_000_000 => none
  -62_167_219_200_000_000_000 => "0000-01-01T00:00:00"
  -62_167_219_200_000_000_001 => none
}

test "a second 60 is counted as the second after it" {
  leap = Label.of(new_years_eve, 23, 59, 60, 900_000_000) else panic("not a label")
  expect shown_from_count(leap.count()) == "2017-01-01T00:00:00.9"
}

fn reprinted(text: Str) -> Text? { "{try Label.parse(text)}" }

test reprinted {
  "2016-12-31T23:59:60"               => "2016-12-31T23:59:60"
  "2016-12-31 23:59:60.250"           => "2016-12-31T23:59:60.25"
  "2016-12-31t23:59:60z"              => "2016-12-31T23:59:60"
  "2016-12-31T23:59:60.123456789000Z" => "2016-12-31T23:59:60.123456789"
  "2017-01-01T08:59:60+09:00"         => "2016-12-31T23:59:60"
  "2017-01-01T05:44:60.5+05:45"       => "2016-12-31T23:59:60.5"
  "1990-12-31T15:59:60-08:00"         => "1990-12-31T23:59:60"
  "2016-12-31T20:00:00-08:00"         => "2017-01-01T04:00:00"
}

test "text that isn't a label is refused" {
  text = each(
    "",
    "Z",
    "2016-12-31",
    "2016-12-31T23:59",
    "2016-12-31_23:59:59",
    "2016-12-31T23.59:59",
    "2016-12-31T23:59.59",
    "2015-02-29T00:00:00",
    "2016-12-31T24:00:00",
    "2016-12-31T22:60:00",
    "2016-12-31T23:59:61",
    "2016-12-31T12:59:60",
    "2016-12-31T23:59:+1",
    "2016-12-31T23:59:591",
    "2016-12-31T23:59:59.",
    "2016-12-31T23:59:59.5x",
    "2016-12-31T23:59:59.0000000001",
    "2016-12-31T23:59:59.00000000001",
    "2016-12-31T23:59:59.00000000010",
    "2016-12-31T23:59:60+09:00",
    "2016-12-31T23:59:59+24:00",
    "2016-12-31T23:59:59+09:00Z",
    "0000-01-01T00:00:00+00:01",
    "9999-12-31T23:59:59-00:01",
  )

  expect Label.parse(text) is none
}

test "a label reads back from its text" (label: Label) { expect Label.parse("{label}") == label }

type ZoneMinutes = Int where -1439 <= it <= 1439

test "any zone is taken off, even from a second 60" (zone: ZoneMinutes, second: u8) {
  sign = if zone < 0 { "-" } else { "+" }
  suffix = "{sign}{(zone.abs() / 60).zero_pad(2)}:{(zone.abs() % 60).zero_pad(2)}"

  // It's 23:59 at Greenwich.
  minutes = 23 * 60 + 59 + zone
  date = if minutes < 24 * 60 { "2016-12-31" } else { "2017-01-01" }
  clock = "{(minutes / 60 % 24).zero_pad(2)}:{(minutes % 60).zero_pad(2)}"
  for seconds in [Int(second % 60).zero_pad(2), "60"] {
    expect reprinted("{date}T{clock}:{seconds}{suffix}") == "2016-12-31T23:59:{seconds}"
  }
}
