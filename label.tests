const new_years_eve = Date { year: 2016, month: 12, day: 31 }

fn shown(hour: Int, minute: Int, second: Int, nanosecond: Int) -> Text? {
  "{try Label.of(new_years_eve, hour, minute, second, nanosecond)}"
}

test shown {
  0, 0, 0, 0              => "2016-12-31T00:00:00"
  1, 2, 10, 4             => "2016-12-31T01:02:10.000000004"
  23, 59, 59, 999_999_999 => "2016-12-31T23:59:59.999999999"
  23, 59, 60, 0           => "2016-12-31T23:59:60"
  23, 59, 60, 250_000_000 => "2016-12-31T23:59:60.25"
  23, 59, 61, 0           => none
  23, 58, 60, 0           => none
  22, 59, 60, 0           => none
  24, 0, 0, 0             => none
  0, 60, 0, 0             => none
  0, 0, -1, 0             => none
  0, 0, 0, 1_000_000_000  => none
}

test "a label is rebuilt from its fields" (label: Label) {
  expect Label.of(label.date(), label.hour(), label.minute(), label.second(), label.nanosecond())
    == label
}

test "labels are ordered as their text is" (a: Label, b: Label) {
  expect (a < b) == ("{a}" < "{b}")
}

fn shown_from_count(count: i128) -> Text? { "{try Label.from_count(count)}" }

test shown_from_count {
  0                           => "1970-01-01T00:00:00"
  -1                          => "1969-12-31T23:59:59.999999999"
  1_483_228_800_000_000_000   => "2017-01-01T00:00:00"
  253_402_300_799_999_999_999 => "9999-12-31T23:59:59.999999999"
  253_402_300_800_000_000_000 => none
  -62_167_219_200_000_000_000 => "0000-01-01T00:00:00"
  -62_167_219_200_000_000_001 => none
}
