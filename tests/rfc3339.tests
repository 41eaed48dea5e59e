// Writing RFC 3339 text.

import leaptime { Decimals, Instant, Label, Leap, LeapTable, Refusal, Scale }
import ./helpers { date }
import ./sample_tables { real_table, table_with_removal, usual_table }

fn written_by(leaps: LeapTable, text: Str, decimals: Decimals) -> Text {
  "{leaps.rfc3339(leaps.parse(text), decimals)}"
}

fn written(text: Str, decimals: Decimals) -> Text { written_by(usual_table(), text, decimals) }

test written {
  "2016-12-31T16:00:00.289668091 UTC", 0 => "2016-12-31T16:00:00Z"
  "2016-12-31T16:00:00.289668091 UTC", 3 => "2016-12-31T16:00:00.290Z"
  "2016-12-31T16:00:00.289668091 UTC", 6 => "2016-12-31T16:00:00.289668Z"
  "2016-12-31T16:00:00.289668091 UTC", 9 => "2016-12-31T16:00:00.289668091Z"
  "2020-03-01T08:30:00 UTC", 3           => "2020-03-01T08:30:00.000Z"
  "2020-03-01T17:30:00.5+09:00", 6       => "2020-03-01T08:30:00.500000Z"
  "2020-03-01T08:30:00.0005Z", 3         => "2020-03-01T08:30:00.001Z"
  "2020-03-01T08:30:00.000499999Z", 3    => "2020-03-01T08:30:00.000Z"
  "2020-03-01T08:30:02.5Z", 0            => "2020-03-01T08:30:03Z"
  "2020-03-01T08:59:59.9996Z", 3         => "2020-03-01T09:00:00.000Z"
  "2020-03-01T08:59:59.9996Z", 6         => "2020-03-01T08:59:59.999600Z"
  "2020-12-31T23:59:59.9996Z", 3         => "2021-01-01T00:00:00.000Z"
  "unix 1483200000.123 smeared:cloud", 3 => "2016-12-31T16:00:00.290Z"
  "week 2095 30618 GPS", 3               => "2020-03-01T08:30:00.000Z"
  "jd 2457754.3127 TT", 1                => "2016-12-31T19:29:09.1Z"
}

test "RFC 3339 text can have only 0 to 9 decimals" {
  expect Decimals.of(each(-1, 10)) is none
  expect Decimals.of(each(0, 9)) is not none
}

test "RFC 3339 text rounds into an inserted second, and out of it" {
  expect written("2016-12-31T23:59:59.9996Z", 3) == "2016-12-31T23:59:60.000Z"
  expect written("2016-12-31T23:59:59.5Z", 0) == "2016-12-31T23:59:60Z"
  expect written("2016-12-31T23:59:60.2504Z", 3) == "2016-12-31T23:59:60.250Z"
  expect written("2016-12-31T23:59:60.499999999Z", 0) == "2016-12-31T23:59:60Z"
  expect written("2016-12-31T23:59:60.9995Z", 3) == "2017-01-01T00:00:00.000Z"
}

test "RFC 3339 text skips a removed second as it rounds" {
  leaps = table_with_removal()
  expect written_by(leaps, "2020-06-30T23:59:58.9994Z", 3) == "2020-06-30T23:59:58.999Z"
  expect written_by(leaps, "2020-06-30T23:59:58.9995Z", 3) == "2020-07-01T00:00:00.000Z"
}

test "RFC 3339 text rounds a half later, even before 1970" {
  leaps = LeapTable.new(date("0000-01-01"), -5, [], expires: date("1970-01-01"))
  expect written_by(leaps, "0000-01-01T00:00:00.05Z", 1) == "0000-01-01T00:00:00.1Z"
  expect written_by(leaps, "0000-01-01T00:00:00.049999999Z", 1) == "0000-01-01T00:00:00.0Z"
}

test "RFC 3339 text is refused as its conversion is, before any rounding" {
  leaps = usual_table()
  decimals = each(0..=9)
  early = leaps.parse(each("2010-01-01T00:00:00 TAI", "2015-07-01T00:00:35.999999999 TAI"))
  expect leaps.rfc3339(early, decimals) fails Refusal {
    reason: :before_table,
    is_provisional: false,
  }

  foreign = real_table().parse("2020-01-01T00:00:00 smeared:noon")
  expect leaps.rfc3339(foreign, decimals) fails Refusal { reason: :unknown_smear, .. }
}

test "RFC 3339 text can't round into the year 10000, but can into a second 60 before it" {
  last = "9999-12-31T23:59:59.9995Z"
  expect written(last, 3) fails Refusal { reason: :out_of_range, is_provisional: true }
  expect written(last, 4) == "9999-12-31T23:59:59.9995Z (provisional)"

  end = date("9999-12-31")
  longer = LeapTable.new(date("2017-01-01"), 37, [Leap { date: end }], expires: end)
  expect written_by(longer, last, 3) == "9999-12-31T23:59:60.000Z (provisional)"
}

test "RFC 3339 text is provisional if its conversion is, or if it rounds up to the expiry" {
  expect written("2026-06-27T23:59:59.9994Z", 3) == "2026-06-27T23:59:59.999Z"
  expect written("2026-06-27T23:59:59.9995Z", 3) == "2026-06-28T00:00:00.000Z (provisional)"
  expect written("2030-01-01T00:00:37 TAI", 0) == "2030-01-01T00:00:00Z (provisional)"
  expect written("2020-01-01T00:00:37 TAI (provisional)", 0) == "2020-01-01T00:00:00Z (provisional)"
}

test "a caller can have provisional RFC 3339 text without its mark" {
  leaps = usual_table()
  plan = leaps.rfc3339(leaps.parse("2030-01-01T00:00:37 TAI"), 3)
  expect plan.is_provisional and plan.without_mark() == "2030-01-01T00:00:00.000Z"
}

// Checks that the text has each number of decimals, and that with 9 it reads back.
fn check_spelling(leaps: LeapTable, start: Instant) {
  utc = leaps.convert(start, :utc)
  expect leaps.parse("{leaps.rfc3339(start, 9)}") == utc
  for decimals in 0..=9 {
    answer = leaps.rfc3339(start, decimals) catch e {
      expect e.reason == :out_of_range and "{utc}".starts_with("9999-12-31T23:59:59.")
      continue
    }

    shape = answer.without_mark().bytes.map(c => if c.is_digit() { u8('0') } else { c })
    fraction = if decimals == 0 { "" } else { "." + "0".repeat(decimals) }
    expect shape.utf8_lossy() == "0000-00-00T00:00:00{fraction}Z"
  }
}

test "any instant's RFC 3339 text has its decimals, and reads back" (label: Label) {
  leaps = real_table()
  for scale in [Scale.utc, :tt, :smeared("noon")] {
    start = leaps.instant(label, scale) catch _ { continue }
    _ = leaps.convert(start, :utc) catch _ { continue }
    check_spelling(leaps, start)
  }
}

test "RFC 3339 text has its decimals and reads back at a table's start, leap second and end" {
  leaps = real_table()
  second = each("1972-01-01T00:00:00", "2016-12-31T23:59:60", "9999-12-31T23:59:59")
  check_spelling(leaps, leaps.parse("{second}{each("", ".000000001", ".9995", ".999999999")}Z"))
}
