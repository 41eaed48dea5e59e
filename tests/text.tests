// Reading times and scales, and printing instants.

import leaptime { Label, Refusal, Scale }
import ./helpers { date, read_as, refusal_of }
import ./sample_tables { real_table, usual_table }

test "a time is read with its scale or its zone" {
  leaps = real_table()
  expect read_as(leaps, "2016-12-31T23:59:60.5 UTC") == "2016-12-31T23:59:60.5 UTC"
  expect read_as(leaps, "2016-12-31 23:59:60Z") == "2016-12-31T23:59:60 UTC"
  expect read_as(leaps, "2017-01-01T08:59:60+09:00") == "2016-12-31T23:59:60 UTC"
  expect read_as(leaps, "2017-01-01 00:00:17.000 GPS") == "2017-01-01T00:00:17 GPS"
  expect read_as(leaps, "2017-01-01T00:00:00Z smeared:noon") == "2017-01-01T00:00:00 smeared:noon"
}

test "a time is read as provisional if it has the mark, or is past the expiry" {
  leaps = real_table()
  expect read_as(leaps, "2030-01-01T00:00:00Z") == "2030-01-01T00:00:00 UTC (provisional)"
  expect read_as(leaps, "2030-01-01T00:00:00 smeared:noon")
    == "2030-01-01T00:00:00 smeared:noon (provisional)"
  expect read_as(leaps, "2030-01-01T00:00:37 TAI") == "2030-01-01T00:00:37 TAI"
  expect read_as(leaps, "2030-01-01T00:00:37 TAI (provisional)")
    == "2030-01-01T00:00:37 TAI (provisional)"
}

test "a text may end with one mark, after a space, and malformed text isn't provisional" {
  leaps = usual_table()
  expect read_as(leaps, "2020-01-01T00:00:00Z (provisional)")
    == "2020-01-01T00:00:00 UTC (provisional)"

  text = each(
    "2020-01-01T00:00:00Z (provisional) (provisional)",
    "2020-01-01T00:00:00Z(provisional)",
    "2020-01-01T00:00:00 (provisional)",
    "unix 1e9 UTC (provisional)",
  )

  expect refusal_of(leaps, text) == (:malformed, false)
}

test "text that isn't a time and a scale is malformed" {
  leaps = real_table()
  expect refusal_of(leaps, "") == (:malformed, false)
  expect refusal_of(leaps, "UTC") == (:malformed, false)
  expect refusal_of(leaps, "2016-12-31T23:59:59") == (:malformed, false)
  expect refusal_of(leaps, "2016-12-31 23:59:59") == (:malformed, false)
  expect refusal_of(leaps, "2016-12-31T23:59:59Z EST") == (:malformed, false)
  expect refusal_of(leaps, "2016-12-31T23:59:59 smeared:") == (:malformed, false)
  expect refusal_of(leaps, "2016-02-30T00:00:00 UTC") == (:malformed, false)
}

test "a well-formed time is refused if its scale doesn't have it" {
  leaps = real_table()
  expect refusal_of(leaps, "2015-12-31T23:59:60Z") == (:no_such_label, false)
  expect refusal_of(leaps, "2016-12-31T23:59:60 TT") == (:no_such_label, false)
  expect refusal_of(leaps, "2016-12-31T23:59:59 smeared:other") == (:unknown_smear, false)
  expect refusal_of(leaps, "1971-12-31T23:59:60 UTC") == (:before_table, false)
  expect refusal_of(leaps, "9999-12-31T23:59:59-08:00") == (:out_of_range, false)
  expect refusal_of(leaps, "0000-01-01T00:00:00+09:00 TAI") == (:out_of_range, false)
}

type MinuteOfDay = Int where 0 <= it < 24 * 60

fn clock_text(minute: MinuteOfDay) -> Text {
  "{(minute / 60).zero_pad(2)}:{(minute % 60).zero_pad(2)}"
}

test "a time in any zone is read, or else is out of range" (
  minute: MinuteOfDay,
  zone: MinuteOfDay,
  is_east: Bool,
  is_provisional: Bool,
) {
  leaps = real_table()
  (sign, ahead) = if is_east { ("+", zone) } else { ("-", -zone) }
  mark = if is_provisional { " (provisional)" } else { "" }
  for day in ["0000-01-01", "0000-01-02", "9999-12-30", "9999-12-31"] {
    text = "{day}T{clock_text(minute)}:00{sign}{clock_text(zone)} TAI{mark}"
    minutes = date(day).day_number() * 24 * 60 + minute - ahead
    if Label.from_count(i128(minutes) * 60_000_000_000) is some(label) {
      expect "{leaps.parse(text)}" == "{label} TAI{mark}"
    } else {
      expect (leaps.parse(text) fails refusal)
        and refusal == Refusal { reason: :out_of_range, is_provisional }
    }
  }
}

test "an instant reads back from its text, with its mark" (label: Label) {
  leaps = real_table()
  scales: List<Scale> = [:tai, :gps, :tt, :utc, :smeared("noon")]
  for from in scales {
    for to in scales {
      instant = leaps.convert(leaps.instant(label, from), to) catch _ { continue }
      expect leaps.parse("{instant}") == instant
    }
  }
}

test "a scale is read only as it's printed" {
  expect Scale.parse("TT") == :tt
  expect Scale.parse("smeared:cloud") == :smeared("cloud")
  expect Scale.parse(each("utc", "Z", "smeared:", "smeared:a b")) is none
}
