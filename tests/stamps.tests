// Reading and writing stamps.

import leaptime { Label, Leap, LeapTable, Refusal, Scale, StampForm }
import ./helpers { date, read_as, refusal_of }
import ./sample_tables { eventful_table }

fn written(text: Str, form: StampForm) -> Text {
  leaps = eventful_table()
  "{leaps.stamp(leaps.parse(text), form)}"
}

fn check_both_ways(form: StampForm, pairs: [(Str, Str)]) {
  for (stamp, instant) in pairs {
    expect read_as(eventful_table(), stamp) == instant
    expect written(instant, form) == stamp
  }
}

test "Unix stamps are read and written" {
  check_both_ways(:unix, [
    ("unix 1483228798.999999999 UTC", "2016-12-31T23:59:58.999999999 UTC"),
    ("unix 1483228799 UTC earlier", "2016-12-31T23:59:59 UTC"),
    ("unix 1483228799.5 UTC earlier", "2016-12-31T23:59:59.5 UTC"),
    ("unix 1483228799.5 UTC later", "2016-12-31T23:59:60.5 UTC"),
    ("unix 1483228799.999999999 UTC later", "2016-12-31T23:59:60.999999999 UTC"),
    ("unix 1483228800 UTC", "2017-01-01T00:00:00 UTC"),
    ("unix 1483228799.5 smeared:cloud", "2016-12-31T23:59:59.5 smeared:cloud"),
    ("unix 1483228800 smeared:cloud", "2017-01-01T00:00:00 smeared:cloud"),
    ("unix 1593561598.5 UTC", "2020-06-30T23:59:58.5 UTC"),
    ("unix 1593561599 smeared:cloud", "2020-06-30T23:59:59 smeared:cloud"),
    ("unix 1798761599 UTC later (provisional)", "2026-12-31T23:59:60 UTC (provisional)"),
    ("unix 0 TAI (provisional)", "1970-01-01T00:00:00 TAI (provisional)"),
    ("unix -0.25 TAI", "1969-12-31T23:59:59.75 TAI"),
    ("unix -62167219200 GPS", "0000-01-01T00:00:00 GPS"),
    ("unix 253402300799.999999999 TT", "9999-12-31T23:59:59.999999999 TT"),
  ])
}

test "GPS weeks are read and written" {
  check_both_ways(:week, [
    ("week 0 0 GPS", "1980-01-06T00:00:00 GPS"),
    ("week -1 604799 GPS", "1980-01-05T23:59:59 GPS"),
    ("week 1024 0.000000001 GPS", "1999-08-22T00:00:00.000000001 GPS"),
    ("week 1929 604799.999999999 GPS", "2016-12-31T23:59:59.999999999 GPS"),
    ("week 2451 432017 GPS (provisional)", "2027-01-01T00:00:17 GPS (provisional)"),
  ])
}

test "the week form converts to GPS first" {
  expect written("unix 1483228800 smeared:cloud", :week) == "week 1930 17.5 GPS"
  expect written("unix 1483228799.5 UTC later", :week) == "week 1930 17.5 GPS"
  expect written("unix 1798761599 UTC later", :week) == "week 2451 432017 GPS (provisional)"
  expect written("0000-01-01T00:00:18 TAI", :week) fails Refusal {
    reason: :out_of_range,
    is_provisional: false,
  }
}

test "time is measured between stamps of different forms" {
  leaps = eventful_table()
  (from, to) = (leaps.parse("unix 1483228799.5 UTC earlier"), leaps.parse("week 1930 17.5 GPS"))
  expect "{leaps.elapsed(from, to)}" == "1 s"
}

test "modified Julian dates are read and written" {
  check_both_ways(:mjd, [
    ("mjd 57753.75 UTC", "2016-12-31T18:00:00.75 UTC"),
    ("mjd 57753.75 TAI", "2016-12-31T18:00:00 TAI"),
    ("mjd 57753.75 smeared:cloud", "2016-12-31T18:00:00 smeared:cloud"),
    ("mjd 57753.99998842605988 UTC", "2016-12-31T23:59:60 UTC"),
    ("mjd 57753.99999999999999 UTC", "2016-12-31T23:59:60.999999999 UTC"),
    ("mjd 59030.5 UTC", "2020-06-30T11:59:59.5 UTC"),
    ("mjd 59030.99999999999999 UTC", "2020-06-30T23:59:58.999999999 UTC"),
    ("mjd 61218.99999999999999 UTC", "2026-06-27T23:59:59.999999999 UTC"),
    ("mjd 61405.5 UTC (provisional)", "2026-12-31T12:00:00.5 UTC (provisional)"),
    ("mjd 51544.00000000000063 TT", "2000-01-01T00:00:00.000000054 TT"),
    ("mjd -0.25 TT", "1858-11-16T18:00:00 TT"),
    ("mjd -0.99999999999937 TT", "1858-11-16T00:00:00.000000054 TT"),
    ("mjd -678941 TT", "0000-01-01T00:00:00 TT"),
    ("mjd 2973483.99999999999999 TT", "9999-12-31T23:59:59.999999999 TT"),
  ])
}

test "Julian dates are read and written" {
  check_both_ways(:jd, [
    ("jd 2457754.25 UTC", "2016-12-31T18:00:00.75 UTC"),
    ("jd 2457754.49998842605988 UTC", "2016-12-31T23:59:60 UTC"),
    ("jd 2457754.5 UTC", "2017-01-01T00:00:00 UTC"),
    ("jd 2451545 TT", "2000-01-01T12:00:00 TT"),
  ])
}

test "days are read to the nearest nanosecond, a half going later" {
  for (stamp, instant) in [
    ("mjd 51544.00000000000046875 TT", "2000-01-01T00:00:00.000000041 TT"),
    ("mjd 51544.00000000000046874999 TT", "2000-01-01T00:00:00.00000004 TT"),
    ("mjd -0.99999999999953125 TT", "1858-11-16T00:00:00.000000041 TT"),
    ("mjd 57753.99999999999999999 UTC", "2017-01-01T00:00:00 UTC"),
    ("mjd 59030.99999999999999999 UTC", "2020-07-01T00:00:00 UTC"),
    ("mjd 61218.99999999999999999 UTC", "2026-06-28T00:00:00 UTC (provisional)"),
    ("mjd 57203.99999999999999999 UTC", "2015-07-01T00:00:00 UTC"),
    ("mjd -678941.00000000000000001 TT", "0000-01-01T00:00:00 TT"),
  ] {
    expect read_as(eventful_table(), stamp) == instant
  }
}

test "refusing a stamp is provisional if a leap second at the end of 9999 would undo that" {
  text = "mjd 2973483.999999999999994213 UTC"
  leaps = eventful_table()
  expect refusal_of(leaps, text) == (:out_of_range, true)
  elsewhere = text.replace("UTC", each("TT", "smeared:cloud"))
  expect refusal_of(leaps, elsewhere) == (:out_of_range, false)

  last = date("9999-12-31")
  newer = LeapTable.new(date("2015-07-01"), 36, [Leap { date: last }], expires: last)
  expect "{newer.parse(text)}" == "9999-12-31T23:59:60.999999999 UTC (provisional)"
}

test "earlier and later matter only in a repeated second" {
  leaps = eventful_table()
  expect read_as(leaps, "unix 1483228800 UTC later") == "2017-01-01T00:00:00 UTC"
  expect read_as(leaps, "unix 1483228800 UTC earlier") == "2017-01-01T00:00:00 UTC"
  expect read_as(leaps, "unix 1483228799 TAI later") == "2016-12-31T23:59:59 TAI"
  expect read_as(leaps, "unix 1483228799 smeared:cloud later")
    == "2016-12-31T23:59:59 smeared:cloud"
  expect read_as(leaps, "unix 1798761599 UTC later") == "2026-12-31T23:59:60 UTC (provisional)"
  expect read_as(leaps, "unix 1814399999 UTC later") == "2027-06-30T23:59:59 UTC (provisional)"
}

test "a stamp of minus zero is zero" {
  expect read_as(eventful_table(), "unix -00.0000000000 TAI") == "1970-01-01T00:00:00 TAI"
}

test "a repeated second is ambiguous without earlier or later" {
  leaps = eventful_table()
  expect refusal_of(leaps, "unix 1483228799.5 UTC") == (:ambiguous, false)
  expect refusal_of(leaps, "unix 1483228799.5 UTC (provisional)") == (:ambiguous, true)
  expect refusal_of(leaps, "unix 1798761599 UTC") == (:ambiguous, true)
}

test "a stamp is refused as its label would be" {
  leaps = eventful_table()
  expect refusal_of(leaps, "mjd 57203.99999999999999 UTC") == (:before_table, false)
  expect refusal_of(leaps, "mjd 57753.5 smeared:nope") == (:unknown_smear, false)
  expect refusal_of(leaps, "unix 1593561599 UTC") == (:no_such_label, false)
  expect refusal_of(leaps, "unix 1593561599 UTC later") == (:no_such_label, false)
  expect refusal_of(leaps, "unix 0 UTC") == (:before_table, false)
  expect refusal_of(leaps, "unix 0 UTC (provisional)") == (:before_table, true)
  expect refusal_of(leaps, "unix 1435708799 UTC later") == (:before_table, false)
  expect refusal_of(leaps, "unix 1483228800 smeared:nope") == (:unknown_smear, false)
}

test "a stamp outside the years 0 to 9999 is out of range" {
  leaps = eventful_table()
  expect refusal_of(leaps, "mjd 2973483.99999999999999999 UTC") == (:out_of_range, false)
  expect refusal_of(leaps, "mjd -678941.00000000000001 TT") == (:out_of_range, false)
  expect refusal_of(leaps, "jd 0 TT (provisional)") == (:out_of_range, true)
  expect refusal_of(leaps, "unix 1483228800000 UTC") == (:out_of_range, false)
  expect refusal_of(leaps, "unix 1483228800000 smeared:nope") == (:out_of_range, false)
  expect refusal_of(leaps, "unix 253402300800 TT (provisional)") == (:out_of_range, true)
  expect refusal_of(leaps, "unix -62167219200.000000001 TT") == (:out_of_range, false)
}

test "a stamp is out of range however many digits it has" {
  number = each("", "-") + "9".repeat(each(17, 19, 39, 50, 10_000))
  text = each("unix {number} UTC", "week {number} 0 GPS", "mjd {number} UTC", "jd {number}.5 TT")
  expect refusal_of(eventful_table(), text) == (:out_of_range, false)
}

test "text that isn't quite a stamp is malformed" {
  text = each(
    "unix",
    "unix UTC",
    "unix 1483228800",
    "unix 1483228800 later",
    "unix 1e9 UTC",
    "unix +1 TAI",
    "unix 1.0000000001 TAI",
    "unix 1 2 TAI",
    "Unix 1 TAI",
    " unix 1 TAI",
    "unix  1 TAI",
    "unix 1  TAI",
    "unix 1 TAI ",
    "unix 1 TAI Later",
    "unix 1 later TAI",
    "unix 1 TAI earlier later",
    "unix 1 TAI (provisional) later",
    "unix 1 TAI (provisional) (provisional)",
    "unix 1483228800Z",
    "2016-12-31T23:59:59 UTC later",
    "week 1930 604800 GPS",
    "week 1930 {"9".repeat(50)} GPS",
    "week 1930 0 UTC",
    "week 1930 0 smeared:nope",
    "week 1930 GPS",
    "week 1930  0 GPS",
    "week 1930 0 0 GPS",
    "week 1930.0 0 GPS",
    "week 1930 -0 GPS",
    "week 1930 0.0000000001 GPS",
    "week 1930 0 GPS earlier",
    "mjd 57753.5",
    "mjd 57753. UTC",
    "mjd 57753.5 UTC later",
    "mjd 57753.000000000000000000001 UTC",
    "mjd {"9".repeat(50)} UTC later",
    "jd 2451545 TT earlier",
  )

  expect refusal_of(eventful_table(), text) == (:malformed, false)
}

test "a stamp from any year reads back, with its mark" (
  label: Label,
  form: StampForm,
  is_provisional: Bool,
) {
  leaps = eventful_table()
  mark = if is_provisional { " (provisional)" } else { "" }
  for scale in [Scale.tai, :gps, :tt, :utc, :smeared("cloud")] {
    start = leaps.parse("{label} {scale}{mark}") catch _ { continue }
    instant = leaps.convert(start, if form == :week { :gps } else { scale }) catch e {
      expect (leaps.stamp(start, form) fails found) and found == e
      continue
    }

    expect leaps.parse("{leaps.stamp(start, form)}") == instant
  }
}

test "writing a stamp checks another table's instant as converting does" {
  leaps = eventful_table()
  older = LeapTable.new(date("2016-01-01"), 36, [], expires: date("2016-06-28"))
  form = each(StampForm.all)
  expect older.stamp(leaps.parse("2016-07-01T00:00:00Z"), form).is_provisional
  expect not older.stamp(leaps.parse("2016-06-27T00:00:00Z"), form).is_provisional

  instant = leaps.parse(
    each("2016-12-31T23:59:60Z", "2015-07-01T00:00:00Z", "2016-02-01T00:00:00 smeared:cloud")
  )

  expect (older.convert(instant, :gps) fails expected)
    and (older.stamp(instant, form) fails found)
    and found == expected
}
