// Conversions to and from smeared scales.

import leaptime { Label, Leap, LeapTable, Scale, Smear, Window, noon_to_noon }
import ./helpers { converted, date, label }
import ./sample_tables { real_table, table_with_removal }

fn to_utc(name: Str, shown: Label) -> Text { converted(real_table(), shown, :smeared(name), :utc) }

fn from_utc(name: Str, shown: Label) -> Text {
  converted(real_table(), shown, :utc, :smeared(name))
}

test to_utc {
  "noon", label("2016-12-31", 12, 0, 0)   => "2016-12-31T12:00:00 UTC"
  "noon", label("2016-12-31", 18, 0, 0)   => "2016-12-31T18:00:00.25 UTC"
  "noon", label("2017-01-01", 0, 0, 0)    => "2016-12-31T23:59:60.5 UTC"
  "noon", label("2017-01-01", 6, 0, 0)    => "2017-01-01T05:59:59.75 UTC"
  "noon", label("2017-01-01", 12, 0, 0)   => "2017-01-01T12:00:00 UTC"
  "sls", label("2016-12-31", 23, 59, 59)  => "2016-12-31T23:59:59.999 UTC"
  "late", label("2017-01-01", 0, 0, 0)    => "2016-12-31T23:59:60 UTC"
  "noon", label("2016-12-31", 23, 59, 60) => "that time scale has no such second"
  "none", label("2017-01-01", 0, 0, 0)    => "the leap second table has no smear of that name"
  "noon", label("1972-01-01", 11, 59, 59) => "the time is earlier than the leap second table covers"
  "noon", label("1972-01-01", 12, 0, 0)   => "1972-01-01T12:00:00 UTC"
}

test from_utc {
  "noon", label("2016-12-31", 23, 59, 60) => "2016-12-31T23:59:59.500005786 smeared:noon"
  "noon", label("2017-01-01", 0, 0, 0)    => "2017-01-01T00:00:00.499994213 smeared:noon"
  "sls", label("2017-01-01", 0, 0, 0)     => "2017-01-01T00:00:00 smeared:sls"
  "none", label("2017-01-01", 0, 0, 0)    => "the leap second table has no smear of that name"
  "noon", label("1972-01-01", 11, 59, 59) => "the time is earlier than the leap second table covers"
}

test "a smeared clock is provisional once it could be smearing an unannounced second" {
  expect from_utc("noon", label("2026-06-27", 23, 59, 59)) == "2026-06-27T23:59:59 smeared:noon"
  expect to_utc("noon", label("2026-06-28", 0, 0, 0)) == "2026-06-28T00:00:00 UTC (provisional)"
  expect to_utc("slow", label("2026-06-25", 23, 59, 59)) == "2026-06-25T23:59:59 UTC"
  expect to_utc("slow", label("2026-06-26", 0, 0, 0)) == "2026-06-26T00:00:00 UTC (provisional)"
  expect from_utc("slow", label("2026-06-26", 0, 0, 0))
    == "2026-06-26T00:00:00 smeared:slow (provisional)"
}

test "a smeared day lasts as long as the civil one" {
  leaps = real_table()
  start = leaps.instant(label("2016-12-31", 12, 0, 0), :smeared("noon"))
  end = leaps.instant(label("2017-01-01", 12, 0, 0), :smeared("noon"))
  expect "{leaps.elapsed(start, end)}" == "86401 s"
}

test "a smeared clock shows the second that civil time removes" {
  leaps = table_with_removal()
  expect converted(leaps, label("2020-06-30", 23, 59, 59), :smeared("sls"), :utc)
    == "2020-06-30T23:59:58.001 UTC"
  expect converted(leaps, label("2020-06-30", 23, 59, 59), :smeared("late"), :utc)
    == "2020-07-01T00:00:00 UTC"
}

test "converting to the same scale changes nothing, even where two labels share a nanosecond" {
  leaps = table_with_removal()
  first = leaps.instant(label("2020-06-30", 23, 59, 59, 999_999_999), :smeared("sls"))
  second = leaps.instant(label("2020-07-01", 0, 0, 0), :smeared("sls"))
  expect leaps.elapsed(first, second).nanos == 0
  expect leaps.convert(first, first.scale) == first
}

fn table_with(smears: [Smear]) -> LeapTable {
  leaps = [Leap { date: date("2015-06-30") }, Leap { date: date("2016-12-31") }]
  LeapTable.new(date("2013-01-01"), 35, leaps, date("2018-01-01"), smears)
}

test "a clock may have used another window for one leap second" {
  twenty_hours = Window { seconds_before: 36_000, seconds_after: 36_000 }
  exceptions = Map.of_pairs([(date("2015-06-30"), twenty_hours)])
  leaps = table_with([Smear { name: "a", window: noon_to_noon, exceptions }])
  expect converted(leaps, label("2015-06-30", 18, 0, 0), :smeared("a"), :utc)
    == "2015-06-30T18:00:00.2 UTC"
  expect converted(leaps, label("2016-12-31", 18, 0, 0), :smeared("a"), :utc)
    == "2016-12-31T18:00:00.25 UTC"
}

test "roundings add up from smear to smear, but not from the original observation" {
  leaps = table_with([
    Smear { name: "cloud", window: noon_to_noon },
    Smear { name: "other", window: Window { seconds_before: 36_000, seconds_after: 36_000 } },
  ])

  observed = leaps.parse("2016-12-31T23:50:03.2875615 UTC")
  chained = leaps.convert(leaps.convert(observed, :smeared("cloud")), :smeared("other"))
  expect "{leaps.convert(chained, :utc)}" == "2016-12-31T23:50:03.287561498 UTC"

  direct = leaps.convert(observed, :smeared(each("cloud", "other")))
  expect 0 <= leaps.elapsed(direct, observed).nanos <= 1
}

test "an exception may be for a leap second on the table's first day" {
  day = date("2016-12-31")
  exceptions = Map.of_pairs([(day, Window { seconds_before: 1000, seconds_after: 0 })])
  smear = Smear { name: "a", window: noon_to_noon, exceptions }
  leaps = LeapTable.new(day, 36, [Leap { date: day }], date("2018-01-01"), [smear])
  expect converted(leaps, label("2016-12-31", 23, 59, 59), :smeared("a"), :utc)
    == "2016-12-31T23:59:59.999 UTC"
}

// Without the guessed leap second, the clock would already show its first reading.
test "where a smeared scale starts is provisional if it depends on a guess" {
  day = date("2030-06-30")
  smear = Smear { name: "a", window: Window { seconds_before: 200_000, seconds_after: 5 } }
  leaps = LeapTable.new(day, 0, [Leap { date: day }], expires: day, smears: [smear])
  expect converted(leaps, label("2030-06-30", 0, 0, 5), :tai, :smeared("a"))
    == "the time is earlier than the leap second table covers (provisional)"
}

test "a smeared scale starts as its usual window closes, whatever its exceptions" {
  day = date("2030-06-30")
  window = Window { seconds_before: 0, seconds_after: 3600 }
  smear = Smear { name: "a", window, exceptions: Map.of_pairs([(day, noon_to_noon)]) }
  guessing = LeapTable.new(date("2017-01-01"), 0, [Leap { date: day }], day, [smear])
  knowing = LeapTable.new(date("2017-01-01"), 0, [Leap { date: day }], date("2030-07-01"), [smear])

  (from, to) = each((Scale.tai, Scale.smeared("a")), (Scale.smeared("a"), Scale.tai))
  too_early = "the time is earlier than the leap second table covers"
  for leaps in [guessing, knowing] {
    expect converted(leaps, label("2017-01-01", 0, 59, 59, 999_999_999), from, to) == too_early
    expect converted(leaps, label("2017-01-01", 1, 0, 0), from, to) == "2017-01-01T01:00:00 {to}"
    expect converted(leaps, label("2017-01-01", 12, 0, 0), from, to) == "2017-01-01T12:00:00 {to}"
  }
}
