// Which answers are provisional, and what a newer table does with them.

import leaptime { Leap, LeapTable, Refusal, Scale, Smear, Window, noon_to_noon }
import ./helpers { converted, date, inserted, label, read_as, refusal_of }
import ./sample_tables { cloud, real_table, table_from_2015, usual_table }

test "a conversion is provisional from the start of the expiry date, unless it stays uniform" {
  leaps = real_table()
  expect converted(leaps, label("2026-06-27", 23, 59, 59), :utc, :tai) == "2026-06-28T00:00:36 TAI"
  expect converted(leaps, label("2026-06-28", 0, 0, 0), :utc, :tai)
    == "2026-06-28T00:00:37 TAI (provisional)"
  expect converted(leaps, label("2026-06-28", 0, 0, 36), :tai, :utc) == "2026-06-27T23:59:59 UTC"
  expect converted(leaps, label("2026-06-28", 0, 0, 37), :tai, :utc)
    == "2026-06-28T00:00:00 UTC (provisional)"
  expect converted(leaps, label("2100-01-01", 0, 0, 0), :gps, :tai) == "2100-01-01T00:00:19 TAI"
}

test "refusing a second 60 is provisional only on UTC, and from the expiry date on" {
  leaps = real_table()
  expect converted(leaps, label("2026-06-27", 23, 59, 60), :utc, :tai)
    == "that time scale has no such second"
  expect converted(leaps, label("2026-06-28", 23, 59, 60), :utc, :tai)
    == "that time scale has no such second (provisional)"
  expect converted(leaps, label("2026-06-28", 23, 59, 60), :gps, :utc)
    == "that time scale has no such second"
}

test "refusing a second 60 on the first of a month is provisional past the expiry" {
  leaps = usual_table()
  expect refusal_of(leaps, "2020-07-01T23:59:60Z") == (:no_such_label, false)
  expect refusal_of(leaps, "2030-07-01T23:59:60Z") == (:no_such_label, true)
}

test "refusing an unknown smear is provisional only if the text has the mark" {
  leaps = usual_table()
  text = "2030-01-01T00:00:00 smeared:nope"
  expect refusal_of(leaps, text) == (:unknown_smear, false)
  expect refusal_of(leaps, "{text} (provisional)") == (:unknown_smear, true)
}

test "an instant stays provisional on a trip through uniform scales" {
  leaps = real_table()
  guess = leaps.convert(leaps.instant(label("2030-01-01", 0, 0, 0), :utc), :tai)
  firm = leaps.instant(label("2031-01-01", 0, 0, 0), :tai)
  expect leaps.convert(guess, :gps).is_provisional
  expect "{leaps.elapsed(guess, firm)}" == "31535963 s (provisional)"
  expect leaps.elapsed(firm, guess).is_provisional
  expect not leaps.elapsed(firm, firm).is_provisional
}

fn table_until_2018(tai_minus_utc: i32) -> LeapTable {
  smear = Smear { name: "noon", window: noon_to_noon }
  LeapTable.new(date("2017-01-01"), tai_minus_utc, [], date("2018-01-01"), [smear])
}

test "an older table treats a newer one's firm instant as provisional" {
  older = table_until_2018(37)
  firm = real_table().instant(label("2020-01-01", 0, 0, 0), each(Scale.utc, :smeared("noon")))
  expect not firm.is_provisional
  expect older.convert(firm, :tai).is_provisional and older.elapsed(firm, firm).is_provisional

  uniform = older.parse("2017-06-01T00:00:00 TAI")
  expect older.elapsed(firm, uniform).is_provisional and older.elapsed(uniform, firm).is_provisional
}

test "an older table's refusal of a newer one's firm instant is provisional" {
  newer = LeapTable.new(date("2017-01-01"), 37, [], expires: date("9999-12-31"))
  firm = newer.parse("9999-12-30T23:59:59Z")
  expect not firm.is_provisional

  // This table puts TAI two days ahead, and so in the year 10000.
  expect table_until_2018(172_800).convert(firm, :tai) fails Refusal {
    reason: :out_of_range,
    is_provisional: true,
  }
}

test "a leap second that's listed past the expiry is a guess" {
  guess = Leap { date: date("2030-06-30") }
  leaps = LeapTable.new(date("2017-01-01"), 37, [guess], expires: guess.date)
  leap = leaps.instant(label("2030-06-30", 23, 59, 60), :utc)
  expect "{leap}" == "2030-06-30T23:59:60 UTC (provisional)"
}

test "where civil or smeared time ends is provisional" {
  leaps = real_table()
  scale = each(Scale.utc, :smeared("noon"))
  last = leaps.instant(label("9999-12-31", 23, 59, 59), scale)
  expect leaps.convert(last, :tai) fails Refusal { reason: :out_of_range, is_provisional: true }
  expect leaps.convert(leaps.instant(last.label, :gps), scale).is_provisional

  ahead = table_until_2018(-1)
  expect ahead.convert(ahead.instant(last.label, :tai), scale) fails Refusal {
    reason: :out_of_range,
    is_provisional: true,
  }
}

test "refusing a provisional instant is provisional" {
  older =
    LeapTable.new(date("2017-01-01"), 37, [Leap { date: date("2020-06-30") }], date("2018-01-01"))
  guess = older.parse("2020-06-30T23:59:60Z")
  newer = real_table()
  firm = newer.parse("2020-01-01T00:00:00Z")
  expect newer.convert(guess, :tai) fails Refusal { is_provisional: true, .. }
  expect newer.parse("{guess}") fails Refusal { reason: :no_such_label, is_provisional: true }
  expect newer.elapsed(guess, firm) fails Refusal { is_provisional: true, .. }
  expect newer.elapsed(firm, guess) fails Refusal { is_provisional: true, .. }
}

test "a wider window for a newly announced leap second leaves earlier answers alone" {
  (start, day) = (date("2017-01-01"), date("2026-12-31"))
  smear = Smear { name: "a", window: Window { seconds_before: 1000, seconds_after: 0 } }
  widened = Smear { ..smear, exceptions: Map.of_pairs([(day, noon_to_noon)]) }
  older = LeapTable.new(start, 37, [], date("2026-06-28"), [smear])
  newer = LeapTable.new(start, 37, [Leap { date: day }], date("2027-06-28"), [widened])

  (from, to) = each((Scale.utc, Scale.smeared("a")), (Scale.smeared("a"), Scale.utc))
  morning = label("2017-01-01", 6, 0, 0)
  expect converted(older, morning, from, to) == "2017-01-01T06:00:00 {to}"
  expect converted(newer, morning, from, to) == "2017-01-01T06:00:00 {to}"
}

test "a newer table may read a stamp differently, which tagging its old label again doesn't show" {
  stamp = "unix 1798761599.5 UTC later"
  stale = usual_table().parse(stamp)
  expect "{stale}" == "2026-12-31T23:59:59.5 UTC (provisional)"

  newer = table_from_2015([inserted("2016-12-31"), inserted("2026-12-31")], expires: "2027-06-28")
  expect read_as(newer, stamp) == "2026-12-31T23:59:60.5 UTC"
  expect "{newer.instant(stale.label, stale.scale)}" == "2026-12-31T23:59:59.5 UTC"
}

// This is the limit that README.md gives.
test "a new window that opens over a day early can change a firm answer" {
  two_days = Window { seconds_before: 172_800, seconds_after: 0 }
  widened = Smear { ..cloud, exceptions: Map.of_pairs([(date("2026-06-28"), two_days)]) }
  newer = table_from_2015([inserted("2016-12-31"), inserted("2026-06-28")], "2027-06-28", [widened])

  shown = label("2026-06-27", 23, 0, 0)
  expect converted(usual_table(), shown, :smeared("cloud"), :utc) == "2026-06-27T23:00:00 UTC"
  expect converted(newer, shown, :smeared("cloud"), :utc) == "2026-06-27T23:00:00.479166667 UTC"
}
