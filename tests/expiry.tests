import leaptime { Label, Leap, LeapTable, Refusal, Scale }
import ./history { date, label, real_table }

fn converted(shown: Label, from: Scale, to: Scale) -> Text {
  leaps = real_table()
  "{leaps.convert(leaps.instant(shown, from), to)}" catch e { "{e}" }
}

// The table expires on 2026-06-28.
test converted {
  label("2026-06-27", 23, 59, 59), :utc, :tai => "2026-06-28T00:00:36 TAI"
  label("2026-06-28", 0, 0, 0), :utc, :tai    => "2026-06-28T00:00:37 TAI (provisional)"
  label("2026-06-28", 0, 0, 36), :tai, :utc   => "2026-06-27T23:59:59 UTC"
  label("2026-06-28", 0, 0, 37), :tai, :utc   => "2026-06-28T00:00:00 UTC (provisional)"
  label("2100-01-01", 0, 0, 0), :gps, :tai    => "2100-01-01T00:00:19 TAI"
  label("2026-06-27", 23, 59, 60), :utc, :tai => "that time scale has no such second"
  label("2026-06-28", 23, 59, 60), :utc, :tai => "that time scale has no such second (provisional)"
  label("2026-06-28", 23, 59, 60), :gps, :utc => "that time scale has no such second"
}

test "the mark survives a trip through uniform scales" {
  leaps = real_table()
  guess = leaps.convert(leaps.instant(label("2030-01-01", 0, 0, 0), :utc), :tai)
  firm = leaps.instant(label("2031-01-01", 0, 0, 0), :tai)
  expect leaps.convert(guess, :gps).is_provisional
  expect "{leaps.elapsed(guess, firm)}" == "31535963 s (provisional)"
  expect leaps.elapsed(firm, guess).is_provisional
  expect not leaps.elapsed(firm, firm).is_provisional
}

test "an older table marks what a newer one was sure of" {
  older = LeapTable.new(date("2017-01-01"), 37, [], expires: date("2018-01-01"))
  firm = real_table().instant(label("2020-01-01", 0, 0, 0), :utc)
  expect not firm.is_provisional
  expect older.convert(firm, :tai).is_provisional and older.elapsed(firm, firm).is_provisional
}

test "a leap second that's listed past the expiry is a guess" {
  guess = Leap { date: date("2030-06-30") }
  leaps = LeapTable.new(date("2017-01-01"), 37, [guess], expires: guess.date)
  leap = leaps.instant(label("2030-06-30", 23, 59, 60), :utc)
  expect "{leap}" == "2030-06-30T23:59:60 UTC (provisional)"
}

test "where civil time ends is provisional" {
  leaps = real_table()
  last = leaps.instant(label("9999-12-31", 23, 59, 59), :utc)
  expect leaps.convert(last, :tai) fails Refusal { reason: :out_of_range, is_provisional: true }
  expect leaps.convert(leaps.instant(last.label, :gps), :utc).is_provisional

  ahead = LeapTable.new(date("2017-01-01"), -1, [], expires: date("2018-01-01"))
  expect ahead.convert(ahead.instant(last.label, :tai), :utc) fails Refusal {
    reason: :out_of_range,
    is_provisional: true,
  }
}

test "refusing a provisional instant is provisional too" {
  older =
    LeapTable.new(date("2017-01-01"), 37, [Leap { date: date("2020-06-30") }], date("2018-01-01"))
  guess = older.parse("2020-06-30T23:59:60Z")
  newer = real_table()
  firm = newer.parse("2020-01-01T00:00:00Z")
  expect newer.convert(guess, :tai) fails Refusal { is_provisional: true, .. }
  expect newer.elapsed(guess, firm) fails Refusal { is_provisional: true, .. }
  expect newer.elapsed(firm, guess) fails Refusal { is_provisional: true, .. }
}
