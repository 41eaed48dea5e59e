// Uses the largest table that there can be, which has a leap second on every day of the years 0 to
// 9999 but the first of each month, and a smear whose windows touch.

import leaptime { Label, Leap, LeapError, LeapTable, Smear, StampForm }
import time { Date }

const first_day = -719_528  // 0000-01-01
const days = 3_652_425      // 10,000 years of 365.2425 days
const months = 10_000 * 12

fn check(holds: Bool, what: Str) {
  if not holds { panic("{what}") }
}

fn reason_for(leaps: LeapTable, text: Str) -> Text {
  "{leaps.parse(text)}" catch e { e.reason.name }
}

fn is_refused_for(first: Date, start: Date, listed: [Leap]) -> Bool {
  _ = LeapTable.new(start, 0, listed, expires: start) catch e {
    return e is LeapError(error) and error == :first_of_month(first)
  }

  false
}

fn main() {
  daily = List.filled_by(days, i => Leap { date: Date.from_day_number(first_day + days - 1 - i) })
  listed = daily.filter(leap => leap.date.day != 1)
  (start, end) = (daily[days - 1].date, daily[0].date)
  smear = Smear { name: "noon", window: leaptime.noon_to_noon }
  leaps = LeapTable.new(start, 0, listed, expires: end, smears: [smear])
  last_first = Date { ..end, day: 1 }
  check(
    is_refused_for(last_first, start, listed + [Leap { date: last_first }]),
    "one first among them all is refused",
  )

  span = leaps.elapsed(leaps.parse("0000-01-01T00:00:00Z"), leaps.parse("9999-12-31T23:59:60Z"))
  seconds = i128(days) * 86_401 - months - 1
  check(span.nanos == seconds * 1_000_000_000, "every leap second is counted")

  // TAI ends up 41 days ahead, so the last weeks of UTC have no TAI label.
  for day in first_day..first_day + days - 43 by 37 {
    label = Label { day, nanos: 86_400_500_000_000 }
    if label.date().day == 1 {
      check(reason_for(leaps, "{label} UTC") == "no_such_label", "a first has no second 60")
      continue
    }

    leap = leaps.parse("{label} UTC")
    check(leaps.convert(leaps.convert(leap, :tai), :utc) == leap, "a round trip is exact")
    smeared = leaps.convert(leap, :smeared("noon"))
    check(smeared.label == Label { day: day + 1, nanos: 0 }, "a smear is half done at midnight")
    for form in StampForm.all {
      read_back = leaps.parse("{leaps.stamp(leap, form)}")
      check(leaps.convert(read_back, :utc) == leap, "a stamp reads back")
    }

    check(leaps.parse("{leaps.rfc3339(leap, 9)}") == leap, "RFC 3339 text reads back")
    midnight = "{smeared.label}Z"
    check("{leaps.rfc3339(leap, 0)}" == midnight, "half a leap second rounds up to midnight")
  }

  // Nothing limits how many digits a stamp has.
  (zeros, nines) = ("0".repeat(50_000_000), "9".repeat(50_000_000))
  padded = leaps.parse("mjd {zeros}57753.75{zeros} UTC")
  check("{padded}" == "2016-12-31T18:00:00.75 UTC", "zeros at either end change nothing")
  check(reason_for(leaps, "unix {nines} UTC") == "out_of_range", "a huge number is out of range")
}
