// Which tables are accepted, and how the published leap-seconds.list becomes one.

import leaptime { Leap, LeapTable, Smear, noon_to_noon }
import ./history { date, leap_dates }

fn inserted(day: Str) -> Leap { Leap { date: date(day) } }
fn removed(day: Str) -> Leap { Leap { date: date(day), adjustment: :removed } }

fn table_from_2015(leaps: [Leap], expires: Str = "2026-06-28") -> LeapTable {
  smear = Smear { name: "cloud", window: noon_to_noon }
  LeapTable.new(date("2015-07-01"), 36, leaps, date(expires), [smear])
}

fn table_from_1972(leaps: [Leap]) -> LeapTable {
  LeapTable.new(date("1972-01-01"), 10, leaps, date("2026-06-28"))
}

fn in_tai(leaps: LeapTable, text: Str) -> Text { "{leaps.convert(leaps.parse(text), :tai)}" }

fn day_late_message(day: Str) -> Text {
  "the leap second on {day} is dated the first of a month, but a leap second takes the date of "
    + "the day that it ends, which is the day before the published list's"
}

test "a leap second with the published list's date is refused" {
  expect (table_from_2015([inserted("2017-01-01")]) fails error)
    and "{error}" == day_late_message("2017-01-01")
  expect in_tai(table_from_2015([inserted("2016-12-31")]), "2017-01-01T12:00:00Z")
    == "2017-01-01T12:00:37 TAI"
}

test "so is a removed one, a guess, or one on the start, if it's dated a first" {
  leap = each(removed("2020-03-01"), inserted("2030-07-01"), inserted("2015-07-01"))
  expect (table_from_2015([inserted("2016-12-31"), leap]) fails error)
    and "{error}" == day_late_message("{leap.date}")
}

test "the published list's first row isn't a leap second" {
  published = leap_dates.words().map(day => inserted(day))
  expect published.size == 27
  expect in_tai(table_from_1972(published), "2020-01-01T00:00:00Z") == "2020-01-01T00:00:37 TAI"
  expect (table_from_1972(published + [inserted("1972-01-01")]) fails error)
    and "{error}" == day_late_message("1972-01-01")
}

test "a leap second may be rehearsed on another day, and a table may start and expire on a first" {
  leaps = table_from_2015([inserted("2017-01-02")], expires: "2026-07-01")
  expect in_tai(leaps, "2017-01-02T23:59:60Z") == "2017-01-03T00:00:36 TAI"
}
