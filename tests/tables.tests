// Which tables are accepted, and how the published leap-seconds.list becomes one.

import leaptime { Adjustment, Label, Leap, LeapTable, SmearError }
import time { Date, DayNumber }
import ./helpers { converted, date, inserted, label, refusal_of, removed }
import ./sample_tables { cloud, leap_dates, table_from_2015 }

fn table_from_1972(leaps: [Leap]) -> LeapTable {
  LeapTable.new(date("1972-01-01"), 10, leaps, date("2026-06-28"))
}

fn in_tai(leaps: LeapTable, text: Str) -> Text { "{leaps.convert(leaps.parse(text), :tai)}" }

fn day_late_message(day: Str) -> Text {
  "the leap second on {day} is dated the first of a month, but a leap second takes the date of "
    + "the day that it ends, which is the day before the published list's"
}

test "a leap second with the published list's date is refused" {
  expect (table_from_2015([inserted("2017-01-01")]) fails error)
    and "{error}" == day_late_message("2017-01-01")
  expect in_tai(table_from_2015([inserted("2016-12-31")]), "2017-01-01T12:00:00Z")
    == "2017-01-01T12:00:37 TAI"
}

test "a leap second dated a first is refused even if it's removed, a guess, or on the start" {
  leap = each(removed("2020-03-01"), inserted("2030-07-01"), inserted("2015-07-01"))
  expect (table_from_2015([inserted("2016-12-31"), leap]) fails error)
    and "{error}" == day_late_message("{leap.date}")
}

test "the published list's first row isn't a leap second" {
  published = leap_dates.words().map(day => inserted(day))
  expect published.size == 27
  expect in_tai(table_from_1972(published), "2020-01-01T00:00:00Z") == "2020-01-01T00:00:37 TAI"
  expect (table_from_1972(published + [inserted("1972-01-01")]) fails error)
    and "{error}" == day_late_message("1972-01-01")
}

test "a leap second may be rehearsed on another day, and a table may start and expire on a first" {
  leaps = table_from_2015([inserted("2017-01-02")], expires: "2026-07-01")
  expect in_tai(leaps, "2017-01-02T23:59:60Z") == "2017-01-03T00:00:36 TAI"
}

test "a table is taken at its word before 1972" {
  leaps = LeapTable.new(date("1970-01-01"), 10, [inserted("2016-12-31")], date("2026-06-28"))
  expect in_tai(leaps, "unix 0 UTC") == "1970-01-01T00:00:10 TAI"
}

test "a table may expire before it starts" {
  leaps = table_from_2015([inserted("2016-12-31")], expires: "2015-01-01")
  expect in_tai(leaps, "2015-07-01T00:00:00Z") == "2015-07-01T00:00:36 TAI (provisional)"
  expect converted(leaps, label("2015-07-01", 0, 0, 36), :tai, :gps) == "2015-07-01T00:00:17 GPS"
  expect refusal_of(leaps, "2015-03-01T00:00:00Z") == (:before_table, false)
}

test "two smears can't share a name" {
  expect table_from_2015([inserted("2016-12-31")], smears: [cloud, cloud]) fails SmearError {
    name: "cloud",
    problem: :name_taken,
  }
}

type Months = Int where 1 <= it <= 30
type StartYear = Int where 0 <= it <= 9000

// A later row of a made-up list, and whether its date was copied as it stands.
data Row { months_later: Months, adjustment: Adjustment, is_copied: Bool }
type Rows = List<Row> where it.size <= 30

fn offset_at_noon(leaps: LeapTable, day: DayNumber) -> i128 {
  noon = Label { day, nanos: 43_200 * 1_000_000_000 }
  (leaps.convert(leaps.instant(noon, :utc), :tai).label.count() - noon.count()) / 1_000_000_000
}

test "a table from a list gives each row's offset from its date, or names a date that was copied" (
  year: StartYear,
  rows: Rows,
  is_first_copied: Bool,
  expires: Date,
) {
  start = Date { year, month: 1, day: 1 }
  var published: List<(Date, Int)> = [(start, 10)]
  var listed: List<Leap> = if is_first_copied { [Leap { date: start }] } else { [] }
  var copied = listed.map(leap => leap.date)
  for row in rows {
    (previous, offset) = published[published.size - 1]
    first = previous.plus_months(row.months_later) else panic("it's before 9999")
    eve = Date.from_day_number(first.day_number() - 1)
    published.push((first, offset + row.adjustment.seconds))
    listed.push(Leap { date: if row.is_copied { first } else { eve }, adjustment: row.adjustment })
    if row.is_copied { copied.push(first) }
  }

  leaps = LeapTable.new(start, 10, listed, expires) catch e {
    expect copied.any(day => "{e}" == day_late_message("{day}"))
    return
  }

  for at, (first, offset) in published {
    expect offset_at_noon(leaps, first.day_number()) == offset
    if at > 0 {
      expect offset_at_noon(leaps, first.day_number() - 1) == published[at - 1].1
    }
  }
}
