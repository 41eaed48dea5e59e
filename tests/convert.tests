// Conversions among uniform and civil scales, and the labels that those scales have.

import leaptime { Refusal, Scale }
import ./helpers { converted, label }
import ./sample_tables { leap_dates, real_table, table_with_removal }

test "labels are converted among uniform and civil scales" {
  leaps = real_table()
  expect converted(leaps, label("1972-01-01", 0, 0, 0), :utc, :tai) == "1972-01-01T00:00:10 TAI"
  expect converted(leaps, label("1980-01-06", 0, 0, 0), :utc, :gps) == "1980-01-06T00:00:00 GPS"
  expect converted(leaps, label("2000-01-01", 12, 0, 0), :tt, :utc) == "2000-01-01T11:58:55.816 UTC"
  expect converted(leaps, label("2016-12-31", 23, 59, 59), :utc, :tai) == "2017-01-01T00:00:35 TAI"
  expect converted(leaps, label("2016-12-31", 23, 59, 60, 1), :utc, :tai)
    == "2017-01-01T00:00:36.000000001 TAI"
  expect converted(leaps, label("2017-01-01", 0, 0, 0), :utc, :tai) == "2017-01-01T00:00:37 TAI"
  expect converted(leaps, label("2017-01-01", 0, 0, 17), :gps, :utc) == "2016-12-31T23:59:60 UTC"
  expect converted(leaps, label("2017-01-01", 0, 0, 18), :gps, :utc) == "2017-01-01T00:00:00 UTC"
  expect converted(leaps, label("1900-01-01", 0, 0, 0), :gps, :tt) == "1900-01-01T00:00:51.184 TT"
}

test "every real leap second survives a trip through a uniform scale" {
  leaps = real_table()
  for day in leap_dates.words() {
    for nanosecond in [0, 999_999_999] {
      leap = leaps.instant(label(day, 23, 59, 60, nanosecond), :utc)
      for scale in [Scale.tai, :gps, :tt] {
        expect leaps.convert(leaps.convert(leap, scale), :utc) == leap
      }
    }
  }
}

test "a second 60 is refused on an ordinary day, and on a uniform scale" {
  leaps = real_table()
  expect leaps.instant(label("2016-06-30", 23, 59, 60), :utc) fails Refusal {
    reason: :no_such_label,
    is_provisional: false,
  }

  expect leaps.instant(label("2016-12-31", 23, 59, 60), each(Scale.tai, :gps, :tt)) fails Refusal {
    reason: :no_such_label,
    is_provisional: false,
  }
}

test "a removed second is refused, and conversions skip it" {
  leaps = table_with_removal()
  expect leaps.instant(label("2020-06-30", 23, 59, each(59, 60)), :utc) fails Refusal {
    reason: :no_such_label,
    is_provisional: false,
  }

  before = leaps.instant(label("2020-07-01", 0, 0, 35, 999_999_999), :tai)
  after = leaps.instant(label("2020-07-01", 0, 0, 36), :tai)
  expect "{leaps.convert(before, :utc)}" == "2020-06-30T23:59:58.999999999 UTC"
  expect "{leaps.convert(after, :utc)}" == "2020-07-01T00:00:00 UTC"
}

test "an instant from another table is checked again" {
  removed = real_table().instant(label("2020-06-30", 23, 59, 59), :utc)
  expect table_with_removal().convert(removed, each(Scale.tai, :utc)) fails Refusal {
    reason: :no_such_label,
    is_provisional: false,
  }
}

test "there's no civil time before the table's start" {
  leaps = real_table()
  too_early = "the time is earlier than the leap second table covers"
  expect converted(leaps, label("1971-12-31", 23, 59, 59), :utc, :tai) == too_early
  expect converted(leaps, label("1972-01-01", 0, 0, 9, 999_999_999), :tai, :utc) == too_early
}

test "an answer outside the years 0 to 9999 is refused" {
  leaps = real_table()
  out_of_range = "the time is outside the years 0 to 9999"
  expect converted(leaps, label("9999-12-31", 23, 59, 59), :tai, :tt) == out_of_range
  expect converted(leaps, label("0000-01-01", 0, 0, 0), :tai, :gps) == out_of_range
}
