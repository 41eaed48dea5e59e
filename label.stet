// What a clock shows, without regard to which clock it is.

part label_text, proofs/reading

import time { Date, DayNumber }

pub const seconds_per_day = 86_400
pub const nanos_per_second = 1_000_000_000
pub const nanos_per_day = seconds_per_day * nanos_per_second

const minutes_per_day = 24 * 60
const last_minute = minutes_per_day - 1

// Nanoseconds since midnight, with room for an inserted second.
pub type NanosOfDay = Int where 0 <= it < nanos_per_day + nanos_per_second

// A date and a time of day, in the years 0 to 9999. Any day's last minute may have a second 60,
// since only a table can say whether it did. Labels of one scale are ordered as their instants are.
pub data Label { day: DayNumber, nanos: NanosOfDay }

Label is Ordered

// The day numbers of 0000-01-01 and 9999-12-31, for claims. The code takes its range from Date and
// DayNumber, and these spell it out so as not to rely on the code.
pub spec fn first_label_day() -> Int { -719_528 }
pub spec fn last_label_day() -> Int { 2_932_896 }

// Returns none if a field is out of range, or for a second 60 at any time but 23:59.
pub fn Label.of(date: Date, hour: Int, minute: Int, second: Int, nanosecond: Int = 0) -> Label? {
  claim (result is not none)
    == (0 <= hour < 24
      and 0 <= minute < 60
      and 0 <= nanosecond < 1_000_000_000
      and (0 <= second < 60 or (hour, minute, second) == (23, 59, 60)))

  claim if result is some(label) {
    label.day == date.day_number()
      and label.hour() == hour
      and label.minute() == minute
      and label.second() == second
      and label.nanosecond() == nanosecond
  }

  if not (0 <= hour < 24 and 0 <= minute < 60 and 0 <= nanosecond < nanos_per_second) {
    return none
  }

  minute_of_day = hour * 60 + minute
  if not 0 <= second <= (if minute_of_day == last_minute { 60 } else { 59 }) { return none }
  Label {
    day: date.day_number(),
    nanos: (minute_of_day * 60 + second) * nanos_per_second + nanosecond,
  }
}

pub fn Label.date(self) -> Date { Date.from_day_number(@day) }
pub fn Label.hour(self) -> Int { @minute_of_day() / 60 }
pub fn Label.minute(self) -> Int { @minute_of_day() % 60 }
pub fn Label.second(self) -> Int { @nanos / nanos_per_second - @minute_of_day() * 60 }
pub fn Label.nanosecond(self) -> Int { @nanos % nanos_per_second }
pub fn Label.is_leap_second(self) -> Bool { @nanos >= nanos_per_day }

// An inserted second belongs to the day's last minute.
fn Label.minute_of_day(self) -> Int { min(@nanos / (60 * nanos_per_second), last_minute) }

// Prints as 2016-12-31T23:59:60.25.
Label is Shown {
  fn text(self) -> Text {
    clock = "{@hour().zero_pad(2)}:{@minute().zero_pad(2)}:{@second().zero_pad(2)}"
    "{@date()}T{clock}{fraction_text(@nanosecond())}"
  }
}

// Returns a point and the digits after it, without trailing zeros, or nothing for a whole second.
pub fn fraction_text(nanosecond: Int) -> Text {
  if nanosecond == 0 { return "" }
  ".{nanosecond.zero_pad(9).trim_end_chars("0")}"
}

// A count of nanoseconds, on any clock. The range is some 37,000 years each way, which holds every
// label plus any offset.
pub type Count = i128 where -(1 << 70) <= it <= 1 << 70

// Returns the nanoseconds since 1970-01-01T00:00:00 on a clock whose days all have 86,400 seconds.
// A second 60 gets the counts of the second after it, so don't sort UTC by this. A Unix stamp
// repeats the second before it instead.
pub fn Label.count(self) -> Count {
  // Many promises are stated in counts, so this one doesn't rely on the code's constants.
  claim result == @day * 86_400 * 1_000_000_000 + @nanos

  i128(@day) * nanos_per_day + @nanos
}

// Returns the label for a count, such as a Unix time in nanoseconds, or none outside the years 0 to
// 9999. It's never a second 60.
pub fn Label.from_count(count: i128) -> Label? {
  claim (result is not none)
    == (first_label_day() * nanos_per_day <= count < (last_label_day() + 1) * nanos_per_day)
  claim if result is some(label) { label.count() == count and not label.is_leap_second() }

  Label {
    day: try DayNumber.of(count.floor_div(nanos_per_day)),
    nanos: NanosOfDay(count.floor_mod(nanos_per_day)),
  }
}
