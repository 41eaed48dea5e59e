// Civil time: how many seconds each UTC day has, and so when each begins in TAI.
//
// A day is a number of days since 1970-01-01. A TAI second is counted from 1970-01-01T00:00:00 TAI.

import time { Date, DayNumber }
import ./label { Count, Label, NanosOfDay, last_label_day, nanos_per_second, seconds_per_day }

pub table Adjustment | seconds: Int {
  inserted           | 1
  removed            | -1
}

// The other claims read these signs from the table, as the code does.
claim Adjustment.inserted.seconds == 1 and Adjustment.removed.seconds == -1

// A leap second at the end of this UTC date. Either 23:59:60 is inserted, or 23:59:59 is removed.
// The date can't be the first of a month, since leap-seconds.list gives the day after.
pub data Leap { date: Date, adjustment: Adjustment = :inserted }

pub type LeapError = before_start(Date) | listed_twice(Date) | first_of_month(Date)

LeapError is Shown {
  fn text(self) -> Text {
    match self {
      :before_start(date) => "the leap second on {date} is before the table's start"
      :listed_twice(date) => "{date} has more than one leap second"
      :first_of_month(date) => "the leap second on {date} is dated the first of a month, but a "
        + "leap second takes the date of the day that it ends, which is the day before the "
        + "published list's"
    }
  }
}

const first_day_of_0000 = Date { year: 0, month: 1, day: 1 }.day_number()
const last_day_of_9999 = Date { year: 9999, month: 12, day: 31 }.day_number()

// A day, up to the one after the last that a label can have.
pub type Day = Int where first_day_of_0000 <= it <= last_day_of_9999 + 1

// TAI minus UTC, in seconds. It starts as an i32, and changes by at most one each day.
pub type Offset = Int where -(1 << 32) <= it <= 1 << 32

// The seconds in a day.
pub type DayLength = Int where 86_399 <= it <= 86_401

// A run of days with one offset. It lasts until the next era begins.
pub data Era { first_day: Day, offset: Offset }

fn Era.first_second(self) -> Int { @first_day * seconds_per_day + @offset }

pub type Calendar { pub readonly eras: List<Era> } where eras.size > 0
  claim are_in_order(@eras)
  claim every i in 1..@eras.size { @eras[i].offset != @eras[i - 1].offset }
  // Real leap seconds end a month, so one that ends a first has been dated a day late.
  claim every i in 1..@eras.size { @eras[i].leap_date().day != 1 }

// Each era begins at least a day after the one before, and changes the offset by at most a second.
spec fn are_in_order(eras: [Era]) -> Bool {
  every j in 0..eras.size {
    every i in 0..j {
      (eras[j].offset - eras[i].offset).abs() <= j - i <= eras[j].first_day - eras[i].first_day
    }
  }
}

spec fn is_era_of(eras: [Era], i: Int, day: Int) -> Bool {
  0 <= i < eras.size
    and eras[i].first_day <= day
    and (i + 1 == eras.size or day < eras[i + 1].first_day)
}

// The seconds that were inserted before a day began, less those that were removed.
pub spec fn net_before(leaps: [Leap], day: Int) -> Int {
  leaps.sum(leap => if leap.date.day_number() < day { leap.adjustment.seconds } else { 0 })
}

// No leap second is before the start or on the first of a month, and no two end the same day.
pub spec fn are_valid(leaps: [Leap], start: Date) -> Bool {
  (every leap in leaps { leap.date.day_number() >= start.day_number() })
    and (every leap in leaps { leap.date.day != 1 })
    and every j in 0..leaps.size {
      every i in 0..j { leaps[i].date.day_number() != leaps[j].date.day_number() }
    }
}

// `offset` is TAI minus UTC on the date `start`. The leaps may be in any order.
pub fn Calendar.new(start: Date, offset: i32, leaps: [Leap]) -> Calendar fails LeapError {
  claim succeeds == are_valid(leaps, start)
  claim if succeeds { result.first_day() == start.day_number() }

  // Each leap second counts once, from the day after it.
  claim if succeeds {
    every day: Day {
      if day >= result.first_day() { result.offset_on(day) == offset + net_before(leaps, day) }
    }
  }

  claim if succeeds { result.has_just(leaps) }

  first_day = start.day_number()
  in_order = leaps.sorted_by(leap => leap.date.day_number())
  var eras: List<Era> = [Era { first_day, offset }]
  for at, leap in in_order {
    invariant eras.size > 0 and are_in_order(eras)
    invariant eras.size == at + 1 and eras[0].first_day == first_day
    invariant every i in 0..at {
      eras[i + 1].first_day == in_order[i].date.day_number() + 1
        and eras[i + 1].offset == eras[i].offset + in_order[i].adjustment.seconds
    }

    invariant eras[eras.size - 1].offset == offset + in_order[..at].sum(l => l.adjustment.seconds)
    invariant every day: Day {
      every i in 0..eras.size {
        if is_era_of(eras, i, day) { eras[i].offset == offset + net_before(in_order[..at], day) }
      }
    }

    day = leap.date.day_number()
    previous = eras[eras.size - 1]
    if leap.date.day == 1 { fail :first_of_month(leap.date) }
    if day < first_day { fail :before_start(leap.date) }
    if day < previous.first_day { fail :listed_twice(leap.date) }
    eras.push(Era { first_day: day + 1, offset: previous.offset + leap.adjustment.seconds })
  }

  calendar = Calendar { eras }
  proof steps_begin_eras(calendar)
  prove every leap in in_order {
    calendar.step_on(leap.date.day_number()) == leap.adjustment.seconds
  }

  prove every day: DayNumber {
    if calendar.step_on(day) != 0 {
      any leap in in_order { leap.date.day_number() == day }
    }
  }

  calendar
}

// Returns the date whose leap second began this era, which can't be a calendar's first.
pub fn Era.leap_date(self) -> Date {
  require @first_day > first_day_of_0000

  Date.from_day_number(@first_day - 1)
}

pub fn Calendar.first_day(self) -> Day { @eras[0].first_day }

// The seconds that are added at the end of a day, which is -1, 0 or 1.
pub spec fn Calendar.step_on(self, day: DayNumber) -> Int {
  if day < @first_day() { 0 } else { @offset_on(day + 1) - @offset_on(day) }
}

// The days that are longer or shorter than usual are just those that have these leap seconds.
pub spec fn Calendar.has_just(self, leaps: [Leap]) -> Bool {
  (every leap in leaps { @step_on(leap.date.day_number()) == leap.adjustment.seconds })
    and every day: DayNumber {
      if @step_on(day) != 0 {
        any leap in leaps { leap.date.day_number() == day }
      }
    }
}

// The calendars begin on the same day, and have the same offset on each day from then to `expires`.
// So they have the same leap seconds before that date.
pub spec fn Calendar.agrees_with(self, older: Calendar, expires: Date) -> Bool {
  @first_day() == older.first_day() and every day: Day {
    if @first_day() <= day <= expires.day_number() { @offset_on(day) == older.offset_on(day) }
  }
}

pub fn Calendar.has_leap_on(self, date: Date) -> Bool {
  claim result == (@step_on(date.day_number()) != 0)

  day = date.day_number()
  day >= @first_day() and @offset_on(day + 1) != @offset_on(day)
}

// A day before the start is taken to have no leap second.
pub fn Calendar.seconds_in(self, day: DayNumber) -> DayLength {
  claim result == 86_400 + @step_on(day)

  if day < @first_day() { return seconds_per_day }

  // Every use of a UTC label comes here, so this searches once, and not for each of two midnights.
  begun = @eras.partition_point(era => era.first_day <= day)
  if @eras.get(begun) is some(next) and next.first_day == day + 1 {
    return seconds_per_day + next.offset - @eras[begun - 1].offset
  }

  seconds_per_day
}

// Returns TAI minus UTC during a day, which doesn't yet count a leap second at that day's end.
pub fn Calendar.offset_on(self, day: Day) -> Offset {
  require day >= @first_day()

  @eras[@eras.partition_point(era => era.first_day <= day) - 1].offset
}

// Returns the TAI second at which a day begins.
pub fn Calendar.midnight(self, day: Day) -> Int {
  require day >= @first_day()

  day * seconds_per_day + @offset_on(day)
}

// Each era but the first follows a leap second, and each leap second is followed by an era.
pub proof fn steps_begin_eras(calendar: Calendar) {
  spec eras = calendar.eras
  claim every i in 1..eras.size {
    calendar.offset_on(eras[i].first_day) == eras[i].offset
      and calendar.offset_on(eras[i].first_day - 1) == eras[i - 1].offset
  }

  claim every day: DayNumber {
    if calendar.step_on(day) != 0 {
      any i in 1..eras.size { eras[i].first_day == day + 1 }
    }
  }
}

// No day is more than a second longer or shorter than usual.
pub proof fn days_are_about_equal(calendar: Calendar, earlier: Day, later: Day) {
  require calendar.first_day() <= earlier <= later

  claim (calendar.offset_on(later) - calendar.offset_on(earlier)).abs() <= later - earlier
}

// Returns the day that a TAI second falls in, or none if that's before the start or after 9999.
pub fn Calendar.day_at(self, second: Int) -> DayNumber? {
  claim (result is not none)
    == (@midnight(@first_day()) <= second < @midnight(last_label_day() + 1))
  claim if result is some(day) {
    day >= @first_day() and @midnight(day) <= second < @midnight(day + 1)
  }

  begun = @eras.partition_point(era => era.first_second() <= second)
  if begun == 0 { return none }
  day = (i128(second) - @eras[begun - 1].offset).floor_div(seconds_per_day)

  // An inserted second runs over into the next era's first day, but belongs to the day before.
  if @eras.get(begun) is some(next) and day >= next.first_day {
    return DayNumber.of(next.first_day - 1)
  }

  DayNumber.of(day)
}

pub fn Calendar.first_position(self) -> Count { i128(@midnight(@first_day())) * nanos_per_second }

// Returns a UTC label's position in TAI nanoseconds, or none if its day ended before it.
pub fn Calendar.position(self, label: Label) -> Count? {
  require label.day >= @first_day()

  if label.nanos / nanos_per_second >= @seconds_in(label.day) { return none }
  i128(@midnight(label.day)) * nanos_per_second + label.nanos
}

// Returns the UTC label at a position, or none if that's before the start or after 9999.
pub fn Calendar.label_at(self, position: Count) -> Label? {
  claim if result is some(label) { label.day >= @first_day() and @position(label) == position }

  day = try @day_at(Int(position.floor_div(nanos_per_second)))
  Label { day, nanos: NanosOfDay(position - i128(@midnight(day)) * nanos_per_second) }
}
