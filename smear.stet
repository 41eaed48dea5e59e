// Smeared clocks, as a caller describes them and as they're laid over a calendar's leap seconds.

part smear_rules, proofs/windows

import time { Date, DayNumber }
import ./civil { Calendar, Era }
import ./label { Count, Label, first_label_day, nanos_per_second, seconds_per_day }
import ./ramp { Ramp, Ramps, are_in_order, are_joined }

// When a clock smears, by its own readings, around the midnight that follows a leap second.
pub data Window { seconds_before: u32, seconds_after: u32 }

// A clock that spreads each leap second evenly over `window`. If it used another window for some
// leap second, `exceptions` has that one, by the leap second's date.
pub data Smear { name: Text, window: Window, exceptions: Map<Date, Window> = Map() }

pub type SmearProblem = bad_name | name_taken | no_leap_on(Date) | too_short(Date) | overlap(Date)
pub data SmearError { name: Text, problem: SmearProblem }

SmearError is Shown {
  fn text(self) -> Text {
    problem = match @problem {
      :bad_name => "needs a name of ASCII letters, digits, -, _ or ."
      :name_taken => "is listed twice"
      :no_leap_on(date) => "has a window for {date}, which has no leap second"
      :too_short(date) => "has too short a window for the leap second on {date}"
      :overlap(date) => "has a window for {date} that overlaps the one before"
    }

    "the smear \"{@name}\" {problem}"
  }
}

// A name is printed as part of an instant, and has to be read back from there.
const name_bytes = ascii_set_where(c => c is 'a'..='z' | 'A'..='Z' | '0'..='9' | '-' | '_' | '.')

pub fn is_name(text: Str) -> Bool {
  not text.is_empty() and text.bytes.all(c => name_bytes.has(c))
}

pub fn Smear.error(self, problem: SmearProblem) -> SmearError {
  SmearError { name: @name, problem }
}

fn Smear.window_on(self, date: Date) -> Window { @exceptions.get(date) else @window }

// Returns how long before midnight the earliest of this clock's windows opens.
fn Smear.most_seconds_before(self) -> u32 {
  claim result >= @window.seconds_before
    and every _, window in @exceptions { result >= window.seconds_before }
  claim result == @window.seconds_before
    or any _, window in @exceptions { result == window.seconds_before }

  var seconds = @window.seconds_before
  for _, window in @exceptions { seconds = max(seconds, window.seconds_before) }
  seconds
}

// The table says nothing of readings before `first_reading`. Those from `first_provisional` on are
// provisional.
pub data Clock { ramps: Ramps, first_reading: Count, first_provisional: Count }

pub fn Clock.new(smear: Smear, calendar: Calendar, expires: Date) -> Clock fails SmearError {
  claim succeeds == smear.suits(calendar)
  claim if succeeds { result.is_made_from(smear, calendar, expires) }

  if not is_name(smear.name) { fail smear.error(:bad_name) }

  // A mistyped date would otherwise give the real leap second the wrong window.
  for date, _ in smear.exceptions {
    if not calendar.has_leap_on(date) { fail smear.error(:no_leap_on(date)) }
  }

  // The clock may still be smearing a leap second from just before the start. Exceptions don't
  // count here, since a newer table may add one, and that mustn't move the start.
  first_second = calendar.first_day() * seconds_per_day + smear.window.seconds_after

  // It may already be smearing one that's yet to be announced, which can come as soon as the expiry
  // date ends.
  seconds_before_expiry = max(Int(smear.most_seconds_before()) - seconds_per_day, 0)
  first_provisional_second = expires.day_number() * seconds_per_day - seconds_before_expiry
  Clock {
    ramps: lay_ramps(smear, calendar),
    first_reading: i128(first_second) * nanos_per_second,
    first_provisional: i128(first_provisional_second) * nanos_per_second,
  }
}

fn lay_ramps(smear: Smear, calendar: Calendar) -> Ramps fails SmearError {
  claim succeeds == smear.fits_between_leaps(calendar)
  claim if succeeds { follows(result, smear, calendar) }

  eras = calendar.eras
  proof civil.steps_begin_eras(calendar)
  var list = List<Ramp>()
  for at in 1..eras.size {
    invariant list.size == at - 1 and are_in_order(list) and are_joined(eras[0].offset, list)
    invariant every i in 0..list.size { bridges(list[i], smear, eras[i], eras[i + 1]) }

    date = eras[at].leap_date()
    window = smear.window_on(date)
    prove window == smear.window_for(eras[at].first_day - 1)
    prove calendar.step_on(eras[at].first_day - 1) == eras[at].offset - eras[at - 1].offset
    prove if at > 1 { calendar.step_on(eras[at - 1].first_day - 1) != 0 }
    start = eras[at].first_day * seconds_per_day - window.seconds_before
    length = Int(window.seconds_before) + window.seconds_after
    step = eras[at].offset - eras[at - 1].offset
    if min(length, length + step) < 1 { fail smear.error(:too_short(date)) }
    if list.last() is some(last) and start < last.end() { fail smear.error(:overlap(date)) }
    list.push(Ramp { start, length, offset: eras[at - 1].offset, step })
  }

  Ramps.new(eras[0].offset, list)
}
