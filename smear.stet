// Smeared clocks, as a caller describes them and as they're laid over a calendar's leap seconds.

import time { Date, DayNumber }
import ./civil { Calendar, Era }
import ./label { Count, Label, nanos_per_second, seconds_per_day }
import ./ramp { Ramp, Ramps, are_in_order, are_joined }

// When a clock smears, by its own readings, around the midnight that follows a leap second.
pub data Window { seconds_before: u32, seconds_after: u32 }

// A clock that spreads each leap second evenly over `window`. If it used another window for some
// leap second, `exceptions` has that one, by the leap second's date.
pub data Smear { name: Text, window: Window, exceptions: Map<Date, Window> = Map() }

pub type SmearProblem = bad_name | name_taken | no_leap_on(Date) | too_short(Date) | overlap(Date)
pub data SmearError { name: Text, problem: SmearProblem }

SmearError is Shown {
  fn text(self) -> Text {
    problem = match @problem {
      :bad_name => "needs a name of ASCII letters, digits, -, _ or ."
      :name_taken => "is listed twice"
      :no_leap_on(date) => "has a window for {date}, which has no leap second"
      :too_short(date) => "has too short a window for the leap second on {date}"
      :overlap(date) => "has a window for {date} that overlaps the one before"
    }

    "the smear \"{@name}\" {problem}"
  }
}

// A name is printed as part of an instant, and has to be read back from there.
const name_bytes = ascii_set_where(c => c is 'a'..='z' | 'A'..='Z' | '0'..='9' | '-' | '_' | '.')

pub fn is_name(text: Str) -> Bool {
  not text.is_empty() and text.bytes.all(c => name_bytes.has(c))
}

pub fn Smear.error(self, problem: SmearProblem) -> SmearError {
  SmearError { name: @name, problem }
}

fn Smear.window_on(self, date: Date) -> Window { @exceptions.get(date) else @window }

// Returns how far this clock's windows ever reach to each side of midnight.
fn Smear.reach(self) -> Window {
  claim result.seconds_before >= @window.seconds_before
    and result.seconds_after >= @window.seconds_after
  claim every _, window in @exceptions {
    result.seconds_before >= window.seconds_before and result.seconds_after >= window.seconds_after
  }

  claim result.seconds_before == @window.seconds_before
    or any _, window in @exceptions { result.seconds_before == window.seconds_before }
  claim result.seconds_after == @window.seconds_after
    or any _, window in @exceptions { result.seconds_after == window.seconds_after }

  var reach = @window
  for _, window in @exceptions {
    reach.seconds_before = max(reach.seconds_before, window.seconds_before)
    reach.seconds_after = max(reach.seconds_after, window.seconds_after)
  }

  reach
}

// Returns how far its windows reach past midnight, leaving out those for guessed leap seconds.
fn Smear.firm_seconds_after(self, expires: Date) -> u32 {
  claim result >= @window.seconds_after and every date, window in @exceptions {
    if date.day_number() < expires.day_number() { result >= window.seconds_after }
  }

  claim result == @window.seconds_after or any date, window in @exceptions {
    date.day_number() < expires.day_number() and result == window.seconds_after
  }

  var seconds = @window.seconds_after
  for date, window in @exceptions {
    if date.day_number() < expires.day_number() { seconds = max(seconds, window.seconds_after) }
  }

  seconds
}

// The table says nothing of readings before `first_reading`, though if its guesses are wrong, a
// newer one may begin at `first_possible`. It can't be sure of those from `first_provisional` on.
pub data Clock {
  ramps: Ramps,
  first_possible: Count,
  first_reading: Count,
  first_provisional: Count,
}

pub fn Clock.new(smear: Smear, calendar: Calendar, expires: Date) -> Clock fails SmearError {
  claim if succeeds { result.is_made_from(smear, calendar, expires) }

  if not is_name(smear.name) { fail smear.error(:bad_name) }

  // A mistyped date would otherwise give the real leap second the wrong window.
  for date, _ in smear.exceptions {
    if not calendar.has_leap_on(date) { fail smear.error(:no_leap_on(date)) }
  }

  // The clock may still be smearing a leap second from just before the start. And it may already
  // be smearing one that's yet to be announced, which can come as soon as the expiry date ends.
  reach = smear.reach()
  start = calendar.first_day() * seconds_per_day
  warning = max(Int(reach.seconds_before) - seconds_per_day, 0)
  first_provisional_second = expires.day_number() * seconds_per_day - warning
  Clock {
    ramps: lay_ramps(smear, calendar),
    first_possible: i128(start + smear.firm_seconds_after(expires)) * nanos_per_second,
    first_reading: i128(start + reach.seconds_after) * nanos_per_second,
    first_provisional: i128(first_provisional_second) * nanos_per_second,
  }
}

fn lay_ramps(smear: Smear, calendar: Calendar) -> Ramps fails SmearError {
  claim if succeeds { follows(result, smear, calendar) }

  eras = calendar.eras
  var list = List<Ramp>()
  for at in 1..eras.size {
    invariant list.size == at - 1 and are_in_order(list) and are_joined(eras[0].offset, list)
    invariant every i in 0..list.size { bridges(list[i], smear, eras[i], eras[i + 1]) }

    date = eras[at].leap_date()
    window = smear.window_on(date)
    start = eras[at].first_day * seconds_per_day - window.seconds_before
    length = Int(window.seconds_before) + window.seconds_after
    step = eras[at].offset - eras[at - 1].offset
    if min(length, length + step) < 1 { fail smear.error(:too_short(date)) }
    if list.last() is some(last) and start < last.end() { fail smear.error(:overlap(date)) }
    list.push(Ramp { start, length, offset: eras[at - 1].offset, step })
  }

  Ramps.new(eras[0].offset, list)
}

// What the clock shows as this window opens and closes, for a leap second at the end of a day.
pub spec fn Window.opens(self, day: Int) -> Int {
  ((day + 1) * 86_400 - @seconds_before) * 1_000_000_000
}

pub spec fn Window.closes(self, day: Int) -> Int {
  ((day + 1) * 86_400 + @seconds_after) * 1_000_000_000
}

// The reading is past the expiry, or one of the smear's windows would have opened by then for a
// leap second at the end of that date.
pub spec fn Smear.is_unsure_of(self, reading: Int, expires: Date) -> Bool {
  day = expires.day_number()
  reading >= day * 86_400 * 1_000_000_000
    or reading >= @window.opens(day)
    or any _, window in @exceptions { reading >= window.opens(day) }
}

// By this reading, each of the smear's windows would have closed for a leap second that ended a
// day.
pub spec fn Smear.has_settled(self, reading: Int, day: Int) -> Bool {
  reading >= @window.closes(day)
    and every _, window in @exceptions { reading >= window.closes(day) }
}

// The same, leaving out the windows for guessed leap seconds.
pub spec fn Smear.may_have_settled(self, reading: Int, day: Int, expires: Date) -> Bool {
  reading >= @window.closes(day) and every date, window in @exceptions {
    if date.day_number() < expires.day_number() { reading >= window.closes(day) }
  }
}

// The clock has this smear's windows, and they alone say where it begins and turns provisional.
pub spec fn Clock.is_made_from(self, smear: Smear, calendar: Calendar, expires: Date) -> Bool {
  eve = calendar.first_day() - 1
  follows(@ramps, smear, calendar) and every reading: Count {
    (reading >= @first_possible) == smear.may_have_settled(reading, eve, expires)
      and (reading >= @first_reading) == smear.has_settled(reading, eve)
      and (reading >= @first_provisional) == smear.is_unsure_of(reading, expires)
  }
}

// There's one ramp for each leap second.
pub spec fn follows(ramps: Ramps, smear: Smear, calendar: Calendar) -> Bool {
  eras = calendar.eras
  ramps.first_offset == eras[0].offset
    and ramps.list.size == eras.size - 1
    and every i in 0..ramps.list.size { bridges(ramps.list[i], smear, eras[i], eras[i + 1]) }
}

// The ramp fills the caller's window, and goes from one era's offset to the next one's.
spec fn bridges(ramp: Ramp, smear: Smear, before: Era, after: Era) -> Bool {
  if after.first_day <= -719_528 { return false }
  window = smear.window_on(after.leap_date())
  midnight = after.first_day * 86_400
  ramp.start == midnight - window.seconds_before
    and ramp.end() == midnight + window.seconds_after
    and ramp.offset == before.offset
    and ramp.offset + ramp.step == after.offset
}

// Compares the clock with UTC when both show one label. They're never more than a second apart, and
// outside the windows they agree.
pub proof fn keeps_to_civil_time(ramps: Ramps, smear: Smear, calendar: Calendar, label: Label) {
  require follows(ramps, smear, calendar)
  require label.day >= calendar.first_day() and not label.is_leap_second()

  spec civil = label.count() + calendar.offset_on(label.day) * nanos_per_second
  claim (ramps.position(label.count()) - civil).abs() <= nanos_per_second
  claim (ramps.position(label.count()) == civil) or any ramp in ramps.list {
    ramp.start * nanos_per_second <= label.count() < ramp.end() * nanos_per_second
  }
}
