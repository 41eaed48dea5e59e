// Instants tagged by time scale, with exact elapsed time across leap seconds.
//
// Every answer goes through an instant's position, which is the number of nanoseconds since
// 1970-01-01T00:00:00 TAI.
//
// An answer is provisional if it depends on dates past the table's expiry, and is otherwise firm.
// The mark is the text " (provisional)" that a provisional answer prints with.
//
// promises/ has what's proved about several calls together, for every table and instant, with a
// file for each subject. proofs/ has the lemmas behind them.

pub module

part instant
part refusal
part parse
part stamp
part stamp_text
part rfc3339
part promises/tables
part promises/labels
part promises/conversions
part promises/elapsed
part promises/smears
part promises/stamps
part promises/rfc3339
part promises/newer_tables
part proofs/positions
part proofs/renewal
part proofs/rounding
part proofs/spelling

must not panic

import time { Date, DayNumber }
import ./civil { Calendar, DayLength }
import ./fixed_point { Parts, Unit }
import ./label as labels {
  UnboundedLabel, first_label_day, last_label_day, nanos_per_day, nanos_per_second, seconds_per_day,
}
import ./ramp
import ./smear as smearing { Clock }

pub type Label = labels.Label
pub type Count = labels.Count
pub type NanosOfDay = labels.NanosOfDay
pub type Leap = civil.Leap
pub type Adjustment = civil.Adjustment
pub type LeapError = civil.LeapError
pub type Smear = smearing.Smear
pub type Window = smearing.Window
pub type SmearError = smearing.SmearError
pub type SmearProblem = smearing.SmearProblem

// The 24-hour smear that Google's and Amazon's time servers use.
pub const noon_to_noon: Window = Window { seconds_before: 43_200, seconds_after: 43_200 }

// How far GPS time and Terrestrial Time are ahead of TAI, in nanoseconds, by definition.
const gps_lead = -19_000_000_000
const tt_lead = 32_184_000_000

pub type LeapTable { calendar: Calendar, clocks: Map<Text, Clock>, pub readonly expires: Date }

// Makes a table that covers civil time from the date `start`, on which TAI was `tai_minus_utc`
// seconds ahead of UTC. `leaps` has to have every leap second before the date `expires`, in any
// order. It may also have guesses at later ones.
pub fn LeapTable.new(
  start: Date,
  tai_minus_utc: i32,
  leaps: [Leap],
  expires: Date,
  smears: [Smear] = [],
) -> LeapTable fails LeapError | SmearError {
  claim if succeeds {
    result.is_made_from(start, tai_minus_utc, leaps) and result.expires == expires
  }

  claim if succeeds { result.has_smears(smears) }
  claim if leaps.any(leap => leap.date.day == 1) { fails _ }
  claim succeeds
    == (Calendar.new(start, tai_minus_utc, leaps) returns made and smearing.are_valid(smears, made))

  calendar = Calendar.new(start, tai_minus_utc, leaps)
  var clocks = Map<Text, Clock>()
  for smear in smears {
    if clocks.has(smear.name) { fail smear.error(:name_taken) }
    clocks[smear.name] = Clock.new(smear, calendar, expires)
  }

  LeapTable { calendar, clocks, expires }
}

// Tags a label with its scale, or fails if that scale never showed it.
pub fn LeapTable.instant(self, label: Label, take scale: Scale) -> Instant fails Refusal {
  claim if succeeds { result.label == label and result.scale == old scale }
  claim if succeeds {
    result.is_provisional == @is_provisional_at(label, result.scale)
  }

  _ = @position(label, scale)
  Instant { label, is_provisional: @is_provisional_at(label, scale), scale }
}

// Returns the same instant on another scale. Inside a smearing window, that's rounded to the
// nanosecond.
pub fn LeapTable.convert(self, instant: Instant, take to: Scale) -> Instant fails Refusal {
  spec is_from_provisional =
    instant.is_provisional or @is_provisional_at(instant.label, instant.scale)
  claim if succeeds {
    result.is_provisional == (is_from_provisional or @is_provisional_at(result.label, result.scale))
  }

  claim if fails refusal and is_from_provisional { refusal.is_provisional }

  is_provisional = @treats_as_provisional(instant)
  label = @relabel(instant.label, instant.scale, to) catch e {
    fail e.provisional_if(is_provisional)
  }

  Instant { label, is_provisional: is_provisional or @is_provisional_at(label, to), scale: to }
}

// Returns the time that passed between two instants, on any scales. It's negative if `to` is
// earlier.
pub fn LeapTable.elapsed(self, from: Instant, to: Instant) -> Elapsed fails Refusal {
  claim if succeeds {
    result.is_provisional
      == (from.is_provisional
        or to.is_provisional
        or @is_provisional_at(from.label, from.scale)
        or @is_provisional_at(to.label, to.scale))
  }

  // Refusing a provisional instant is provisional.
  spec is_from_valid = @instant(from.label, from.scale) succeeds
  claim if fails refusal and (if is_from_valid { to.is_provisional } else { from.is_provisional }) {
    refusal.is_provisional
  }

  start = @position(from.label, from.scale) catch e { fail e.provisional_if(from.is_provisional) }
  end = @position(to.label, to.scale) catch e { fail e.provisional_if(to.is_provisional) }
  Elapsed {
    nanos: end - start,
    is_provisional: @treats_as_provisional(from) or @treats_as_provisional(to),
  }
}

fn LeapTable.relabel(self, label: Label, from: Scale, to: Scale) -> Label fails Refusal {
  position = @position(label, from)

  // A trip through TAI could move a smeared label by a nanosecond.
  if from == to { label } else { @label_at(position, to) }
}

// A firm instant may have come from a table that expires later than this one.
fn LeapTable.treats_as_provisional(self, instant: Instant) -> Bool {
  instant.is_provisional or @is_provisional_at(instant.label, instant.scale)
}

// Says whether a leap second that this table doesn't know of could move a label. On UTC that's from
// the start of the expiry date. On a smeared scale it can be days sooner, if a window opens more
// than a day before its midnight.
fn LeapTable.is_provisional_at(self, label: Label, scale: Scale) -> Bool {
  match scale {
    :tai | :gps | :tt => false
    :utc => label.day >= @expires.day_number()
    :smeared(name) => @clocks.get(name) is some(clock) and label.count() >= clock.first_provisional
  }
}

// An Instant is checked again each time that it's used, since another table may have made it.
fn LeapTable.position(self, label: Label, scale: Scale) -> Count fails Refusal {
  match scale {
    :tai => uniform_position(label, 0)
    :gps => uniform_position(label, gps_lead)
    :tt => uniform_position(label, tt_lead)
    :utc => {
      if label.day < @calendar.first_day() { fail Refusal { reason: :before_table } }
      @calendar.position(label) else fail Refusal {
        reason: :no_such_label,
        is_provisional: @is_provisional_at(label, scale),
      }
    }
    :smeared(name) => {
      clock = @clock(name)
      if label.is_leap_second() { fail Refusal { reason: :no_such_label } }
      reading = label.count()
      if reading < clock.first_reading { fail Refusal { reason: :before_table } }
      clock.ramps.position(reading)
    }
  }
}

fn LeapTable.clock(self, name: Str) -> read Clock fails Refusal {
  @clocks.get(name) else fail Refusal { reason: :unknown_smear }
}

fn uniform_position(label: Label, lead: Int) -> Count fails Refusal {
  require gps_lead <= lead <= tt_lead

  if label.is_leap_second() { fail Refusal { reason: :no_such_label } }
  label.count() - lead
}

fn LeapTable.label_at(self, position: Count, scale: Scale) -> Label fails Refusal {
  match scale {
    :tai => uniform_label(position, 0)
    :gps => uniform_label(position, gps_lead)
    :tt => uniform_label(position, tt_lead)
    :utc => {
      if position < @calendar.first_position() { fail Refusal { reason: :before_table } }
      @calendar.label_at(position) else fail after_last_year
    }
    :smeared(name) => {
      clock = @clock(name)
      reading = clock.ramps.reading(position)
      if reading < clock.first_reading {
        fail Refusal { reason: :before_table, is_provisional: reading >= clock.first_provisional }
      }

      Label.from_count(reading) else fail after_last_year
    }
  }
}

// When civil time reaches the year 10000 depends on leap seconds past any table's expiry.
const after_last_year = Refusal { reason: :out_of_range, is_provisional: true }

fn uniform_label(position: Count, lead: Int) -> Label fails Refusal {
  Label.from_count(position + lead) else fail Refusal { reason: :out_of_range }
}
