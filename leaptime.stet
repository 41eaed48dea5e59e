// Instants tagged by time scale, with exact elapsed time across leap seconds.
//
// Every answer goes through an instant's position, which is the number of nanoseconds since
// 1970-01-01T00:00:00 TAI.

pub module

part instant

must only panic explicitly

import time { Date }
import ./civil { Calendar }
import ./label as labels { nanos_per_second }

pub type Count = labels.Count

pub type Label = labels.Label
pub type NanosOfDay = labels.NanosOfDay
pub type Leap = civil.Leap
pub type Adjustment = civil.Adjustment
pub type LeapError = civil.LeapError

// How far GPS time and Terrestrial Time are ahead of TAI, in nanoseconds, by definition.
const gps_lead = -19_000_000_000
const tt_lead = 32_184_000_000

pub type LeapTable { calendar: Calendar }

// Makes a table that covers civil time from the date `start`, on which TAI was `tai_minus_utc`
// seconds ahead of UTC. The leaps may be in any order.
pub fn LeapTable.new(start: Date, tai_minus_utc: i32, leaps: [Leap]) -> LeapTable fails LeapError {
  LeapTable { calendar: Calendar.new(start, tai_minus_utc, leaps) }
}

// Tags a label with its scale, or fails if that scale never showed it.
pub fn LeapTable.instant(self, label: Label, take scale: Scale) -> Instant fails Refusal {
  _ = @position(label, scale)
  Instant { label, scale }
}

// Returns the same instant on another scale.
pub fn LeapTable.convert(self, instant: Instant, take to: Scale) -> Instant fails Refusal {
  position = @position(instant.label, instant.scale)
  Instant { label: @label_at(position, to), scale: to }
}

// Returns the time that passed between two instants, on any scales. It's negative if `to` is
// earlier.
pub fn LeapTable.elapsed(self, from: Instant, to: Instant) -> Elapsed fails Refusal {
  start = @position(from.label, from.scale)
  Elapsed { nanos: @position(to.label, to.scale) - start }
}

// An Instant is checked again each time that it's used, since another table may have made it.
fn LeapTable.position(self, label: Label, scale: Scale) -> Count fails Refusal {
  match scale {
    :tai => uniform_position(label, 0)
    :gps => uniform_position(label, gps_lead)
    :tt => uniform_position(label, tt_lead)
    :utc => {
      if label.day < @calendar.first_day() { fail Refusal { reason: :before_table } }
      @calendar.position(label) else fail Refusal { reason: :no_such_label }
    }
  }
}

fn uniform_position(label: Label, lead: Int) -> Count fails Refusal {
  require gps_lead <= lead <= tt_lead

  if label.is_leap_second() { fail Refusal { reason: :no_such_label } }
  label.count() - lead
}

fn LeapTable.label_at(self, position: Count, scale: Scale) -> Label fails Refusal {
  label = match scale {
    :tai => Label.from_count(position)
    :gps => Label.from_count(position + gps_lead)
    :tt => Label.from_count(position + tt_lead)
    :utc => {
      if position < @calendar.first_position() { fail Refusal { reason: :before_table } }
      @calendar.label_at(position)
    }
  }

  label else fail Refusal { reason: :out_of_range }
}
