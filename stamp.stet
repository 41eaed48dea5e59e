// Numeric stamps: which label a number stands for, and which number a label gets.

part of leaptime

// `unix` is seconds since 1970-01-01T00:00:00, with 86,400 to every day.
// `week` is whole weeks since 1980-01-06T00:00:00 GPS, and then seconds.
// `mjd` is days since 1858-11-17T00:00:00, and `jd` is that plus 2,400,000.5. Their fraction is a
// share of that day's true length.
pub type StampForm = unix | week | mjd | jd

const parts_per_day = Unit.day.parts

// Days are written to 14 decimals, which is the fewest that tell every nanosecond apart.
const steps_per_day = 100_000_000_000_000
const parts_per_step = parts_per_day / steps_per_day

// Returns the number that a form gives to 1970-01-01T00:00:00.
table number_in_1970(form: StampForm) -> Parts {
  :unix => 0
  :week => -315_964_800 * nanos_per_second
  :mjd  => 40_587 * parts_per_day
  :jd   => (40_587 + 2_400_000) * parts_per_day + parts_per_day / 2
}

// An instant as a number in some form. Print it to get its text. Weeks and their seconds are held
// as one number of seconds.
pub type Stamp {
  form: StampForm,
  number: Parts,
  scale: Scale,
  showing: Showing?,
  pub readonly is_provisional: Bool,
}

Stamp is Equal

// On UTC, a leap day's last Unix second shows twice: for 23:59:59, and then for 23:59:60.
type Showing = earlier | later

// Returns an instant's stamp, which is on GPS in the week form, and otherwise on the instant's own
// scale. It's provisional or refused as converting to that scale would be.
pub fn LeapTable.stamp(self, instant: Instant, form: StampForm) -> Stamp fails Refusal {
  Instant { label, scale, is_provisional } =
    @convert(instant, if form == :week { :gps } else { instant.scale })
  since_1970 = match form {
    :unix | :week => unix_nanos(label)
    :mjd | :jd => day_parts(label, @seconds_in(label.day, scale))
  }

  showing = if form == :unix { @showing_of(label, scale) } else { none }
  Stamp { form, number: number_in_1970(form) + since_1970, scale, showing, is_provisional }
}

fn LeapTable.label_of_stamp(self, stamp: Stamp) -> Label fails Refusal {
  since_1970 = stamp.number - number_in_1970(stamp.form)
  match stamp.form {
    :unix | :week => @label_of_seconds(since_1970, stamp.scale, stamp.showing)
    :mjd | :jd => @label_of_days(since_1970, stamp.scale)
  }
}

// Unlike `count`, this gives a second 60 the numbers of the second before it.
fn unix_nanos(label: Label) -> Count {
  label.count() - if label.is_leap_second() { nanos_per_second } else { 0 }
}

// Returns none unless another label has the same Unix time.
fn LeapTable.showing_of(self, label: Label, scale: Scale) -> Showing? {
  if label.is_leap_second() { return :later }
  is_in_second_59 = label.nanos >= nanos_per_day - nanos_per_second
  if is_in_second_59 and @seconds_in(label.day, scale) > seconds_per_day { :earlier } else { none }
}

// Undoes `unix_nanos`. Only a repeated second needs a `showing`, and any other ignores it.
fn LeapTable.label_of_seconds(self, nanos: i128, scale: Scale, showing: Showing?) -> Label
    fails Refusal {
  label = Label.from_count(nanos) else fail Refusal { reason: :out_of_range }
  if @showing_of(label, scale) is none { return label }

  chosen = showing
    else fail Refusal { reason: :ambiguous, is_provisional: @is_provisional_at(label, scale) }
  match chosen {
    :earlier => label
    :later => Label { ..label, nanos: label.nanos + nanos_per_second }
  }
}

// Returns the days since 1970, for a label whose own day has `length` seconds.
fn day_parts(label: Label, length: DayLength) -> Parts {
  steps = nearest(i128(label.nanos) * (steps_per_day / nanos_per_second), length)
  i128(label.day) * parts_per_day + steps * parts_per_step
}

// Undoes `day_parts`, to the nearest nanosecond.
fn LeapTable.label_of_days(self, parts: i128, scale: Scale) -> Label fails Refusal {
  day = DayNumber.of(parts.floor_div(parts_per_day))
  length = if day is some(known) { @seconds_in(known, scale) } else { seconds_per_day }
  if nearest_label(parts, length) is some(label) { return label }

  // The very end of 9999 might not round up to 10000 if that day gained a second, which no table
  // can rule out.
  is_provisional = scale == :utc and nearest_label(parts, seconds_per_day + 1) is not none
  fail Refusal { reason: :out_of_range, is_provisional }
}

// Reads days since 1970, whose last has `length` seconds. The nearest nanosecond may be the next
// midnight. Returns none outside the years 0 to 9999.
fn nearest_label(parts: i128, length: DayLength) -> Label? {
  day = parts.floor_div(parts_per_day)
  nanos = nearest(parts.floor_mod(parts_per_day) * length, parts_per_day / nanos_per_second)
  if nanos == length * nanos_per_second {
    return Label { day: try DayNumber.of(day + 1), nanos: 0 }
  }

  Label { day: try DayNumber.of(day), nanos: NanosOfDay(nanos) }
}

// Divides and rounds to the nearest whole number. A half goes up.
fn nearest(dividend: i128, divisor: i128) -> i128 {
  // 2^100 is more than any caller passes, and small enough that the sum below fits an i128.
  require 0 <= dividend < 1 << 100, 0 < divisor < 1 << 100

  (2 * dividend + divisor) / (2 * divisor)
}

fn LeapTable.seconds_in(self, day: DayNumber, scale: Scale) -> DayLength {
  if scale == :utc { @calendar.seconds_in(day) } else { seconds_per_day }
}
