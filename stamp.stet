// Numeric stamps: which label a number stands for, and which number a label gets.

part of leaptime

// `unix` is seconds since 1970-01-01T00:00:00, with 86,400 to every day.
pub type StampForm = unix

// An instant as a number in some form. Print it to get its text.
pub type Stamp {
  form: StampForm,
  number: Parts,
  scale: Scale,
  showing: Showing?,
  pub readonly is_provisional: Bool,
}

Stamp is Equal

// On UTC, a leap day's last Unix second shows twice: for 23:59:59, and then for 23:59:60.
type Showing = earlier | later

// Returns an instant's stamp, on its own scale. It's marked or refused as `convert` would be.
pub fn LeapTable.stamp(self, instant: Instant, form: StampForm) -> Stamp fails Refusal {
  Instant { label, scale, is_provisional } = @convert(instant, instant.scale)
  showing = @showing_of(label, scale)
  Stamp { form, number: unix_nanos(label), scale, showing, is_provisional }
}

fn LeapTable.read_stamp(self, stamp: Stamp) -> Instant fails Refusal {
  label = @label_of_seconds(stamp.number, stamp.scale, stamp.showing) catch e {
    fail e.marked_if(stamp.is_provisional)
  }

  @marked_instant(label, stamp.scale, stamp.is_provisional)
}

// Unlike `count`, this gives a second 60 the numbers of the second before it.
fn unix_nanos(label: Label) -> Count {
  label.count() - if label.is_leap_second() { nanos_per_second } else { 0 }
}

// Returns none unless another label has the same Unix time.
fn LeapTable.showing_of(self, label: Label, scale: Scale) -> Showing? {
  if label.is_leap_second() { return :later }
  is_in_second_59 = label.nanos >= nanos_per_day - nanos_per_second
  if is_in_second_59 and @seconds_in(label.day, scale) > seconds_per_day { :earlier } else { none }
}

// Undoes `unix_nanos`. Only a repeated second needs a `showing`, and any other ignores it.
fn LeapTable.label_of_seconds(self, nanos: i128, scale: Scale, showing: Showing?) -> Label
    fails Refusal {
  label = Label.from_count(nanos) else fail Refusal { reason: :out_of_range }
  if @showing_of(label, scale) is none { return label }

  chosen = showing
    else fail Refusal { reason: :ambiguous, is_provisional: @is_past_expiry(label, scale) }
  match chosen {
    :earlier => label
    :later => Label { ..label, nanos: label.nanos + nanos_per_second }
  }
}

fn LeapTable.seconds_in(self, day: DayNumber, scale: Scale) -> DayLength {
  if scale == :utc { @calendar.seconds_in(day) } else { seconds_per_day }
}
