// Numeric stamps: which label a number stands for, and which number a label gets.

part of leaptime

// `unix` is seconds since 1970-01-01T00:00:00, with 86,400 to every day.
// `week` is whole weeks since 1980-01-06T00:00:00 GPS, and then seconds.
pub type StampForm = unix | week

// Returns the number that a form gives to 1970-01-01T00:00:00.
table number_in_1970(form: StampForm) -> Parts {
  :unix => 0
  :week => -315_964_800 * nanos_per_second
}

// An instant as a number in some form. Print it to get its text. Weeks and their seconds are held
// as one number of seconds.
pub type Stamp {
  form: StampForm,
  number: Parts,
  scale: Scale,
  showing: Showing?,
  pub readonly is_provisional: Bool,
}

Stamp is Equal

// On UTC, a leap day's last Unix second shows twice: for 23:59:59, and then for 23:59:60.
type Showing = earlier | later

// Returns an instant's stamp, which is on GPS in the week form, and otherwise on the instant's own
// scale. It's marked or refused as converting to that scale would be.
pub fn LeapTable.stamp(self, instant: Instant, form: StampForm) -> Stamp fails Refusal {
  Instant { label, scale, is_provisional } =
    @convert(instant, if form == :week { :gps } else { instant.scale })
  showing = @showing_of(label, scale)
  Stamp { form, number: number_in_1970(form) + unix_nanos(label), scale, showing, is_provisional }
}

fn LeapTable.read_stamp(self, stamp: Stamp) -> Instant fails Refusal {
  since_1970 = stamp.number - number_in_1970(stamp.form)
  label = @label_of_seconds(since_1970, stamp.scale, stamp.showing) catch e {
    fail e.marked_if(stamp.is_provisional)
  }

  @marked_instant(label, stamp.scale, stamp.is_provisional)
}

// Unlike `count`, this gives a second 60 the numbers of the second before it.
fn unix_nanos(label: Label) -> Count {
  label.count() - if label.is_leap_second() { nanos_per_second } else { 0 }
}

// Returns none unless another label has the same Unix time.
fn LeapTable.showing_of(self, label: Label, scale: Scale) -> Showing? {
  if label.is_leap_second() { return :later }
  is_in_second_59 = label.nanos >= nanos_per_day - nanos_per_second
  if is_in_second_59 and @seconds_in(label.day, scale) > seconds_per_day { :earlier } else { none }
}

// Undoes `unix_nanos`. Only a repeated second needs a `showing`, and any other ignores it.
fn LeapTable.label_of_seconds(self, nanos: i128, scale: Scale, showing: Showing?) -> Label
    fails Refusal {
  label = Label.from_count(nanos) else fail Refusal { reason: :out_of_range }
  if @showing_of(label, scale) is none { return label }

  chosen = showing
    else fail Refusal { reason: :ambiguous, is_provisional: @is_past_expiry(label, scale) }
  match chosen {
    :earlier => label
    :later => Label { ..label, nanos: label.nanos + nanos_per_second }
  }
}

fn LeapTable.seconds_in(self, day: DayNumber, scale: Scale) -> DayLength {
  if scale == :utc { @calendar.seconds_in(day) } else { seconds_per_day }
}
