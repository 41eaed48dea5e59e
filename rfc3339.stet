// RFC 3339 text with a fixed number of decimals.

part of leaptime

// How many digits follow the point.
pub type Decimals = Int where 0 <= it <= 9

// Returns the nanoseconds that a 1 in the last digit stands for.
table last_place(decimals: Decimals) -> Int {
  0 => 1_000_000_000
  1 => 100_000_000
  2 => 10_000_000
  3 => 1_000_000
  4 => 100_000
  5 => 10_000
  6 => 1000
  7 => 100
  8 => 10
  9 => 1
}

// A UTC time that's been rounded to some number of decimals. Print it to get its text.
pub type Rfc3339 { label: Label, decimals: Decimals, pub readonly is_provisional: Bool }

Rfc3339 is Equal

// Converts an instant to UTC, and rounds it to the nearest time with that many decimals, a half
// going later. It's provisional if the conversion is, or if it rounds up to the expiry.
pub fn LeapTable.rfc3339(self, instant: Instant, decimals: Decimals) -> Rfc3339 fails Refusal {
  utc = @convert(instant, :utc)

  // UTC and TAI begin their seconds together, so rounding the position rounds the label, and leaves
  // it to the calendar to say which second comes next.
  label = @label_at(round(@position(utc.label, :utc), decimals), :utc)
  Rfc3339 { label, decimals, is_provisional: utc.is_provisional or @is_provisional_at(label, :utc) }
}

fn round(position: Count, decimals: Decimals) -> i128 {
  claim result == nearest_with(decimals, position)
  claim (result - position).abs() <= 500_000_000

  place = last_place(decimals)
  (position + place / 2).floor_div(place) * place
}

// Prints as "2016-12-31T23:59:60.250Z".
Rfc3339 is Shown {
  fn text(self) -> Text { @without_mark() + mark(@is_provisional) }
}

// Returns the text with nothing after its Z, for a reader that takes only RFC 3339. That hides
// whether a newer table could change it, so look at `is_provisional` first.
pub fn Rfc3339.without_mark(self) -> Text {
  whole_second = Label { ..@label, nanos: @label.nanos - @label.nanosecond() }
  if @decimals == 0 { return "{whole_second}Z" }
  "{whole_second}.{(@label.nanosecond() / last_place(@decimals)).zero_pad(@decimals)}Z"
}
