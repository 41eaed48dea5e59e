// A slow model of the package, on made-up tables that start on 1970-01-02. It works out each answer
// for itself, so keep it separate from the package's code, however alike they look.

import leaptime { Instant, Label, Scale, StampForm, Window }
import time { Date }

pub const second = 1_000_000_000
pub const day = 86_400 * second

// Days are numbered from 1970-01-01. A table starts a day later, so that its first day can have a
// leap second.
pub const first_day = 1
pub const last_day = first_day + 7

pub type Step = Int where -1 <= it <= 1
pub type DayIndex = Int where first_day <= it <= last_day

pub table Shape | before: u32 | after: u32 {
  noon_to_noon  | 43_200      | 43_200
  early         | 1000        | 0
  late          | 0           | 61_200
  shortest      | 1           | 1
  lopsided      | 7           | 86_393
  days_long     | 200_000     | 5
}

pub fn Shape.window(self) -> Window { Window { seconds_before: @before, seconds_after: @after } }

// The leap second, if any, at the end of a day, and the window that the smear "s" used for it if
// that wasn't its usual one.
pub data DayEnd { step: Step = 0, exception: Shape? = none }
pub type DayEnds = List<DayEnd> where it.size <= 6

// The smear "s" has the usual window `shape`. The smear "other" is always early.
pub data World { offset: i8, ends: DayEnds, shape: Shape, expires: DayIndex }

pub const scales: List<Scale> = [:tai, :gps, :tt, :utc, :smeared("s"), :smeared("other")]

pub fn World.end_of(self, index: Int) -> DayEnd { @ends.get(index - first_day) else DayEnd {} }

pub fn World.leap_days(self) -> List<Int> {
  List.filled_by(@ends.size, i => first_day + i).filter(i => @end_of(i).step != 0)
}

// Returns the window that a smear has, or would have, for a leap second at the end of a day.
pub fn World.shape_on(self, name: Str, index: Int) -> Shape {
  if name == "other" { return :early }
  end = @end_of(index)
  if end.step != 0 { end.exception else @shape } else { @shape }
}

// Returns all of a smear's windows, including its usual one.
pub fn World.shapes(self, name: Str) -> List<Shape> {
  List.filled_by(@ends.size + 1, i => @shape_on(name, first_day + i))
}

// Returns a world that's the same up to this one's expiry, and has `news` from there on. A new
// exception is kept unless it opens over a day early and before any old window (see README.md).
pub fn World.renewed(self, news: DayEnds) -> World {
  known = @shapes("s")
  ends = List.filled_by(6, i => {
    if first_day + i < @expires { return @ends.get(i) else DayEnd {} }
    end = news.get(i) else DayEnd {}
    is_foreseen = end.exception is some(new)
      and (new.before <= 86_400 or known.any(shape => shape.before >= new.before))
    if is_foreseen { end } else { DayEnd { step: end.step } }
  })

  World { ..self, ends, expires: last_day }
}

fn World.day_length(self, index: Int) -> Int { day + @end_of(index).step * second }

pub fn World.length_on(self, index: Int, scale: Scale) -> Int {
  if scale == :utc { @day_length(index) } else { day }
}

// Returns when a smear's usual window would have closed for a leap second just before the table.
pub fn World.first_shown(self, name: Str) -> Int {
  first_day * day + Int(@shape_on(name, first_day - 1).after) * second
}

// Returns the label's TAI nanoseconds, or none if the table shouldn't accept it.
pub fn World.tai(self, label: Label, scale: Scale) -> Int? {
  if scale == :utc {
    if label.day < first_day or label.nanos >= @day_length(label.day) { return none }
    return Int(@offset) * second
      + List.filled_by(label.day, i => @day_length(i)).sum()
      + label.nanos
  }

  if label.nanos >= day { return none }
  shown = label.day * day + label.nanos
  match scale {
    :gps => shown + 19 * second
    :tt => shown - 32_184_000_000
    :smeared(name) => if shown < @first_shown(name) { none } else { @unsmeared(name, shown) }
    else => shown
  }
}

// Adds as much of each leap second as the clock has taken up.
pub fn World.unsmeared(self, name: Str, shown: Int) -> Int {
  var total = shown + Int(@offset) * second
  for index in @leap_days() {
    shape = @shape_on(name, index)
    length = Int(shape.before + shape.after)
    start = (index + 1) * day - Int(shape.before) * second
    total += (@end_of(index).step * (shown - start).clamp(0, length * second)).ceil_div(length)
  }

  total
}

// Says whether an instant is past the expiry, or could be smearing a second that ends that date.
pub fn World.is_provisional_at(self, instant: Instant) -> Bool {
  is_expired = instant.label.day >= @expires
  left = (@expires + 1 - instant.label.day) * day - instant.label.nanos
  match instant.scale {
    :tai | :gps | :tt => false
    :utc => is_expired
    :smeared(name) => is_expired or @shapes(name).any(shape => left <= Int(shape.before) * second)
  }
}

pub fn unix_time(label: Label) -> Int {
  label.day * day + label.nanos - if label.nanos >= day { second } else { 0 }
}

// Returns the labels that a scale showed at one Unix time, in order.
pub fn World.labels_at(self, unix: Int, scale: Scale) -> List<Label> {
  (index, nanos) = (unix.floor_div(day), unix.floor_mod(day))
  candidates = [nanos, nanos + second].filter(n => n == nanos or n >= day)
  candidates.map(n => Label { day: index, nanos: n }).filter(l => @tai(l, scale) is not none)
}

// Prints `units` with a point before its last `decimals` digits, and drops needless zeros.
pub fn decimal_text(units: i128, decimals: Int) -> Text {
  digits = units.abs().text().pad_start(decimals + 1, '0')
  point = digits.size - decimals
  number = "{digits[..point]}.{digits[point..]}".trim_end_chars("0").trim_suffix(".")
  if units < 0 { "-{number}" } else { number }
}

const date_of_week_zero = Date { year: 1980, month: 1, day: 6 }

// Returns the stamp for an instant that's already on the form's scale.
pub fn World.stamp(self, instant: Instant, form: StampForm) -> Text {
  Instant { label, scale, is_provisional } = instant
  length = @length_on(label.day, scale)
  share = i128(label.nanos).mul_div(10.pow(14), length, :half_up) else panic("it fits")
  mjd = i128(label.day + 40_587) * 10.pow(14) + share
  since_1980 = unix_time(label) - date_of_week_zero.day_number() * day
  number = match form {
    :unix => decimal_text(unix_time(label), 9)
    :week => "{since_1980.floor_div(7 * day)} {decimal_text(since_1980.floor_mod(7 * day), 9)}"
    :mjd => decimal_text(mjd, 14)
    :jd => decimal_text(mjd + i128(24_000_005) * 10.pow(13), 14)
  }

  choice = if form == :unix and @labels_at(unix_time(label), scale) is [first, _] {
    if label == first { " earlier" } else { " later" }
  } else {
    ""
  }

  "{form.name} {number} {scale}{choice}{if is_provisional { " (provisional)" } else { "" }}"
}

// Returns the RFC 3339 text for an instant that's already on UTC, by cutting its digits short and
// carrying by hand.
pub fn World.rfc3339(self, utc: Instant, decimals: Int) -> Text {
  place = 10.pow(9 - decimals)
  left_over = utc.label.nanos % place
  nanos = utc.label.nanos - left_over + if 2 * left_over >= place { place } else { 0 }
  label = if nanos < @day_length(utc.label.day) {
    Label { ..utc.label, nanos }
  } else {
    Label { day: utc.label.day + 1, nanos: 0 }
  }

  (whole, digits) = "{label}".cut('.')
  fraction = if decimals == 0 { "" } else { ".{(digits else "").pad_end(decimals, '0')}" }
  is_provisional = utc.is_provisional or label.day >= @expires
  "{whole}{fraction}Z{if is_provisional { " (provisional)" } else { "" }}"
}
