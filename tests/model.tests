// Compares the package with a slow model, on made-up tables that start on 1970-01-02.

import leaptime { Decimals, Instant, Label, Leap, LeapTable, Scale, Smear, StampForm, Window }
import time { Date }
import ./helpers { converted, read_as }

const second = 1_000_000_000
const day = 86_400 * second

// Days are numbered from 1970-01-01. A table starts a day later, so that its first day can have a
// leap second.
const first_day = 1
const last_day = first_day + 7

type Step = Int where -1 <= it <= 1
type DayIndex = Int where first_day <= it <= last_day

table Shape    | before: u32 | after: u32 {
  noon_to_noon | 43_200      | 43_200
  early        | 1000        | 0
  late         | 0           | 61_200
  shortest     | 1           | 1
  lopsided     | 7           | 86_393
  days_long    | 200_000     | 5
}

fn Shape.window(self) -> Window { Window { seconds_before: @before, seconds_after: @after } }

// The leap second, if any, at the end of a day, and the window that the smear "s" used for it if
// that wasn't its usual one.
data DayEnd { step: Step = 0, exception: Shape? = none }
type DayEnds = List<DayEnd> where it.size <= 6

// The smear "s" has the usual window `shape`. The smear "other" is always early.
data World { offset: i8, ends: DayEnds, shape: Shape, expires: DayIndex }

const scales: List<Scale> = [:tai, :gps, :tt, :utc, :smeared("s"), :smeared("other")]

fn date(index: Int) -> Date { Date.from_day_number(index) }

fn World.end_of(self, index: Int) -> DayEnd { @ends.get(index - first_day) else DayEnd {} }

fn World.leap_days(self) -> List<Int> {
  List.filled_by(@ends.size, i => first_day + i).filter(i => @end_of(i).step != 0)
}

// Returns the window that a smear has, or would have, for a leap second at the end of a day.
fn World.shape_on(self, name: Str, index: Int) -> Shape {
  if name == "other" { return :early }
  end = @end_of(index)
  if end.step != 0 { end.exception else @shape } else { @shape }
}

// Returns all of a smear's windows, including its usual one.
fn World.shapes(self, name: Str) -> List<Shape> {
  List.filled_by(@ends.size + 1, i => @shape_on(name, first_day + i))
}

// Returns none if two windows would overlap, and checks that the package thinks so too.
fn World.build(self) -> LeapTable? {
  days = @leap_days().reversed()
  leaps = days.map(i => {
    Leap { date: date(i), adjustment: if @end_of(i).step > 0 { :inserted } else { :removed } }
  })

  exceptions =
    Map.of_pairs(days.filter_map(i => some((date(i), (try @end_of(i).exception).window()))))
  has_overlap = days.any(a => days.any(b => {
    0 < (b - a) * 86_400 < @shape_on("s", a).after + @shape_on("s", b).before
  }))

  built = LeapTable.new(date(first_day), @offset, leaps, date(@expires), [
    Smear { name: "s", window: @shape.window(), exceptions },
    Smear { name: "other", window: Shape.early.window() },
  ]) catch _ {
    expect has_overlap
    return none
  }

  expect not has_overlap
  built
}

fn World.day_length(self, index: Int) -> Int { day + @end_of(index).step * second }

// Returns when a smear's usual window would have closed for a leap second just before the table.
fn World.first_shown(self, name: Str) -> Int {
  first_day * day + Int(@shape_on(name, first_day - 1).after) * second
}

// Returns the label's TAI nanoseconds, or none if the table shouldn't accept it.
fn World.tai(self, label: Label, scale: Scale) -> Int? {
  if scale == :utc {
    if label.day < first_day or label.nanos >= @day_length(label.day) { return none }
    return Int(@offset) * second
      + List.filled_by(label.day, i => @day_length(i)).sum()
      + label.nanos
  }

  if label.nanos >= day { return none }
  shown = label.day * day + label.nanos
  match scale {
    :gps => shown + 19 * second
    :tt => shown - 32_184_000_000
    :smeared(name) => if shown < @first_shown(name) { none } else { @unsmeared(name, shown) }
    else => shown
  }
}

// Adds as much of each leap second as the clock has taken up.
fn World.unsmeared(self, name: Str, shown: Int) -> Int {
  var total = shown + Int(@offset) * second
  for index in @leap_days() {
    shape = @shape_on(name, index)
    length = Int(shape.before + shape.after)
    start = (index + 1) * day - Int(shape.before) * second
    total += (@end_of(index).step * (shown - start).clamp(0, length * second)).ceil_div(length)
  }

  total
}

// Says whether an instant is past the expiry, or could be smearing a second that ends that date.
fn World.is_unsure_of(self, instant: Instant) -> Bool {
  is_expired = instant.label.day >= @expires
  left = (@expires + 1 - instant.label.day) * day - instant.label.nanos
  match instant.scale {
    :tai | :gps | :tt => false
    :utc => is_expired
    :smeared(name) => is_expired or @shapes(name).any(shape => left <= Int(shape.before) * second)
  }
}

type Anchor = midnight | window_start | window_end | anywhere(u16)
type Nudge = Int where -2 <= it <= 2

// A time of day that's likely to be within a few seconds, and a few nanoseconds, of an edge.
data Probe { anchor: Anchor, seconds: Nudge, nanos: Nudge, fraction: u16? }

// Returns that time for each of a world's windows and days, and the same fraction of second 60.
fn Probe.labels(self, world: World) -> List<Label> {
  var labels = List<Label>()
  for shape in world.shapes("s") {
    seconds = @seconds + match @anchor {
      :midnight => 0
      :window_start => -Int(shape.before)
      :window_end => Int(shape.after)
      :anywhere(n) => Int(n)
    }

    for index in 0..=last_day {
      count = index * day + seconds * second + Int(@fraction else 0) * 15_259 + @nanos
      labels.push_unique(Label { day: count.floor_div(day), nanos: count.floor_mod(day) })
      labels.push_unique(Label { day: index - 1, nanos: day + count.floor_mod(second) })
    }
  }

  labels
}

// Returns the label one nanosecond later on a smeared clock.
fn next(label: Label) -> Label {
  Label { day: label.day + (label.nanos + 1) / day, nanos: (label.nanos + 1) % day }
}

fn check_conversion(world: World, leaps: LeapTable, label: Label, from: Scale, to: Scale) {
  start = leaps.instant(label, from) catch _ {
    expect world.tai(label, from) is none
    return
  }

  expect start.is_provisional == world.is_unsure_of(start)
  tai = world.tai(label, from) else panic("{start} never existed")
  found = leaps.convert(start, to) catch e {
    first_tai = if to is :smeared(name) {
      some(world.unsmeared(name, world.first_shown(name)))
    } else {
      world.tai(Label { day: first_day, nanos: 0 }, :utc)
    }

    expect e.reason == :before_table and to is :utc | :smeared(_)
    expect first_tai is some(earliest) and tai < earliest
    return
  }

  expect found.is_provisional == (start.is_provisional or world.is_unsure_of(found))
  found_tai = world.tai(found.label, to) else panic("{found} never existed")
  expect leaps.elapsed(found, start).nanos == tai - found_tai
  if to is :smeared(_) and from != to {
    // It's the last label that the clock has reached.
    expect found_tai <= tai and world.tai(next(found.label), to) is some(later) and tai < later
  } else {
    expect found_tai == tai
  }
}

test "conversions agree with the model" (world: World, probe: Probe) {
  leaps = world.build() else return
  for label in probe.labels(world) {
    for from in scales {
      for to in scales { check_conversion(world, leaps, label, from, to) }
    }
  }
}

// Returns a world that's the same up to this one's expiry, and has `news` from there on. A new
// exception is kept unless it opens over a day early and before any old window (see NOTES.md).
fn World.renewed(self, news: DayEnds) -> World {
  known = @shapes("s")
  ends = List.filled_by(6, i => {
    if first_day + i < @expires { return @ends.get(i) else DayEnd {} }
    end = news.get(i) else DayEnd {}
    is_foreseen = end.exception is some(new)
      and (new.before <= 86_400 or known.any(shape => shape.before >= new.before))
    if is_foreseen { end } else { DayEnd { step: end.step } }
  })

  World { ..self, ends, expires: last_day }
}

test "later leap seconds change no unmarked answer or refusal" (
  world: World,
  probe: Probe,
  news: DayEnds,
) {
  older = world.build() else return
  newer = world.renewed(news).build() else return
  for label in probe.labels(world) {
    for from in scales {
      for to in scales {
        answer = converted(older, label, from, to)
        if not answer.ends_with("(provisional)") {
          expect converted(newer, label, from, to) == answer
        }
      }
    }
  }
}

test "a table marks a newer one's instants by its own expiry" (
  world: World,
  probe: Probe,
  news: DayEnds,
) {
  older = world.build() else return
  newer = world.renewed(news).build() else return
  firm = older.instant(Label { day: 0, nanos: 0 }, :tai)
  for label in probe.labels(world) {
    for scale in scales {
      instant = newer.instant(label, scale) catch _ { continue }
      if world.tai(label, scale) is none { continue }
      is_unsure = instant.is_provisional or world.is_unsure_of(instant)
      expect older.convert(instant, :tai).is_provisional == is_unsure
      expect older.elapsed(instant, firm).is_provisional == is_unsure
      expect older.elapsed(firm, instant).is_provisional == is_unsure
    }
  }
}

// Prints `units` with a point before its last `decimals` digits, and drops needless zeros.
fn decimal_text(units: i128, decimals: Int) -> Text {
  digits = units.abs().text().pad_start(decimals + 1, '0')
  point = digits.size - decimals
  number = "{digits[..point]}.{digits[point..]}".trim_end_chars("0").trim_suffix(".")
  if units < 0 { "-{number}" } else { number }
}

fn World.length_on(self, index: Int, scale: Scale) -> Int {
  if scale == :utc { @day_length(index) } else { day }
}

// Returns the labels that a scale showed at one Unix time, in order.
fn World.labels_at(self, unix: Int, scale: Scale) -> List<Label> {
  (index, nanos) = (unix.floor_div(day), unix.floor_mod(day))
  candidates = [nanos, nanos + second].filter(n => n == nanos or n >= day)
  candidates.map(n => Label { day: index, nanos: n }).filter(l => @tai(l, scale) is not none)
}

fn unix_time(label: Label) -> Int {
  label.day * day + label.nanos - if label.nanos >= day { second } else { 0 }
}

// Returns the stamp for an instant that's already on the form's scale.
fn World.stamp(self, instant: Instant, form: StampForm) -> Text {
  Instant { label, scale, is_provisional } = instant
  length = @length_on(label.day, scale)
  share = i128(label.nanos).mul_div(10.pow(14), length, :half_up) else panic("it fits")
  mjd = i128(label.day + 40_587) * 10.pow(14) + share
  since_1980 = unix_time(label) - date_of_week_zero.day_number() * day
  number = match form {
    :unix => decimal_text(unix_time(label), 9)
    :week => "{since_1980.floor_div(7 * day)} {decimal_text(since_1980.floor_mod(7 * day), 9)}"
    :mjd => decimal_text(mjd, 14)
    :jd => decimal_text(mjd + i128(24_000_005) * 10.pow(13), 14)
  }

  choice = if form == :unix and @labels_at(unix_time(label), scale) is [first, _] {
    if label == first { " earlier" } else { " later" }
  } else {
    ""
  }

  "{form.name} {number} {scale}{choice}{if is_provisional { " (provisional)" } else { "" }}"
}

const date_of_week_zero = Date { year: 1980, month: 1, day: 6 }

test "written stamps agree with the model, and read back" (world: World, probe: Probe) {
  leaps = world.build() else return
  for label in probe.labels(world) {
    for scale in scales {
      start = leaps.instant(label, scale) catch _ { continue }
      for form in StampForm.all {
        instant = if form == :week { leaps.convert(start, :gps) } else { start }
        text = "{leaps.stamp(start, form)}"
        expect text == world.stamp(instant, form)
        expect leaps.parse(text) == instant
      }
    }
  }
}

test "Unix stamps are read as the model says" (world: World, probe: Probe) {
  leaps = world.build() else return
  for unix in probe.labels(world).map(unix_time) {
    for scale in scales {
      text = "unix {decimal_text(unix, 9)} {scale}"
      if world.labels_at(unix, scale) is [first, last] {
        expect (leaps.parse(text) fails refusal)
          and refusal.reason == :ambiguous
          and refusal.is_provisional == (first.day >= world.expires)
        expect leaps.parse("{text} earlier") == leaps.instant(first, scale)
        expect leaps.parse("{text} later") == leaps.instant(last, scale)
      } else {
        label = Label { day: unix.floor_div(day), nanos: unix.floor_mod(day) }
        for choice in ["", " earlier", " later"] {
          expect read_as(leaps, text + choice) == read_as(leaps, "{label} {scale}")
        }
      }
    }
  }
}

// A day's fraction in 20 decimals, which is likely to be within nanoseconds of its start or end.
type Share = after_start(u32) | before_end(u32) | anywhere(i128)

const whole_day: i128 = 100_000_000_000_000_000_000

fn Share.parts(self) -> i128 {
  match self {
    :after_start(n) => n % 3_000_000
    :before_end(n) => whole_day - 1 - n % 3_000_000
    :anywhere(n) => n.floor_mod(whole_day)
  }
}

fn Share.mjd(self, index: Int) -> i128 { (index + 40_587) * whole_day + @parts() }

test "stamps in days are read as the model says" (world: World, share: Share) {
  leaps = world.build() else return
  for index in -2..=last_day {
    for scale in scales {
      length = world.length_on(index, scale)
      nanos = Int(share.parts().mul_div(length, whole_day, :half_up) else panic("it fits"))
      label = Label { day: index + nanos / length, nanos: nanos % length }
      expected = read_as(leaps, "{label} {scale}")
      jd = share.mjd(index) + 24_000_005 * whole_day / 10
      expect read_as(leaps, "mjd {decimal_text(share.mjd(index), 20)} {scale}") == expected
      expect read_as(leaps, "jd {decimal_text(jd, 20)} {scale}") == expected
    }
  }
}

fn writing(leaps: LeapTable, instant: Instant, form: StampForm) -> Text {
  "{leaps.stamp(instant, form)}" catch e { "{e}" }
}

test "later leap seconds change no unmarked stamp, read or written" (
  world: World,
  probe: Probe,
  share: Share,
  news: DayEnds,
) {
  older = world.build() else return
  newer = world.renewed(news).build() else return
  for label in probe.labels(world) {
    for scale in scales {
      unix = "unix {decimal_text(unix_time(label), 9)} {scale}"
      for text in [unix, "{unix} later", "mjd {decimal_text(share.mjd(label.day), 20)} {scale}"] {
        answer = read_as(older, text)
        expect answer.ends_with("(provisional)") or read_as(newer, text) == answer
      }

      instant = older.instant(label, scale) catch _ { continue }
      for form in StampForm.all {
        answer = writing(older, instant, form)
        expect answer.ends_with("(provisional)") or writing(newer, instant, form) == answer
      }
    }
  }
}

// Returns the RFC 3339 text for an instant that's already on UTC, by cutting its digits short and
// carrying by hand.
fn World.rfc3339(self, utc: Instant, decimals: Int) -> Text {
  place = 10.pow(9 - decimals)
  left_over = utc.label.nanos % place
  nanos = utc.label.nanos - left_over + if 2 * left_over >= place { place } else { 0 }
  label = if nanos < @day_length(utc.label.day) {
    Label { ..utc.label, nanos }
  } else {
    Label { day: utc.label.day + 1, nanos: 0 }
  }

  (whole, digits) = "{label}".cut('.')
  fraction = if decimals == 0 { "" } else { ".{(digits else "").pad_end(decimals, '0')}" }
  is_provisional = utc.is_provisional or label.day >= @expires
  "{whole}{fraction}Z{if is_provisional { " (provisional)" } else { "" }}"
}

fn rfc3339(leaps: LeapTable, instant: Instant, decimals: Decimals) -> Text {
  "{leaps.rfc3339(instant, decimals)}" catch e { "{e}" }
}

test "RFC 3339 text agrees with the model, and reads back" (
  world: World,
  probe: Probe,
  decimals: Decimals,
) {
  leaps = world.build() else return
  for label in probe.labels(world) {
    for scale in scales {
      start = leaps.instant(label, scale) catch _ { continue }
      text = rfc3339(leaps, start, decimals)
      utc = leaps.convert(start, :utc) catch e {
        expect text == "{e}"
        continue
      }

      expect text == world.rfc3339(utc, decimals)
      expect leaps.parse(text).is_provisional == text.ends_with("(provisional)")
      expect leaps.parse(rfc3339(leaps, start, 9)) == utc
    }
  }
}

test "later leap seconds change no unmarked RFC 3339 text" (
  world: World,
  probe: Probe,
  decimals: Decimals,
  news: DayEnds,
) {
  older = world.build() else return
  newer = world.renewed(news).build() else return
  for label in probe.labels(world) {
    for scale in scales {
      instant = older.instant(label, scale) catch _ { continue }
      answer = rfc3339(older, instant, decimals)
      expect answer.ends_with("(provisional)") or rfc3339(newer, instant, decimals) == answer
    }
  }
}
