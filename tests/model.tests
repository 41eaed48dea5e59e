// Compares the package with a slow model, on made-up tables that start on 1970-01-01.

import leaptime { Label, Leap, LeapTable, Scale, Smear, Window }
import time { Date }

const second = 1_000_000_000
const day = 86_400 * second

type Step = Int where -1 <= it <= 1
type Steps = List<Step> where it.size <= 6
type DayIndex = Int where 0 <= it <= 7

table Shape    | before: u32 | after: u32 {
  noon_to_noon | 43_200      | 43_200
  early        | 1000        | 0
  late         | 0           | 61_200
  shortest     | 1           | 1
  lopsided     | 7           | 86_393
  days_long    | 200_000     | 5
}

// `steps` has the leap second, if any, at the end of each day.
data World { offset: i8, steps: Steps, shape: Shape, expires: DayIndex }

const scales: List<Scale> = [:tai, :gps, :tt, :utc, :smeared("s")]

fn date(index: Int) -> Date { Date.from_day_number(index) }

// Returns none if two windows would overlap, and checks that the package thinks so too.
fn World.build(self) -> LeapTable? {
  days = @steps.size
  leaps = List
    .filled_by(days, i => days - 1 - i)
    .filter(i => @steps[i] != 0)
    .map(i => Leap { date: date(i), adjustment: if @steps[i] > 0 { :inserted } else { :removed } })

  window = Window { seconds_before: @shape.before, seconds_after: @shape.after }
  has_overlap = leaps.any(a => leaps.any(b => {
    0 < (a.date.day_number() - b.date.day_number()) * 86_400 < @shape.before + @shape.after
  }))

  built = LeapTable.new(date(0), @offset, leaps, date(@expires), [
    Smear { name: "s", window },
  ]) catch _ {
    expect has_overlap
    return none
  }

  expect not has_overlap
  built
}

fn World.day_length(self, index: Int) -> Int {
  day + if index < @steps.size { @steps[index] * second } else { 0 }
}

// Returns the label's TAI nanoseconds, or none if the table shouldn't accept it.
fn World.tai(self, label: Label, scale: Scale) -> Int? {
  if scale == :utc {
    if label.day < 0 or label.nanos >= @day_length(label.day) { return none }
    return Int(@offset) * second
      + List.filled_by(label.day, i => @day_length(i)).sum()
      + label.nanos
  }

  if label.nanos >= day { return none }
  shown = label.day * day + label.nanos
  match scale {
    :gps => shown + 19 * second
    :tt => shown - 32_184_000_000
    :smeared(_) => if shown < Int(@shape.after) * second { none } else { @unsmeared(shown) }
    else => shown
  }
}

// Adds as much of each leap second as the clock has taken up.
fn World.unsmeared(self, shown: Int) -> Int {
  length = Int(@shape.before + @shape.after)
  var total = shown + Int(@offset) * second
  for index, step in @steps {
    start = (index + 1) * day - Int(@shape.before) * second
    total += (step * (shown - start).clamp(0, length * second)).ceil_div(length)
  }

  total
}

type Anchor = midnight | window_start | window_end | anywhere(u16)
type Nudge = Int where -2 <= it <= 2

// A label that's likely to be within a few seconds, and a few nanoseconds, of an edge.
data Probe { day: DayIndex, anchor: Anchor, seconds: Nudge, nanos: Nudge, fraction: u16? }

// Returns the label, and the same fraction of second 60 on the day before it.
fn Probe.labels(self, shape: Shape) -> List<Label> {
  seconds = @seconds + match @anchor {
    :midnight => 0
    :window_start => -Int(shape.before)
    :window_end => Int(shape.after)
    :anywhere(n) => Int(n)
  }

  count = @day * day + seconds * second + Int(@fraction else 0) * 15_259 + @nanos
  [
    Label { day: count.floor_div(day), nanos: count.floor_mod(day) },
    Label { day: @day - 1, nanos: day + count.floor_mod(second) },
  ]
}

// Returns the label one nanosecond later on a smeared clock.
fn next(label: Label) -> Label {
  Label { day: label.day + (label.nanos + 1) / day, nanos: (label.nanos + 1) % day }
}

fn check_conversion(world: World, leaps: LeapTable, label: Label, from: Scale, to: Scale) {
  start = leaps.instant(label, from) catch _ {
    expect world.tai(label, from) is none
    return
  }

  tai = world.tai(label, from) else panic("{start} never existed")
  found = leaps.convert(start, to) catch e {
    first = Label { day: 0, nanos: 0 }
    first_tai = if to == :utc {
      world.tai(first, :utc)
    } else {
      world.unsmeared(Int(world.shape.after) * second)
    }

    expect e.reason == :before_table and to is :utc | :smeared(_)
    expect first_tai is some(earliest) and tai < earliest
    return
  }

  found_tai = world.tai(found.label, to) else panic("{found} never existed")
  expect leaps.elapsed(found, start).nanos == tai - found_tai
  if to is :smeared(_) and from != to {
    // It's the last label that the clock has reached.
    expect found_tai <= tai and world.tai(next(found.label), to) is some(later) and tai < later
  } else {
    expect found_tai == tai
  }
}

test "conversions agree with the model" (world: World, probe: Probe) {
  leaps = world.build() else return
  for label in probe.labels(world.shape) {
    for from in scales {
      for to in scales { check_conversion(world, leaps, label, from, to) }
    }
  }
}

fn outcome(leaps: LeapTable, label: Label, from: Scale, to: Scale) -> Text {
  "{leaps.convert(leaps.instant(label, from), to)}" catch e { "{e}" }
}

test "later leap seconds change no unmarked answer or refusal" (
  world: World,
  probe: Probe,
  news: Steps,
) {
  older = world.build() else return
  steps = List.filled_by(
    6,
    i => Step((if i < world.expires { world.steps.get(i) } else { news.get(i) }) else 0),
  )
  newer = World { ..world, steps, expires: 7 }.build() else return
  for label in probe.labels(world.shape) {
    for from in scales {
      for to in scales {
        answer = outcome(older, label, from, to)
        if not answer.ends_with("(provisional)") {
          expect outcome(newer, label, from, to) == answer
        }
      }
    }
  }
}
