// Generated times that lean toward the edges where the package and the model might differ.

import leaptime { Label }
import ./world { World, day, last_day, second }

pub type Anchor = midnight | window_start | window_end | anywhere(u16)
pub type Nudge = Int where -2 <= it <= 2

// A time of day that's likely to be within a few seconds, and a few nanoseconds, of an edge.
pub data Probe { anchor: Anchor, seconds: Nudge, nanos: Nudge, fraction: u16? }

// Returns that time for each of a world's windows and days, and the same fraction of second 60.
pub fn Probe.labels(self, world: World) -> List<Label> {
  var labels = List<Label>()
  for shape in world.shapes("s") {
    seconds = @seconds + match @anchor {
      :midnight => 0
      :window_start => -Int(shape.before)
      :window_end => Int(shape.after)
      :anywhere(n) => Int(n)
    }

    for index in 0..=last_day {
      count = index * day + seconds * second + Int(@fraction else 0) * 15_259 + @nanos
      labels.push_unique(Label { day: count.floor_div(day), nanos: count.floor_mod(day) })
      labels.push_unique(Label { day: index - 1, nanos: day + count.floor_mod(second) })
    }
  }

  labels
}

// A day's fraction in 20 decimals, which is likely to be within nanoseconds of its start or end.
pub type Share = after_start(u32) | before_end(u32) | anywhere(i128)

pub const whole_day: i128 = 100_000_000_000_000_000_000

pub fn Share.parts(self) -> i128 {
  match self {
    :after_start(n) => n % 3_000_000
    :before_end(n) => whole_day - 1 - n % 3_000_000
    :anywhere(n) => n.floor_mod(whole_day)
  }
}

pub fn Share.mjd(self, index: Int) -> i128 { (index + 40_587) * whole_day + @parts() }
