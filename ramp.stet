// The arithmetic of a clock that takes up each leap second by running slow or fast for a while.
//
// A reading is what the clock shows, and a position is TAI. Both are nanoseconds since 1970.

import ./civil { Offset }
import ./label { Count, nanos_per_second }

// Seconds since 1970, which covers every label and a window around it.
pub type Second = Int where -(1 << 39) <= it <= 1 << 39
pub type Length = Int where 1 <= it <= 1 << 33
pub type Step = Int where -1 <= it <= 1

// From `start`, the clock shows `length` seconds while `length + step` really pass. TAI is `offset`
// seconds ahead of it when the ramp begins.
pub data Ramp { start: Second, length: Length, offset: Offset, step: Step } where length + step >= 1

pub fn Ramp.end(self) -> Int { @start + @length }

fn Ramp.first_reading(self) -> i128 { nanos(@start) }
fn Ramp.first_position(self) -> i128 { nanos(@start + @offset) }

// Returns the first position at which the clock shows at least this reading.
fn Ramp.position(self, reading: Count) -> i128 {
  require reading >= @first_reading()

  claim result >= @first_position()
  claim (result - reading - nanos(@offset)).abs() <= nanos_per_second
  claim if reading < nanos(@end()) { result <= nanos(@end() + @offset + @step) }

  shown = reading - @first_reading()
  if shown >= nanos(@length) { return reading + nanos(@offset + @step) }

  // This rounds up, and `reading` rounds down, so that each undoes the other wherever it can.
  @first_position() + (shown * (@length + @step) + @length - 1) / @length
}

fn Ramp.reading(self, position: Count) -> i128 {
  require position >= @first_position()

  claim result >= @first_reading()
  claim (position - result - nanos(@offset)).abs() <= nanos_per_second
  claim if position < nanos(@end() + @offset + @step) { result < nanos(@end()) }

  passed = position - @first_position()
  if passed >= nanos(@length + @step) { return position - nanos(@offset + @step) }
  @first_reading() + passed * @length / (@length + @step)
}

fn nanos(seconds: Int) -> i128 { i128(seconds) * nanos_per_second }

// TAI is `first_offset` seconds ahead of the clock until its first ramp.
pub type Ramps { pub readonly first_offset: Offset, pub readonly list: List<Ramp> }
  claim are_in_order(@list) and are_joined(@first_offset, @list)

// No two ramps overlap, on the clock or in TAI.
pub spec fn are_in_order(ramps: [Ramp]) -> Bool {
  every j in 0..ramps.size {
    every i in 0..j {
      ramps[i].end() <= ramps[j].start
        and ramps[i].end() + ramps[i].offset + ramps[i].step <= ramps[j].start + ramps[j].offset
    }
  }
}

// The clock doesn't jump between ramps.
pub spec fn are_joined(first_offset: Int, ramps: [Ramp]) -> Bool {
  every i in 0..ramps.size {
    ramps[i].offset == if i == 0 { first_offset } else { ramps[i - 1].offset + ramps[i - 1].step }
  }
}

pub fn Ramps.new(first_offset: Offset, take list: List<Ramp>) -> Ramps {
  proved require are_in_order(list) and are_joined(first_offset, list)

  Ramps { first_offset, list }
}

// Returns the first position at which the clock shows at least this reading.
pub fn Ramps.position(self, reading: Count) -> i128 {
  claim (result - reading).abs() <= ((1 << 32) + 1) * nanos_per_second

  begun = @list.partition_point(ramp => ramp.first_reading() <= reading)
  if begun == 0 { reading + nanos(@first_offset) } else { @list[begun - 1].position(reading) }
}

// Returns what the clock shows at a position.
pub fn Ramps.reading(self, position: Count) -> i128 {
  claim (result - position).abs() <= ((1 << 32) + 1) * nanos_per_second

  begun = @list.partition_point(ramp => ramp.first_position() <= position)
  if begun == 0 { position - nanos(@first_offset) } else { @list[begun - 1].reading(position) }
}

// The clock shows a reading, or a later one, from that reading's position on, and never before.
pub proof fn position_is_first_showing(ramps: Ramps, reading: Count, position: Count) {
  claim (ramps.position(reading) <= position) == (reading <= ramps.reading(position))

  by_reading = ramps.list.partition_point(ramp => ramp.first_reading() <= reading)
  by_position = ramps.list.partition_point(ramp => ramp.first_position() <= position)
  if by_reading == by_position and by_reading > 0 {
    first_showing_in_ramp(ramps.list[by_reading - 1], reading, position)
  }
}

proof fn first_showing_in_ramp(ramp: Ramp, reading: Count, position: Count) {
  require reading >= ramp.first_reading() and position >= ramp.first_position()

  claim (ramp.position(reading) <= position) == (reading <= ramp.reading(position))
}

// The clock never runs backward or jumps: it gains at most two nanoseconds in each one.
pub proof fn never_jumps(ramps: Ramps, position: Count, next: Count) {
  require next == position + 1

  claim 0 <= ramps.reading(next) - ramps.reading(position) <= 2

  begun = ramps.list.partition_point(ramp => ramp.first_position() <= position)
  if begun > 0 { never_jumps_in_ramp(ramps.list[begun - 1], position, next) }
}

proof fn never_jumps_in_ramp(ramp: Ramp, position: Count, next: Count) {
  require next == position + 1 and position >= ramp.first_position()

  claim 0 <= ramp.reading(next) - ramp.reading(position) <= 2
}

// The clock never stalls: each reading comes at most two nanoseconds after the one before.
pub proof fn never_stalls(ramps: Ramps, reading: Count, next: Count) {
  require next == reading + 1

  claim 0 <= ramps.position(next) - ramps.position(reading) <= 2

  begun = ramps.list.partition_point(ramp => ramp.first_reading() <= reading)
  if begun > 0 { never_stalls_in_ramp(ramps.list[begun - 1], reading, next) }
}

proof fn never_stalls_in_ramp(ramp: Ramp, reading: Count, next: Count) {
  require next == reading + 1 and reading >= ramp.first_reading()

  claim 0 <= ramp.position(next) - ramp.position(reading) <= 2
}

// Adds a share of the step that's in proportion to how far the clock has got through the ramp.
pub spec fn Ramp.even_position(self, reading: Int) -> Int {
  shown = reading - @start * 1_000_000_000
  reading + @offset * 1_000_000_000 + (@step * shown).ceil_div(@length)
}

// The clock takes up each step evenly, from the start of its ramp to the end.
pub proof fn is_even(ramps: Ramps, at: Size, reading: Count) {
  require at < ramps.list.size
  require ramps.list[at].start * nanos_per_second
    <= reading
    <= ramps.list[at].end() * nanos_per_second

  spec ramp = ramps.list[at]
  claim ramps.position(reading) == ramp.even_position(reading)

  is_even_in_ramp(ramp, reading)
}

proof fn is_even_in_ramp(ramp: Ramp, reading: Count) {
  require ramp.start * nanos_per_second <= reading <= ramp.end() * nanos_per_second

  claim ramp.position(reading) == ramp.even_position(reading)
}
