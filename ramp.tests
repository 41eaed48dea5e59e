const second = nanos_per_second

// It shows 4 seconds while 5 pass, and straight afterward shows 4 while 3 pass.
fn slow_then_fast() -> Ramps {
  Ramps.new(10, [
    Ramp { start: 100, length: 4, offset: 10, step: 1 },
    Ramp { start: 104, length: 4, offset: 11, step: -1 },
  ])
}

fn reading(position: Count) -> i128 { slow_then_fast().reading(position) }

test reading {
  110 * second - 1 => 99_999_999_999
  110 * second     => 100_000_000_000
  110 * second + 1 => 100_000_000_000
  111 * second     => 100_800_000_000
  115 * second - 1 => 103_999_999_999
  115 * second     => 104_000_000_000
  116 * second     => 105_333_333_333
  118 * second     => 108_000_000_000
  200 * second     => 190_000_000_000
}

fn position(reading: Count) -> i128 { slow_then_fast().position(reading) }

test position {
  100 * second - 1 => 109_999_999_999
  100 * second     => 110_000_000_000
  100 * second + 1 => 110_000_000_002
  102 * second     => 112_500_000_000
  104 * second     => 115_000_000_000
  108 * second - 1 => 118_000_000_000
  108 * second     => 118_000_000_000
}
