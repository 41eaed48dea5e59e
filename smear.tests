import ./civil { Leap }

const day = 86_400
const hour = 3600

fn january(number: Int) -> Date { Date.of(1970, 1, number) else panic("not a date") }

fn window(seconds_before: u32, seconds_after: u32) -> Window {
  Window { seconds_before, seconds_after }
}

// A second is inserted at the end of January 10, and one is removed a day later.
fn clock_for(smear: Smear) -> Clock {
  leaps = [Leap { date: january(10) }, Leap { date: january(11), adjustment: :removed }]
  Clock.new(smear, Calendar.new(january(1), 10, leaps), expires: january(21))
}

fn outcome(name: Str, usual: Window, exceptions: List<(Date, Window)>) -> Text {
  _ = clock_for(Smear { name, window: usual, exceptions: Map.of_pairs(exceptions) }) catch e {
    return "{e}"
  }

  "accepted"
}

test "windows may touch, but not overlap" {
  expect outcome("a", window(12 * hour, 12 * hour), []) == "accepted"
  expect outcome("a", window(12 * hour, 12 * hour + 1), [])
    == `the smear "a" has a window for 1970-01-11 that overlaps the one before`
}

test "a window has to last a second, both on the clock and in real time" {
  expect outcome("a", window(0, 0), [])
    == `the smear "a" has too short a window for the leap second on 1970-01-10`
  expect outcome("a", window(1, 0), [])
    == `the smear "a" has too short a window for the leap second on 1970-01-11`
  expect outcome("a", window(1, 0), [(january(11), window(1, 1))]) == "accepted"
}

test "an exception has to be for a leap second" {
  expect outcome("a", window(9, 9), [(january(12), window(5, 5))])
    == `the smear "a" has a window for 1970-01-12, which has no leap second`
}

test "a name has to be one that can be read back" {
  expect outcome("time.example-2_B", window(9, 9), []) == "accepted"
  name = each("", "a b", "a:b", "é")
  expect outcome(name, window(9, 9), [])
    == "the smear \"{name}\" needs a name of ASCII letters, digits, -, _ or ."
}

test "a name may have just these ASCII characters" {
  allowed = List.filled_by(128, i => "{Char(u8(i))}").filter(name => is_name(name))
  expect allowed.join("") == "-.0123456789ABCDEFGHIJKLMNOPQRSTUVWXYZ_abcdefghijklmnopqrstuvwxyz"
}

test "a clock is known only where no unlisted leap second could reach it" {
  short = clock_for(Smear { name: "a", window: window(12 * hour, hour) })
  expect short.first_reading == hour * nanos_per_second
  expect short.first_provisional == 20 * day * nanos_per_second

  exceptions = Map.of_pairs([(january(10), window(3 * day, 2 * hour))])
  long = clock_for(Smear { name: "a", window: window(hour, hour), exceptions })
  expect long.first_reading == hour * nanos_per_second
  expect long.first_provisional == 18 * day * nanos_per_second
}

test "the usual window sets where a clock begins, and the widest where it turns provisional" {
  (narrow, wide) = (window(hour, hour), window(3 * day, 2 * hour))
  (usual, first, second) =
    each((wide, narrow, narrow), (narrow, wide, narrow), (narrow, narrow, wide))
  leaps = [Leap { date: january(5) }, Leap { date: january(15) }]
  exceptions = Map.of_pairs([(january(5), first), (january(15), second)])
  smear = Smear { name: "a", window: usual, exceptions }
  clock = Clock.new(smear, Calendar.new(january(1), 10, leaps), expires: january(21))
  expect clock.first_reading == Int(usual.seconds_after) * nanos_per_second
  expect clock.first_provisional == 18 * day * nanos_per_second
}

test "no exception moves where a clock begins, whether or not it's for a guess" {
  leaps = [5, 10, 21].map(number => Leap { date: january(number) })
  exceptions = Map.of_pairs([
    (january(5), window(0, 3 * hour)),
    (january(10), window(0, 2 * hour)),
    (january(21), window(0, 4 * hour)),
  ])

  smear = Smear { name: "a", window: window(0, hour), exceptions }
  clock = Clock.new(smear, Calendar.new(january(1), 10, leaps), expires: january(21))
  expect clock.first_reading == hour * nanos_per_second
}
