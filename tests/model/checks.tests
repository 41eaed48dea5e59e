// Compares the package with the slow model, on generated tables and times.

import leaptime { Decimals, Instant, Label, Leap, LeapTable, Scale, Smear, StampForm }
import time { Date }
import ../helpers { converted, read_as }
import ./inputs { Probe, Share, whole_day }
import ./world { DayEnds, Shape, World, day, decimal_text, first_day, last_day, scales, unix_time }

fn date(index: Int) -> Date { Date.from_day_number(index) }

// Makes the package's table for a world. Returns none if two windows would overlap, and checks that
// the package thinks so too.
fn World.build(self) -> LeapTable? {
  days = @leap_days().reversed()
  leaps = days.map(i => {
    Leap { date: date(i), adjustment: if @end_of(i).step > 0 { :inserted } else { :removed } }
  })

  exceptions =
    Map.of_pairs(days.filter_map(i => some((date(i), (try @end_of(i).exception).window()))))
  has_overlap = days.any(a => days.any(b => {
    0 < (b - a) * 86_400 < @shape_on("s", a).after + @shape_on("s", b).before
  }))

  built = LeapTable.new(date(first_day), @offset, leaps, date(@expires), [
    Smear { name: "s", window: @shape.window(), exceptions },
    Smear { name: "other", window: Shape.early.window() },
  ]) catch _ {
    expect has_overlap
    return none
  }

  expect not has_overlap
  built
}

// Returns the label one nanosecond later on a smeared clock.
fn next(label: Label) -> Label {
  Label { day: label.day + (label.nanos + 1) / day, nanos: (label.nanos + 1) % day }
}

fn check_conversion(world: World, leaps: LeapTable, label: Label, from: Scale, to: Scale) {
  start = leaps.instant(label, from) catch _ {
    expect world.tai(label, from) is none
    return
  }

  expect start.is_provisional == world.is_provisional_at(start)
  tai = world.tai(label, from) else panic("{start} never existed")
  found = leaps.convert(start, to) catch e {
    first_tai = if to is :smeared(name) {
      some(world.unsmeared(name, world.first_shown(name)))
    } else {
      world.tai(Label { day: first_day, nanos: 0 }, :utc)
    }

    expect e.reason == :before_table and to is :utc | :smeared(_)
    expect first_tai is some(earliest) and tai < earliest
    return
  }

  expect found.is_provisional == (start.is_provisional or world.is_provisional_at(found))
  found_tai = world.tai(found.label, to) else panic("{found} never existed")
  expect leaps.elapsed(found, start).nanos == tai - found_tai
  if to is :smeared(_) and from != to {
    // It's the last label that the clock has reached.
    expect found_tai <= tai and world.tai(next(found.label), to) is some(later) and tai < later
  } else {
    expect found_tai == tai
  }
}

test "conversions agree with the model" (world: World, probe: Probe) {
  leaps = world.build() else return
  for label in probe.labels(world) {
    for from in scales {
      for to in scales { check_conversion(world, leaps, label, from, to) }
    }
  }
}

test "later leap seconds change no firm answer or refusal" (
  world: World,
  probe: Probe,
  news: DayEnds,
) {
  older = world.build() else return
  newer = world.renewed(news).build() else return
  for label in probe.labels(world) {
    for from in scales {
      for to in scales {
        answer = converted(older, label, from, to)
        if not answer.ends_with("(provisional)") {
          expect converted(newer, label, from, to) == answer
        }
      }
    }
  }
}

test "a table judges a newer one's instants by its own expiry" (
  world: World,
  probe: Probe,
  news: DayEnds,
) {
  older = world.build() else return
  newer = world.renewed(news).build() else return
  firm = older.instant(Label { day: 0, nanos: 0 }, :tai)
  for label in probe.labels(world) {
    for scale in scales {
      instant = newer.instant(label, scale) catch _ { continue }
      if world.tai(label, scale) is none { continue }
      is_provisional = instant.is_provisional or world.is_provisional_at(instant)
      expect older.convert(instant, :tai).is_provisional == is_provisional
      expect older.elapsed(instant, firm).is_provisional == is_provisional
      expect older.elapsed(firm, instant).is_provisional == is_provisional
    }
  }
}

test "written stamps agree with the model, and read back" (world: World, probe: Probe) {
  leaps = world.build() else return
  for label in probe.labels(world) {
    for scale in scales {
      start = leaps.instant(label, scale) catch _ { continue }
      for form in StampForm.all {
        instant = if form == :week { leaps.convert(start, :gps) } else { start }
        text = "{leaps.stamp(start, form)}"
        expect text == world.stamp(instant, form)
        expect leaps.parse(text) == instant
      }
    }
  }
}

test "Unix stamps are read as the model says" (world: World, probe: Probe) {
  leaps = world.build() else return
  for unix in probe.labels(world).map(unix_time) {
    for scale in scales {
      text = "unix {decimal_text(unix, 9)} {scale}"
      if world.labels_at(unix, scale) is [first, last] {
        expect (leaps.parse(text) fails refusal)
          and refusal.reason == :ambiguous
          and refusal.is_provisional == (first.day >= world.expires)
        expect leaps.parse("{text} earlier") == leaps.instant(first, scale)
        expect leaps.parse("{text} later") == leaps.instant(last, scale)
      } else {
        label = Label { day: unix.floor_div(day), nanos: unix.floor_mod(day) }
        for choice in ["", " earlier", " later"] {
          expect read_as(leaps, text + choice) == read_as(leaps, "{label} {scale}")
        }
      }
    }
  }
}

test "stamps in days are read as the model says" (world: World, share: Share) {
  leaps = world.build() else return
  for index in -2..=last_day {
    for scale in scales {
      length = world.length_on(index, scale)
      nanos = Int(share.parts().mul_div(length, whole_day, :half_up) else panic("it fits"))
      label = Label { day: index + nanos / length, nanos: nanos % length }
      expected = read_as(leaps, "{label} {scale}")
      jd = share.mjd(index) + 24_000_005 * whole_day / 10
      expect read_as(leaps, "mjd {decimal_text(share.mjd(index), 20)} {scale}") == expected
      expect read_as(leaps, "jd {decimal_text(jd, 20)} {scale}") == expected
    }
  }
}

fn writing(leaps: LeapTable, instant: Instant, form: StampForm) -> Text {
  "{leaps.stamp(instant, form)}" catch e { "{e}" }
}

test "later leap seconds change no firm stamp, read or written" (
  world: World,
  probe: Probe,
  share: Share,
  news: DayEnds,
) {
  older = world.build() else return
  newer = world.renewed(news).build() else return
  for label in probe.labels(world) {
    for scale in scales {
      unix = "unix {decimal_text(unix_time(label), 9)} {scale}"
      for text in [unix, "{unix} later", "mjd {decimal_text(share.mjd(label.day), 20)} {scale}"] {
        answer = read_as(older, text)
        expect answer.ends_with("(provisional)") or read_as(newer, text) == answer
      }

      instant = older.instant(label, scale) catch _ { continue }
      for form in StampForm.all {
        answer = writing(older, instant, form)
        expect answer.ends_with("(provisional)") or writing(newer, instant, form) == answer
      }
    }
  }
}

fn rfc3339(leaps: LeapTable, instant: Instant, decimals: Decimals) -> Text {
  "{leaps.rfc3339(instant, decimals)}" catch e { "{e}" }
}

test "RFC 3339 text agrees with the model, and reads back" (
  world: World,
  probe: Probe,
  decimals: Decimals,
) {
  leaps = world.build() else return
  for label in probe.labels(world) {
    for scale in scales {
      start = leaps.instant(label, scale) catch _ { continue }
      text = rfc3339(leaps, start, decimals)
      utc = leaps.convert(start, :utc) catch e {
        expect text == "{e}"
        continue
      }

      expect text == world.rfc3339(utc, decimals)
      expect leaps.parse(text).is_provisional == text.ends_with("(provisional)")
      expect leaps.parse(rfc3339(leaps, start, 9)) == utc
    }
  }
}

test "later leap seconds change no firm RFC 3339 text" (
  world: World,
  probe: Probe,
  decimals: Decimals,
  news: DayEnds,
) {
  older = world.build() else return
  newer = world.renewed(news).build() else return
  for label in probe.labels(world) {
    for scale in scales {
      instant = older.instant(label, scale) catch _ { continue }
      answer = rfc3339(older, instant, decimals)
      expect answer.ends_with("(provisional)") or rfc3339(newer, instant, decimals) == answer
    }
  }
}
