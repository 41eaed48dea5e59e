// How labels and positions correspond on one scale. The promises follow from these lemmas.

part of leaptime

// On each scale, a later label has a later position. Only a smeared scale has ties.
proof fn positions_rise(leaps: LeapTable, scale: Scale, a: Label, b: Label) {
  require a < b

  claim if leaps.position(a, scale) returns p and leaps.position(b, scale) returns q {
    p + 1 - most_nanos_lost(scale) <= q
  }

  // A UTC label falls before the next midnight, and a later day begins no sooner than that.
  if scale == :utc and leaps.calendar.first_day() <= a.day < b.day {
    prove leaps.calendar.midnight(a.day) + leaps.calendar.seconds_in(a.day)
      == leaps.calendar.midnight(a.day + 1)
    civil.days_are_about_equal(leaps.calendar, a.day + 1, b.day)
  }
}

// A position's label exists, and leads back to that position.
proof fn label_leads_back(leaps: LeapTable, scale: Scale, position: Count) {
  claim if leaps.label_at(position, scale) returns label {
    position - most_nanos_lost(scale) <= leaps.position(label, scale) <= position
  }

  if scale is :smeared(name) and leaps.clocks.get(name) is some(clock) {
    if Count.of(clock.ramps.reading(position)) is some(reading)
        and Count.of(reading + 1) is some(next) {
      ramp.position_is_first_showing(clock.ramps, reading, position)
      ramp.position_is_first_showing(clock.ramps, next, position)
      ramp.never_stalls(clock.ramps, reading, next)
    }
  }
}

// A position's label is the last one to have been reached by then.
proof fn label_is_latest(leaps: LeapTable, scale: Scale, position: Count, other: Label) {
  claim if leaps.label_at(position, scale) returns label
      and leaps.position(other, scale) returns p {
    (p <= position) == (other <= label)
  }

  if scale is :smeared(name) and leaps.clocks.get(name) is some(clock) {
    ramp.position_is_first_showing(clock.ramps, other.count(), position)
  } else if leaps.label_at(position, scale) returns label {
    if other < label { positions_rise(leaps, scale, other, label) }
    if label < other { positions_rise(leaps, scale, label, other) }
  }
}

// Without a smear, a label's position leads back to that label.
proof fn position_leads_back(leaps: LeapTable, scale: Scale, label: Label) {
  require most_nanos_lost(scale) == 0

  claim if leaps.position(label, scale) returns position {
    leaps.label_at(position, scale) == label
  }

  if leaps.position(label, scale) returns position {
    prove leaps.label_at(position, scale) returns _
    if leaps.label_at(position, scale) returns found {
      label_leads_back(leaps, scale, position)
      if found < label { positions_rise(leaps, scale, found, label) }
      if label < found { positions_rise(leaps, scale, label, found) }
    }
  }
}
