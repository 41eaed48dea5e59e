// The package's promises about several calls, proved for every table and every instant.

part of leaptime

// The most nanoseconds that a conversion to this scale can lose.
pub spec fn rounding(scale: Scale) -> Int {
  if scale is :smeared(_) { 1 } else { 0 }
}

// A trip between uniform and civil time can always be made back, and ends at the same nanosecond.
pub proof fn round_trip_is_exact(leaps: LeapTable, start: Instant, via: Scale) {
  require start.scale is not :smeared(_) and via is not :smeared(_)

  claim if leaps.convert(start, via) returns there {
    leaps.convert(there, start.scale).label == start.label
  }

  position_leads_back(leaps, start.scale, start.label)
  if leaps.position(start.label, start.scale) returns position {
    label_leads_back(leaps, via, position)
  }
}

// On each scale, a later label is a later instant. Only a smeared scale has ties.
pub proof fn labels_follow_time(leaps: LeapTable, a: Instant, b: Instant) {
  require a.scale == b.scale and a.label < b.label

  claim if leaps.elapsed(a, b) returns span { span.nanos >= 1 - rounding(a.scale) }

  positions_rise(leaps, a.scale, a.label, b.label)
}

// A converted instant is on the scale that was asked for, and is the same moment. On a smeared
// scale it may be a nanosecond earlier.
pub proof fn conversion_keeps_the_moment(leaps: LeapTable, start: Instant, to: Scale) {
  claim if leaps.convert(start, to) returns there {
    there.scale == to and 0 <= leaps.elapsed(there, start).nanos <= rounding(to)
  }

  if leaps.position(start.label, start.scale) returns position {
    label_leads_back(leaps, to, position)
  }
}

// Two labels of one scale keep their order on any other.
pub proof fn label_order_is_kept(leaps: LeapTable, a: Instant, b: Instant, to: Scale) {
  require a.scale == b.scale and a.label <= b.label

  claim if leaps.convert(a, to) returns new_a and leaps.convert(b, to) returns new_b {
    new_a.label <= new_b.label
  }

  if a.label < b.label { positions_rise(leaps, a.scale, a.label, b.label) }
  conversion_keeps_the_moment(leaps, a, to)
  if leaps.convert(a, to) returns new_a and leaps.position(b.label, b.scale) returns position {
    label_is_latest(leaps, to, position, new_a.label)
  }
}

// If `a` came before `b`, then whatever scales they were on and are put on, it doesn't come after.
pub proof fn time_order_is_kept(
  leaps: LeapTable,
  a: Instant,
  b: Instant,
  to_a: Scale,
  to_b: Scale,
) {
  claim if leaps.elapsed(a, b) returns span
      and span.nanos > 0
      and leaps.convert(a, to_a) returns new_a
      and leaps.convert(b, to_b) returns new_b {
    leaps.elapsed(new_a, new_b).nanos >= 0 and (to_a != to_b or new_a.label <= new_b.label)
  }

  conversion_keeps_the_moment(leaps, a, to_a)
  conversion_keeps_the_moment(leaps, b, to_b)
  if leaps.convert(a, to_a) returns new_a
      and leaps.convert(b, to_b) returns new_b
      and leaps.position(b.label, b.scale) returns position {
    label_is_latest(leaps, to_b, position, new_a.label)
    if new_b.label < new_a.label { positions_rise(leaps, to_b, new_b.label, new_a.label) }
  }
}
