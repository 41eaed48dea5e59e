// Promises about converting instants, and about their order.

part of leaptime

// The most nanoseconds that a conversion to this scale can lose.
pub spec fn most_nanos_lost(scale: Scale) -> Int {
  if scale is :smeared(_) { 1 } else { 0 }
}

// A converted instant is on the scale that was asked for, and is the same moment. On a smeared
// scale it may be a nanosecond earlier.
pub proof fn conversion_keeps_the_moment(leaps: LeapTable, start: Instant, to: Scale) {
  claim if leaps.convert(start, to) returns there {
    there.scale == to and 0 <= leaps.elapsed(there, start).nanos <= most_nanos_lost(to)
  }

  if leaps.position(start.label, start.scale) returns position {
    label_leads_back(leaps, to, position)
  }
}

// A trip between uniform and civil time can always be made back, and ends at the same nanosecond.
pub proof fn round_trip_is_exact(leaps: LeapTable, start: Instant, via: Scale) {
  require start.scale is not :smeared(_) and via is not :smeared(_)

  claim if leaps.convert(start, via) returns there {
    leaps.convert(there, start.scale).label == start.label
  }

  position_leads_back(leaps, start.scale, start.label)
}

// An instant's TAI label is its UTC label plus the table's offset on that day.
pub proof fn tai_is_utc_plus_offset(
  leaps: LeapTable,
  start: Date,
  offset: Int,
  listed: [Leap],
  utc: Instant,
) {
  require leaps.is_made_from(start, offset, listed), utc.scale == :utc
  require leaps.instant(utc.label, :utc) returns _

  spec count =
    utc.label.count() + (offset + civil.net_before(listed, utc.label.day)) * 1_000_000_000
  claim if Count.of(count) is some(exact) and Label.from_count(exact) is some(label) {
    leaps.convert(utc, :tai).label == label
  }
}

// GPS time is 19 seconds behind TAI, and Terrestrial Time is 32.184 seconds ahead of it.
pub proof fn uniform_scales_keep_their_distance(leaps: LeapTable, tai: Instant) {
  require tai.scale == :tai

  claim if leaps.convert(tai, :gps) returns gps {
    gps.label.count() == tai.label.count() - 19_000_000_000
  }

  claim if leaps.convert(tai, :tt) returns tt {
    tt.label.count() == tai.label.count() + 32_184_000_000
  }
}

// Two labels of one scale keep their order on any other.
pub proof fn label_order_is_kept(leaps: LeapTable, a: Instant, b: Instant, to: Scale) {
  require a.scale == b.scale and a.label <= b.label

  claim if leaps.convert(a, to) returns new_a and leaps.convert(b, to) returns new_b {
    new_a.label <= new_b.label
  }

  if a.label < b.label { positions_rise(leaps, a.scale, a.label, b.label) }
  conversion_keeps_the_moment(leaps, a, to)
  if leaps.convert(a, to) returns new_a and leaps.position(b.label, b.scale) returns position {
    label_is_latest(leaps, to, position, new_a.label)
  }
}

// If `a` came before `b`, then whatever scales they were on and are put on, it doesn't come after.
pub proof fn time_order_is_kept(
  leaps: LeapTable,
  a: Instant,
  b: Instant,
  to_a: Scale,
  to_b: Scale,
) {
  claim if leaps.elapsed(a, b) returns span
      and span.nanos > 0
      and leaps.convert(a, to_a) returns new_a
      and leaps.convert(b, to_b) returns new_b {
    leaps.elapsed(new_a, new_b).nanos >= 0 and (to_a != to_b or new_a.label <= new_b.label)
  }

  conversion_keeps_the_moment(leaps, a, to_a)
  conversion_keeps_the_moment(leaps, b, to_b)
  if leaps.convert(a, to_a) returns new_a
      and leaps.convert(b, to_b) returns new_b
      and leaps.position(b.label, b.scale) returns position {
    label_is_latest(leaps, to_b, position, new_a.label)
    if new_b.label < new_a.label { positions_rise(leaps, to_b, new_b.label, new_a.label) }
  }
}
