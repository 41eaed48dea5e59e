// Promises about the time between two instants.

part of leaptime

// The time between two UTC instants is the difference of their labels, plus each leap second
// between.
pub proof fn each_leap_counts_once(
  leaps: LeapTable,
  start: Date,
  offset: Int,
  listed: [Leap],
  a: Instant,
  b: Instant,
) {
  require leaps.is_made_from(start, offset, listed), a.scale == :utc, b.scale == :utc
  require leaps.instant(a.label, :utc) returns _, leaps.instant(b.label, :utc) returns _

  spec between = civil.net_before(listed, b.label.day) - civil.net_before(listed, a.label.day)
  spec seconds = (b.label.day - a.label.day) * 86_400 + between
  claim leaps.elapsed(a, b).nanos == seconds * 1_000_000_000 + b.label.nanos - a.label.nanos
}

// On any scales, the time between two instants is the difference of their TAI labels. It's refused
// only if one of the instants is.
pub proof fn elapsed_time_is_tai_time(leaps: LeapTable, a: Instant, b: Instant) {
  claim (leaps.elapsed(a, b) returns _)
    == ((leaps.instant(a.label, a.scale) returns _) and (leaps.instant(b.label, b.scale) returns _))

  claim if leaps.convert(a, :tai) returns start and leaps.convert(b, :tai) returns end {
    leaps.elapsed(a, b).nanos == end.label.count() - start.label.count()
  }
}

// On each scale, a later label is a later instant. Only a smeared scale has ties.
pub proof fn labels_follow_time(leaps: LeapTable, a: Instant, b: Instant) {
  require a.scale == b.scale and a.label < b.label

  claim if leaps.elapsed(a, b) returns span { span.nanos >= 1 - most_nanos_lost(a.scale) }

  positions_rise(leaps, a.scale, a.label, b.label)
}
