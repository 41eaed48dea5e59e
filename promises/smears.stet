// Promises about how a smeared clock runs.

part of leaptime

// Outside the caller's windows, converting between a smeared scale and UTC leaves the label alone.
pub proof fn smear_is_civil_outside_windows(
  leaps: LeapTable,
  start: Date,
  offset: Int,
  listed: [Leap],
  smear: Smear,
  smeared: Instant,
  utc: Instant,
) {
  require leaps.is_made_from(start, offset, listed), leaps.has_smear(smear)
  require smeared.scale is :smeared(name) and name == smear.name,
    utc.scale == :utc,
    utc.label == smeared.label
  require leaps.instant(utc.label, :utc) returns _,
    leaps.instant(utc.label, smeared.scale) returns _
  require every leap in listed {
    day = leap.date.day_number()
    not smear.window_for(day).opens(day) <= utc.label.count() < smear.window_for(day).closes(day)
  }

  claim leaps.convert(smeared, :utc).label == utc.label
  claim leaps.convert(utc, smeared.scale).label == utc.label

  reading = utc.label.count()
  ramps = leaps.clocks[smear.name].ramps
  smearing.outside_windows(ramps, smear, leaps.calendar, utc.label.day, reading, reading + 1)
  position = leaps.position(utc.label, :utc)
  position_leads_back(leaps, :utc, utc.label)
  ramp.position_is_first_showing(ramps, reading, position)
  ramp.position_is_first_showing(ramps, reading + 1, position)
}

// Inside the caller's window for a leap second, a smeared scale takes that second up evenly.
pub proof fn smear_is_even_inside_window(
  leaps: LeapTable,
  start: Date,
  offset: Int,
  listed: [Leap],
  smear: Smear,
  leap: Leap,
  smeared: Instant,
) {
  spec day = leap.date.day_number()
  spec window = smear.window_for(day)
  spec reading = smeared.label.count()

  require leaps.is_made_from(start, offset, listed), leaps.has_smear(smear), listed.has(leap)
  require smeared.scale is :smeared(name) and name == smear.name
  require leaps.instant(smeared.label, smeared.scale) returns _
  require window.opens(day) <= reading <= window.closes(day)

  spec count = reading
    + (offset + civil.net_before(listed, day)) * 1_000_000_000
    + window.taken_up(day, leap.adjustment.seconds, reading)
  claim if Count.of(count) is some(exact) and Label.from_count(exact) is some(label) {
    leaps.convert(smeared, :tai).label == label
  }

  smearing.inside_window(leaps.clocks[smear.name].ramps, smear, leaps.calendar, day, reading)
}

// When a smeared scale and UTC show one label, they're at most a second apart.
pub proof fn smear_stays_near_civil_time(
  leaps: LeapTable,
  smear: Smear,
  smeared: Instant,
  utc: Instant,
) {
  require leaps.has_smear(smear), smeared.scale is :smeared(name) and name == smear.name
  require utc.scale == :utc, utc.label == smeared.label

  claim if leaps.elapsed(utc, smeared) returns span { span.nanos.abs() <= 1_000_000_000 }

  if leaps.elapsed(utc, smeared) returns _ {
    smearing.keeps_to_civil_time(leaps.clocks[smear.name].ramps, smear, leaps.calendar, utc.label)
  }
}

// A smeared scale never jumps: instants a nanosecond apart get labels at most two apart.
pub proof fn smear_never_jumps(leaps: LeapTable, a: Instant, b: Instant, name: Text) {
  require a.scale != :smeared(name), b.scale != :smeared(name)

  claim if leaps.elapsed(a, b) returns span
      and span.nanos == 1
      and leaps.convert(a, :smeared(name)) returns new_a
      and leaps.convert(b, :smeared(name)) returns new_b {
    0 <= new_b.label.count() - new_a.label.count() <= 2
  }

  if leaps.clocks.get(name) is some(clock)
      and leaps.position(a.label, a.scale) returns p
      and leaps.position(b.label, b.scale) returns q
      and q == p + 1 {
    ramp.never_jumps(clock.ramps, p, q)
  }
}

// Nor does it stall: labels a nanosecond apart are instants at most two apart.
pub proof fn smear_never_stalls(leaps: LeapTable, a: Instant, b: Instant) {
  require a.scale is :smeared(_), b.scale == a.scale, b.label.count() == a.label.count() + 1

  claim if leaps.elapsed(a, b) returns span { 0 <= span.nanos <= 2 }

  if a.scale is :smeared(name) and leaps.clocks.get(name) is some(clock) {
    ramp.never_stalls(clock.ramps, a.label.count(), b.label.count())
  }
}
