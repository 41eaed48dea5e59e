// The package's promises about several calls, proved for every table and every instant.

part of leaptime

// The most nanoseconds that a conversion to this scale can lose.
pub spec fn rounding(scale: Scale) -> Int {
  if scale is :smeared(_) { 1 } else { 0 }
}

// A trip between uniform and civil time can always be made back, and ends at the same nanosecond.
pub proof fn round_trip_is_exact(leaps: LeapTable, start: Instant, via: Scale) {
  require start.scale is not :smeared(_) and via is not :smeared(_)

  claim if leaps.convert(start, via) returns there {
    leaps.convert(there, start.scale).label == start.label
  }

  position_leads_back(leaps, start.scale, start.label)
}

// On each scale, a later label is a later instant. Only a smeared scale has ties.
pub proof fn labels_follow_time(leaps: LeapTable, a: Instant, b: Instant) {
  require a.scale == b.scale and a.label < b.label

  claim if leaps.elapsed(a, b) returns span { span.nanos >= 1 - rounding(a.scale) }

  positions_rise(leaps, a.scale, a.label, b.label)
}

// A converted instant is on the scale that was asked for, and is the same moment. On a smeared
// scale it may be a nanosecond earlier.
pub proof fn conversion_keeps_the_moment(leaps: LeapTable, start: Instant, to: Scale) {
  claim if leaps.convert(start, to) returns there {
    there.scale == to and 0 <= leaps.elapsed(there, start).nanos <= rounding(to)
  }

  if leaps.position(start.label, start.scale) returns position {
    label_leads_back(leaps, to, position)
  }
}

// Two labels of one scale keep their order on any other.
pub proof fn label_order_is_kept(leaps: LeapTable, a: Instant, b: Instant, to: Scale) {
  require a.scale == b.scale and a.label <= b.label

  claim if leaps.convert(a, to) returns new_a and leaps.convert(b, to) returns new_b {
    new_a.label <= new_b.label
  }

  if a.label < b.label { positions_rise(leaps, a.scale, a.label, b.label) }
  conversion_keeps_the_moment(leaps, a, to)
  if leaps.convert(a, to) returns new_a and leaps.position(b.label, b.scale) returns position {
    label_is_latest(leaps, to, position, new_a.label)
  }
}

// If `a` came before `b`, then whatever scales they were on and are put on, it doesn't come after.
pub proof fn time_order_is_kept(
  leaps: LeapTable,
  a: Instant,
  b: Instant,
  to_a: Scale,
  to_b: Scale,
) {
  claim if leaps.elapsed(a, b) returns span
      and span.nanos > 0
      and leaps.convert(a, to_a) returns new_a
      and leaps.convert(b, to_b) returns new_b {
    leaps.elapsed(new_a, new_b).nanos >= 0 and (to_a != to_b or new_a.label <= new_b.label)
  }

  conversion_keeps_the_moment(leaps, a, to_a)
  conversion_keeps_the_moment(leaps, b, to_b)
  if leaps.convert(a, to_a) returns new_a
      and leaps.convert(b, to_b) returns new_b
      and leaps.position(b.label, b.scale) returns position {
    label_is_latest(leaps, to_b, position, new_a.label)
    if new_b.label < new_a.label { positions_rise(leaps, to_b, new_b.label, new_a.label) }
  }
}

// The table was made from this start, this offset and these leap seconds.
pub spec fn LeapTable.is_made_from(self, start: Date, tai_minus_utc: Int, leaps: [Leap]) -> Bool {
  @calendar.first_day() == start.day_number()
    and @calendar.has_just(leaps)
    and every day: civil.Day {
      if day >= @calendar.first_day() {
        @calendar.offset_on(day) == tai_minus_utc + civil.net_before(leaps, day)
      }
    }
}

// A UTC label is accepted exactly if it's from the table's start on, and falls within its day,
// which has 86,400 seconds plus that day's leap second.
pub proof fn only_real_labels_are_accepted(
  leaps: LeapTable,
  start: Date,
  offset: Int,
  listed: [Leap],
  label: Label,
) {
  require leaps.is_made_from(start, offset, listed)

  spec leap = civil.net_before(listed, label.day + 1) - civil.net_before(listed, label.day)
  claim (leaps.instant(label, :utc) returns _)
    == (label.day >= start.day_number() and label.nanos < (86_400 + leap) * 1_000_000_000)
}

// The published list gives a new offset for the first of a month. No table, however it was made,
// lets that day end with a leap second, and so starts the offset a day late.
pub proof fn months_begin_with_a_plain_day(leaps: LeapTable, label: Label) {
  require label.date().day == 1, label.day >= leaps.calendar.first_day()

  claim (leaps.instant(label, :utc) returns _) == (label.nanos < 86_400 * 1_000_000_000)

  prove leaps.calendar.step_on(label.day) == 0
}

// A uniform scale has every label but a second 60, whatever the table.
pub proof fn uniform_labels_are_accepted(leaps: LeapTable, label: Label, scale: Scale) {
  require scale is :tai | :gps | :tt

  claim (leaps.instant(label, scale) returns _) == (label.nanos < 86_400 * 1_000_000_000)
}

// The time between two UTC instants is the difference of their labels, plus each leap second
// between.
pub proof fn each_leap_counts_once(
  leaps: LeapTable,
  start: Date,
  offset: Int,
  listed: [Leap],
  a: Instant,
  b: Instant,
) {
  require leaps.is_made_from(start, offset, listed), a.scale == :utc, b.scale == :utc
  require leaps.instant(a.label, :utc) returns _, leaps.instant(b.label, :utc) returns _

  spec between = civil.net_before(listed, b.label.day) - civil.net_before(listed, a.label.day)
  spec seconds = (b.label.day - a.label.day) * 86_400 + between
  claim leaps.elapsed(a, b).nanos == seconds * 1_000_000_000 + b.label.nanos - a.label.nanos
}

// On any scales, the time between two instants is the difference of their TAI labels. It's refused
// only if one of the instants is.
pub proof fn elapsed_time_is_tai_time(leaps: LeapTable, a: Instant, b: Instant) {
  claim (leaps.elapsed(a, b) returns _)
    == ((leaps.instant(a.label, a.scale) returns _) and (leaps.instant(b.label, b.scale) returns _))

  claim if leaps.convert(a, :tai) returns start and leaps.convert(b, :tai) returns end {
    leaps.elapsed(a, b).nanos == end.label.count() - start.label.count()
  }
}

// An instant's TAI label is its UTC label plus the table's offset on that day.
pub proof fn tai_is_utc_plus_offset(
  leaps: LeapTable,
  start: Date,
  offset: Int,
  listed: [Leap],
  utc: Instant,
) {
  require leaps.is_made_from(start, offset, listed), utc.scale == :utc
  require leaps.instant(utc.label, :utc) returns _

  spec count =
    utc.label.count() + (offset + civil.net_before(listed, utc.label.day)) * 1_000_000_000
  claim if Count.of(count) is some(exact) and Label.from_count(exact) is some(label) {
    leaps.convert(utc, :tai).label == label
  }
}

// The two tables have the same start, and the same leap seconds before the older one's expiry.
// Their smears may differ in any way.
pub spec fn LeapTable.agrees_with(self, older: LeapTable) -> Bool {
  @calendar.agrees_with(older.calendar, older.expires)
}

// Between uniform and civil scales, an unmarked conversion gives the same label even if the newer
// table doesn't keep the smears, and so only agrees with the older one.
pub proof fn conversion_stands_whatever_the_smears(
  older: LeapTable,
  newer: LeapTable,
  start: Instant,
  to: Scale,
) {
  require newer.agrees_with(older), start.scale is not :smeared(_), to is not :smeared(_)

  claim if older.convert(start, to) returns answer and not answer.is_provisional {
    newer.convert(start, to).label == answer.label
  }

  if older.convert(start, to) returns answer and not answer.is_provisional {
    position_leads_back(newer, to, answer.label)
  }
}

// The same goes for an unmarked elapsed time.
pub proof fn elapsed_time_stands_whatever_the_smears(
  older: LeapTable,
  newer: LeapTable,
  a: Instant,
  b: Instant,
) {
  require newer.agrees_with(older), a.scale is not :smeared(_), b.scale is not :smeared(_)

  claim if older.elapsed(a, b) returns span and not span.is_provisional {
    newer.elapsed(a, b).nanos == span.nanos
  }
}

// The table was given this smear.
pub spec fn LeapTable.has_smear(self, smear: Smear) -> Bool {
  @clocks.get(smear.name) is some(clock) and clock.is_made_from(smear, @calendar, @expires)
}

// Each smear's name leads to a clock with that smear's windows, and no other name is known.
pub spec fn LeapTable.has_smears(self, smears: [Smear]) -> Bool {
  (every smear in smears { @has_smear(smear) }) and every name, _ in @clocks {
    any smear in smears { smear.name == name }
  }
}

// A smeared label is accepted exactly if it isn't a second 60, and the clock's usual window
// would have closed for a leap second just before the table's start.
pub proof fn only_real_smeared_labels_are_accepted(
  leaps: LeapTable,
  smear: Smear,
  scale: Scale,
  label: Label,
) {
  require leaps.has_smear(smear), scale is :smeared(name) and name == smear.name

  claim (leaps.instant(label, scale) returns _)
    == (label.nanos < 86_400 * 1_000_000_000
      and label.count() >= smear.window.closes(leaps.calendar.first_day() - 1))
}

// The claims on `instant`, `convert` and `elapsed` say that an answer is marked exactly if one of
// its instants was marked already or is past the expiry. This says what's past the expiry.
pub proof fn marks_follow_the_expiry(
  leaps: LeapTable,
  smears: [Smear],
  label: Label,
  scale: Scale,
) {
  require leaps.has_smears(smears)

  claim leaps.is_past_expiry(label, scale) == match scale {
    :tai | :gps | :tt => false
    :utc => label.day >= leaps.expires.day_number()
    :smeared(name) => any smear in smears {
      smear.name == name and smear.is_unsure_of(label.count(), leaps.expires)
    }
  }
}

// GPS time is 19 seconds behind TAI, and Terrestrial Time is 32.184 seconds ahead of it.
pub proof fn uniform_scales_keep_their_distance(leaps: LeapTable, tai: Instant) {
  require tai.scale == :tai

  claim if leaps.convert(tai, :gps) returns gps {
    gps.label.count() == tai.label.count() - 19_000_000_000
  }

  claim if leaps.convert(tai, :tt) returns tt {
    tt.label.count() == tai.label.count() + 32_184_000_000
  }
}

// Outside the caller's windows, converting between a smeared scale and UTC leaves the label alone.
pub proof fn smear_is_civil_outside_windows(
  leaps: LeapTable,
  start: Date,
  offset: Int,
  listed: [Leap],
  smear: Smear,
  smeared: Instant,
  utc: Instant,
) {
  require leaps.is_made_from(start, offset, listed), leaps.has_smear(smear)
  require smeared.scale is :smeared(name) and name == smear.name,
    utc.scale == :utc,
    utc.label == smeared.label
  require leaps.instant(utc.label, :utc) returns _,
    leaps.instant(utc.label, smeared.scale) returns _
  require every leap in listed {
    day = leap.date.day_number()
    not smear.window_for(day).opens(day) <= utc.label.count() < smear.window_for(day).closes(day)
  }

  claim leaps.convert(smeared, :utc).label == utc.label
  claim leaps.convert(utc, smeared.scale).label == utc.label

  reading = utc.label.count()
  ramps = leaps.clocks[smear.name].ramps
  smearing.outside_windows(ramps, smear, leaps.calendar, utc.label.day, reading, reading + 1)
  position = leaps.position(utc.label, :utc)
  position_leads_back(leaps, :utc, utc.label)
  ramp.position_is_first_showing(ramps, reading, position)
  ramp.position_is_first_showing(ramps, reading + 1, position)
}

// Inside the caller's window for a leap second, a smeared scale takes that second up evenly.
pub proof fn smear_is_even_inside_window(
  leaps: LeapTable,
  start: Date,
  offset: Int,
  listed: [Leap],
  smear: Smear,
  leap: Leap,
  smeared: Instant,
) {
  spec day = leap.date.day_number()
  spec window = smear.window_for(day)
  spec reading = smeared.label.count()

  require leaps.is_made_from(start, offset, listed), leaps.has_smear(smear), listed.has(leap)
  require smeared.scale is :smeared(name) and name == smear.name
  require leaps.instant(smeared.label, smeared.scale) returns _
  require window.opens(day) <= reading <= window.closes(day)

  spec count = reading
    + (offset + civil.net_before(listed, day)) * 1_000_000_000
    + window.taken_up(day, leap.adjustment.seconds, reading)
  claim if Count.of(count) is some(exact) and Label.from_count(exact) is some(label) {
    leaps.convert(smeared, :tai).label == label
  }

  smearing.inside_window(leaps.clocks[smear.name].ramps, smear, leaps.calendar, day, reading)
}

// When a smeared scale and UTC show one label, they're at most a second apart.
pub proof fn smear_stays_near_civil_time(
  leaps: LeapTable,
  smear: Smear,
  smeared: Instant,
  utc: Instant,
) {
  require leaps.has_smear(smear), smeared.scale is :smeared(name) and name == smear.name
  require utc.scale == :utc, utc.label == smeared.label

  claim if leaps.elapsed(utc, smeared) returns span { span.nanos.abs() <= 1_000_000_000 }

  if leaps.elapsed(utc, smeared) returns _ {
    smearing.keeps_to_civil_time(leaps.clocks[smear.name].ramps, smear, leaps.calendar, utc.label)
  }
}

// A smeared scale never jumps: instants a nanosecond apart get labels at most two apart.
pub proof fn smear_never_jumps(leaps: LeapTable, a: Instant, b: Instant, name: Text) {
  require a.scale != :smeared(name), b.scale != :smeared(name)

  claim if leaps.elapsed(a, b) returns span
      and span.nanos == 1
      and leaps.convert(a, :smeared(name)) returns new_a
      and leaps.convert(b, :smeared(name)) returns new_b {
    0 <= new_b.label.count() - new_a.label.count() <= 2
  }

  if leaps.clocks.get(name) is some(clock)
      and leaps.position(a.label, a.scale) returns p
      and leaps.position(b.label, b.scale) returns q
      and q == p + 1 {
    ramp.never_jumps(clock.ramps, p, q)
  }
}

// Nor does it stall: labels a nanosecond apart are instants at most two apart.
pub proof fn smear_never_stalls(leaps: LeapTable, a: Instant, b: Instant) {
  require a.scale is :smeared(_), b.scale == a.scale, b.label.count() == a.label.count() + 1

  claim if leaps.elapsed(a, b) returns span { 0 <= span.nanos <= 2 }

  if a.scale is :smeared(name) and leaps.clocks.get(name) is some(clock) {
    ramp.never_stalls(clock.ramps, a.label.count(), b.label.count())
  }
}

// This table, made with `smears`, is a later edition of `older`: it agrees with it, begins at the
// same offset, and has each of the old smears. It may have more. Agreeing says nothing of the first
// offset if `older` expires before its start.
pub spec fn LeapTable.renews(self, smears: [Smear], older: LeapTable, old_smears: [Smear]) -> Bool {
  @agrees_with(older)
    and @calendar.eras[0].offset == older.calendar.eras[0].offset
    and @has_smears(smears)
    and older.has_smears(old_smears)
    and every old_smear in old_smears {
      any smear in smears { smear.renews(old_smear, older.expires) }
    }
}

// That's what a caller gets by changing only the expiry, and the leap seconds from the old one on.
pub proof fn later_leaps_renew_a_table(
  older: LeapTable,
  newer: LeapTable,
  start: Date,
  offset: Int,
  old_leaps: [Leap],
  new_leaps: [Leap],
  smears: [Smear],
) {
  require older.is_made_from(start, offset, old_leaps), older.has_smears(smears)
  require newer.is_made_from(start, offset, new_leaps), newer.has_smears(smears)
  require every leap in old_leaps {
    leap.date.day_number() >= older.expires.day_number() or new_leaps.has(leap)
  }

  require every leap in new_leaps {
    leap.date.day_number() >= older.expires.day_number() or old_leaps.has(leap)
  }

  claim newer.agrees_with(older) and newer.renews(smears, older, smears)

  first_day = start.day_number()
  prove civil.net_before(old_leaps, first_day) == 0 and civil.net_before(new_leaps, first_day) == 0
  prove every day: time.DayNumber {
    if day < max(first_day, older.expires.day_number()) {
      newer.calendar.step_on(day) == older.calendar.step_on(day)
    }
  }

  prove every day: civil.Day {
    if first_day <= day <= max(first_day, older.expires.day_number()) {
      newer.calendar.offset_on(day) == older.calendar.offset_on(day)
    }
  } by {
    same_steps_give_same_offset(older.calendar, newer.calendar, day)
  }
}

// The refusal isn't marked, and isn't just for want of a smear, which a newer table might add.
pub spec fn Refusal.is_final(self) -> Bool { not @is_provisional and @reason != :unknown_smear }

// On any scale, a label that's accepted unmarked stays accepted, and one that's refused stays
// refused.
pub proof fn unmarked_instant_stands(
  older: LeapTable,
  old_smears: [Smear],
  newer: LeapTable,
  new_smears: [Smear],
  label: Label,
  scale: Scale,
) {
  require newer.renews(new_smears, older, old_smears)

  claim if older.instant(label, scale) returns answer and not answer.is_provisional {
    newer.instant(label, scale) succeeds
  }

  claim if older.instant(label, scale) fails refusal and refusal.is_final() {
    newer.instant(label, scale) fails again and again.reason == refusal.reason
  }

  position_stands(older, old_smears, newer, new_smears, label, scale)
}

// Between any scales, an unmarked conversion gives the same label, or is refused for the same
// reason.
pub proof fn unmarked_conversion_stands(
  older: LeapTable,
  old_smears: [Smear],
  newer: LeapTable,
  new_smears: [Smear],
  start: Instant,
  to: Scale,
) {
  require newer.renews(new_smears, older, old_smears)

  claim if older.convert(start, to) returns answer and not answer.is_provisional {
    newer.convert(start, to).label == answer.label
  }

  claim if older.convert(start, to) fails refusal and refusal.is_final() {
    newer.convert(start, to) fails again and again.reason == refusal.reason
  }

  position_stands(older, old_smears, newer, new_smears, start.label, start.scale)
  if older.position(start.label, start.scale) returns position {
    label_stands(older, old_smears, newer, new_smears, position, to)
  }
}

// An unmarked elapsed time stays the same, or stays refused. The reason could change, since a newer
// table may refuse both instants.
pub proof fn unmarked_elapsed_time_stands(
  older: LeapTable,
  old_smears: [Smear],
  newer: LeapTable,
  new_smears: [Smear],
  a: Instant,
  b: Instant,
) {
  require newer.renews(new_smears, older, old_smears)

  claim if older.elapsed(a, b) returns span and not span.is_provisional {
    newer.elapsed(a, b).nanos == span.nanos
  }

  claim if older.elapsed(a, b) fails refusal and refusal.is_final() { newer.elapsed(a, b) fails _ }

  position_stands(older, old_smears, newer, new_smears, a.label, a.scale)
  position_stands(older, old_smears, newer, new_smears, b.label, b.scale)
}
