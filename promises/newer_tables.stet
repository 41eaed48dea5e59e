// Promises that a newer table leaves firm answers as they were.

part of leaptime

// The two tables have the same start, and the same leap seconds before the older one's expiry.
// Their smears may differ in any way.
pub spec fn LeapTable.agrees_with(self, older: LeapTable) -> Bool {
  @calendar.agrees_with(older.calendar, older.expires)
}

// This table, made with `smears`, is a later edition of `older`: it agrees with it, begins at the
// same offset, and has each of the old smears. It may have more. Agreeing says nothing of the first
// offset if `older` expires before its start.
pub spec fn LeapTable.renews(self, smears: [Smear], older: LeapTable, old_smears: [Smear]) -> Bool {
  @agrees_with(older)
    and @calendar.eras[0].offset == older.calendar.eras[0].offset
    and @has_smears(smears)
    and older.has_smears(old_smears)
    and every old_smear in old_smears {
      any smear in smears { smear.renews(old_smear, older.expires) }
    }
}

// That's what a caller gets by changing only the expiry, and the leap seconds from the old one on.
pub proof fn later_leaps_renew_a_table(
  older: LeapTable,
  newer: LeapTable,
  start: Date,
  offset: Int,
  old_leaps: [Leap],
  new_leaps: [Leap],
  smears: [Smear],
) {
  require older.is_made_from(start, offset, old_leaps), older.has_smears(smears)
  require newer.is_made_from(start, offset, new_leaps), newer.has_smears(smears)
  require every leap in old_leaps {
    leap.date.day_number() >= older.expires.day_number() or new_leaps.has(leap)
  }

  require every leap in new_leaps {
    leap.date.day_number() >= older.expires.day_number() or old_leaps.has(leap)
  }

  claim newer.agrees_with(older) and newer.renews(smears, older, smears)

  first_day = start.day_number()
  prove civil.net_before(old_leaps, first_day) == 0 and civil.net_before(new_leaps, first_day) == 0
  prove every day: time.DayNumber {
    if day < max(first_day, older.expires.day_number()) {
      newer.calendar.step_on(day) == older.calendar.step_on(day)
    }
  }

  prove every day: civil.Day {
    if first_day <= day <= max(first_day, older.expires.day_number()) {
      newer.calendar.offset_on(day) == older.calendar.offset_on(day)
    }
  } by {
    same_steps_give_same_offset(older.calendar, newer.calendar, day)
  }
}

// The refusal is firm, and isn't just for want of a smear, which a newer table might add.
pub spec fn Refusal.is_final(self) -> Bool { not @is_provisional and @reason != :unknown_smear }

// On any scale, a label that gives a firm instant stays accepted, and a final refusal keeps its
// reason.
pub proof fn firm_instant_stands(
  older: LeapTable,
  old_smears: [Smear],
  newer: LeapTable,
  new_smears: [Smear],
  label: Label,
  scale: Scale,
) {
  require newer.renews(new_smears, older, old_smears)

  claim if older.instant(label, scale) returns answer and not answer.is_provisional {
    newer.instant(label, scale) succeeds
  }

  claim if older.instant(label, scale) fails refusal and refusal.is_final() {
    newer.instant(label, scale) fails again and again.reason == refusal.reason
  }

  position_stands(older, old_smears, newer, new_smears, label, scale)
}

// Between any scales, a firm conversion gives the same label, and a final refusal keeps its reason.
pub proof fn firm_conversion_stands(
  older: LeapTable,
  old_smears: [Smear],
  newer: LeapTable,
  new_smears: [Smear],
  start: Instant,
  to: Scale,
) {
  require newer.renews(new_smears, older, old_smears)

  claim if older.convert(start, to) returns answer and not answer.is_provisional {
    newer.convert(start, to).label == answer.label
  }

  claim if older.convert(start, to) fails refusal and refusal.is_final() {
    newer.convert(start, to) fails again and again.reason == refusal.reason
  }

  position_stands(older, old_smears, newer, new_smears, start.label, start.scale)
  if older.position(start.label, start.scale) returns position {
    label_stands(older, old_smears, newer, new_smears, position, to)
  }
}

// A firm elapsed time stays the same, and a final refusal stays a refusal. Its reason could change,
// since a newer table may refuse both instants.
pub proof fn firm_elapsed_time_stands(
  older: LeapTable,
  old_smears: [Smear],
  newer: LeapTable,
  new_smears: [Smear],
  a: Instant,
  b: Instant,
) {
  require newer.renews(new_smears, older, old_smears)

  claim if older.elapsed(a, b) returns span and not span.is_provisional {
    newer.elapsed(a, b).nanos == span.nanos
  }

  claim if older.elapsed(a, b) fails refusal and refusal.is_final() { newer.elapsed(a, b) fails _ }

  position_stands(older, old_smears, newer, new_smears, a.label, a.scale)
  position_stands(older, old_smears, newer, new_smears, b.label, b.scale)
}

// Whatever a text holds, a firm instant that's read from it keeps its label and scale, and a final
// refusal keeps its reason.
pub proof fn firm_text_stands(
  older: LeapTable,
  old_smears: [Smear],
  newer: LeapTable,
  new_smears: [Smear],
  text: Str,
) {
  require newer.renews(new_smears, older, old_smears)

  claim if older.parse(text) returns answer and not answer.is_provisional {
    newer.parse(text).label == answer.label and newer.parse(text).scale == answer.scale
  }

  claim if older.parse(text) fails refusal and refusal.is_final() {
    newer.parse(text) fails again and again.reason == refusal.reason
  }

  (bare, is_provisional) = cut_mark(text)
  if parse_time(bare) is some((unbounded, scale)) {
    if unbounded.label() is some(label) {
      firm_instant_stands(older, old_smears, newer, new_smears, label, scale)
    }
  } else if Stamp.parse(bare, is_provisional) is some(stamp) {
    read_stamp_stands(older, old_smears, newer, new_smears, stamp)
  }
}

// A firm stamp is written with the same number and words, and a final refusal keeps its reason.
pub proof fn firm_stamp_stands(
  older: LeapTable,
  old_smears: [Smear],
  newer: LeapTable,
  new_smears: [Smear],
  start: Instant,
  form: StampForm,
) {
  require newer.renews(new_smears, older, old_smears)

  claim if older.stamp(start, form) returns stamp and not stamp.is_provisional {
    Stamp { ..newer.stamp(start, form), is_provisional: false } == stamp
  }

  claim if older.stamp(start, form) fails refusal and refusal.is_final() {
    newer.stamp(start, form) fails again and again.reason == refusal.reason
  }

  scale = if form == :week { Scale.gps } else { start.scale }
  firm_conversion_stands(older, old_smears, newer, new_smears, start, scale)
}

// Firm RFC 3339 text has the same time, and a final refusal keeps its reason.
pub proof fn firm_rfc3339_stands(
  older: LeapTable,
  old_smears: [Smear],
  newer: LeapTable,
  new_smears: [Smear],
  start: Instant,
  decimals: Decimals,
) {
  require newer.renews(new_smears, older, old_smears)

  claim if older.rfc3339(start, decimals) returns answer and not answer.is_provisional {
    newer.rfc3339(start, decimals).label == answer.label
  }

  claim if older.rfc3339(start, decimals) fails refusal and refusal.is_final() {
    newer.rfc3339(start, decimals) fails again and again.reason == refusal.reason
  }

  firm_conversion_stands(older, old_smears, newer, new_smears, start, :utc)
  rfc3339_is_rounded_as_defined(older, start, decimals)
  rfc3339_is_rounded_as_defined(newer, start, decimals)
}

// Between uniform and civil scales, a firm conversion gives the same label even if the newer table
// doesn't keep the smears, and so only agrees with the older one.
pub proof fn conversion_stands_whatever_the_smears(
  older: LeapTable,
  newer: LeapTable,
  start: Instant,
  to: Scale,
) {
  require newer.agrees_with(older), start.scale is not :smeared(_), to is not :smeared(_)

  claim if older.convert(start, to) returns answer and not answer.is_provisional {
    newer.convert(start, to).label == answer.label
  }

  if older.convert(start, to) returns answer and not answer.is_provisional {
    position_leads_back(newer, to, answer.label)
  }
}

// Between uniform and civil instants, a firm elapsed time also stays the same whatever the smears.
pub proof fn elapsed_time_stands_whatever_the_smears(
  older: LeapTable,
  newer: LeapTable,
  a: Instant,
  b: Instant,
) {
  require newer.agrees_with(older), a.scale is not :smeared(_), b.scale is not :smeared(_)

  claim if older.elapsed(a, b) returns span and not span.is_provisional {
    newer.elapsed(a, b).nanos == span.nanos
  }
}
