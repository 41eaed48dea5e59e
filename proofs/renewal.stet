// What a newer table does with the labels and positions that were firm under an older one.

part of leaptime

// Each clock of the older table has its like in the newer one, which begins at the same reading,
// and gives its firm readings the same positions.
proof fn clock_stands(
  older: LeapTable,
  old_smears: [Smear],
  newer: LeapTable,
  new_smears: [Smear],
  name: Text,
  reading: Count,
  next: Count,
) {
  require newer.renews(new_smears, older, old_smears), older.clocks.has(name), next == reading + 1

  claim newer.clocks.has(name)

  spec was = older.clocks[name]
  spec now = newer.clocks[name]
  claim now.first_reading == was.first_reading
  claim if reading < was.first_provisional {
    now.ramps.position(reading) == was.ramps.position(reading)
      and now.ramps.position(next) == was.ramps.position(next)
  }

  if old_smears.first_where(smear => smear.name == name) is some(old_smear) {
    prove every new_smear in new_smears {
      if new_smear.renews(old_smear, older.expires) {
        newer.clocks.has(name)
          and now.first_reading == was.first_reading
          and (reading >= was.first_provisional
            or (now.ramps.position(reading) == was.ramps.position(reading)
              and now.ramps.position(next) == was.ramps.position(next)))
      }
    } by {
      prove older.has_smear(old_smear) and newer.has_smear(new_smear)
      eve = older.calendar.first_day() - 1
      prove was.first_reading == old_smear.window.closes(eve)
      prove now.first_reading == new_smear.window.closes(eve)
      if reading < was.first_provisional {
        smearing.firm_reading_stands(
          was.ramps, old_smear, older.calendar, now.ramps, new_smear, newer.calendar, older.expires,
          reading, next,
        )
      }
    }
  }
}

// A firm label keeps its position, and a final refusal of one keeps its reason.
proof fn position_stands(
  older: LeapTable,
  old_smears: [Smear],
  newer: LeapTable,
  new_smears: [Smear],
  label: Label,
  scale: Scale,
) {
  require newer.renews(new_smears, older, old_smears)

  claim if older.position(label, scale) returns position
      and not older.is_provisional_at(label, scale) {
    newer.position(label, scale) == position
  }

  claim if older.position(label, scale) fails refusal and refusal.is_final() {
    newer.position(label, scale) fails again and again.reason == refusal.reason
  }

  if scale is :smeared(name) and older.clocks.has(name) {
    clock_stands(older, old_smears, newer, new_smears, name, label.count(), label.count() + 1)
  }
}

// A position keeps its firm label, or its reason for having none.
proof fn label_stands(
  older: LeapTable,
  old_smears: [Smear],
  newer: LeapTable,
  new_smears: [Smear],
  position: Count,
  scale: Scale,
) {
  require newer.renews(new_smears, older, old_smears)

  // This is half of Count's range. It holds every label's position, and leaves room for a smeared
  // clock's reading there to be a Count too, whatever its offset.
  require position.abs() <= 1 << 69

  claim if older.label_at(position, scale) returns label
      and not older.is_provisional_at(label, scale) {
    newer.label_at(position, scale) == label
  }

  claim if older.label_at(position, scale) fails refusal and refusal.is_final() {
    newer.label_at(position, scale) fails again and again.reason == refusal.reason
  }

  if scale is :smeared(name) {
    if older.clocks.has(name) {
      was = older.clocks[name].ramps
      reading = Count(was.reading(position))
      clock_stands(older, old_smears, newer, new_smears, name, reading, reading + 1)
      now = newer.clocks[name].ramps

      // On both clocks, the position is from this reading's on, and before the next one's.
      ramp.position_is_first_showing(was, reading, position)
      ramp.position_is_first_showing(was, reading + 1, position)
      ramp.position_is_first_showing(now, reading, position)
      ramp.position_is_first_showing(now, reading + 1, position)
    }
  } else if older.label_at(position, scale) returns label {
    position_leads_back(newer, scale, label)
  }
}

// Calendars that begin alike, and have the same leap seconds before a day, have one offset on it.
proof fn same_steps_give_same_offset(older: Calendar, newer: Calendar, day: civil.Day) {
  require newer.first_day() == older.first_day(), day >= older.first_day()
  require newer.offset_on(older.first_day()) == older.offset_on(older.first_day())
  require every earlier: time.DayNumber {
    if earlier < day { newer.step_on(earlier) == older.step_on(earlier) }
  }

  decreases day - older.first_day()

  claim newer.offset_on(day) == older.offset_on(day)

  if day > older.first_day() { same_steps_give_same_offset(older, newer, day - 1) }
}

// A firm instant that's read from a stamp keeps its label, and a final refusal keeps its reason.
proof fn read_stamp_stands(
  older: LeapTable,
  old_smears: [Smear],
  newer: LeapTable,
  new_smears: [Smear],
  stamp: Stamp,
) {
  require newer.renews(new_smears, older, old_smears)

  claim if older.read_stamp(stamp) returns answer and not answer.is_provisional {
    newer.read_stamp(stamp).label == answer.label
  }

  claim if older.read_stamp(stamp) fails refusal and refusal.is_final() {
    newer.read_stamp(stamp) fails again and again.reason == refusal.reason
  }

  if older.label_of_stamp(stamp) returns label {
    firm_instant_stands(older, old_smears, newer, new_smears, label, stamp.scale)
  }
}
