// Where a smeared clock's readings fall in TAI, given only the calendar and the caller's windows.

part of smear

// The day ends with a leap second, and the reading is in its window.
pub spec fn is_smearing(smear: Smear, calendar: Calendar, day: DayNumber, reading: Int) -> Bool {
  calendar.step_on(day) != 0
    and smear.window_for(day).opens(day) <= reading < smear.window_for(day).closes(day)
}

// Outside its windows, the clock runs at the true rate with the offset of the reading's day, or of
// the calendar's first if that's later.
pub proof fn outside_windows(
  ramps: Ramps,
  smear: Smear,
  calendar: Calendar,
  day: civil.Day,
  reading: Count,
  next: Count,
) {
  require follows(ramps, smear, calendar), next == reading + 1
  require every leap_day: DayNumber { not is_smearing(smear, calendar, leap_day, reading) }
  require day >= calendar.first_day(), reading < (day + 1) * 86_400 * 1_000_000_000
  require day == calendar.first_day() or reading >= day * 86_400 * 1_000_000_000

  claim ramps.position(reading) == reading + calendar.offset_on(day) * 1_000_000_000
  claim ramps.position(next) == ramps.position(reading) + 1

  prove every i in 0..ramps.list.size {
    not ramps.list[i].start * nanos_per_second <= reading < ramps.list[i].end() * nanos_per_second
  }
}

// From a window's opening to its close, the clock takes up the leap second evenly.
pub proof fn inside_window(
  ramps: Ramps,
  smear: Smear,
  calendar: Calendar,
  day: DayNumber,
  reading: Count,
) {
  require follows(ramps, smear, calendar), calendar.step_on(day) != 0
  require smear.window_for(day).opens(day) <= reading <= smear.window_for(day).closes(day)

  claim ramps.position(reading)
    == reading
      + calendar.offset_on(day) * 1_000_000_000
      + smear.window_for(day).taken_up(day, calendar.step_on(day), reading)

  civil.steps_begin_eras(calendar)
  if calendar.eras.find_where(era => era.first_day == day + 1) is some(at) {
    // The ramp into the next day's era is the one that fills this window.
    prove bridges(ramps.list[at - 1], smear, calendar.eras[at - 1], calendar.eras[at])
    ramp.is_even(ramps, at - 1, reading)
  }
}

// No window for a leap second past the expiry, old or new, opens before a clock turns provisional.
proof fn later_windows_are_provisional(
  older: Smear,
  newer: Smear,
  expires: Date,
  day: DayNumber,
  reading: Count,
) {
  require newer.renews(older, expires), not older.is_provisional_at(reading, expires)

  claim if day >= expires.day_number() {
    reading < older.window_for(day).opens(day) and reading < newer.window_for(day).opens(day)
  } else {
    newer.window_for(day) == older.window_for(day)
  }
}

// A firm reading begins and ends at the same positions under a newer table.
pub proof fn firm_reading_stands(
  old_ramps: Ramps,
  old_smear: Smear,
  old_calendar: Calendar,
  new_ramps: Ramps,
  new_smear: Smear,
  new_calendar: Calendar,
  expires: Date,
  reading: Count,
  next: Count,
) {
  require follows(old_ramps, old_smear, old_calendar), follows(new_ramps, new_smear, new_calendar)
  require new_calendar.agrees_with(old_calendar, expires), new_smear.renews(old_smear, expires)
  require new_ramps.first_offset == old_ramps.first_offset
  require not old_smear.is_provisional_at(reading, expires), next == reading + 1

  spec stands = new_ramps.position(reading) == old_ramps.position(reading)
    and new_ramps.position(next) == old_ramps.position(next)
  claim stands

  prove every day: DayNumber {
    is_smearing(new_smear, new_calendar, day, reading)
      == is_smearing(old_smear, old_calendar, day, reading)
  } by {
    // The tables differ only from the expiry on, and no such window reaches a firm reading.
    later_windows_are_provisional(old_smear, new_smear, expires, day, reading)
  }

  prove every day: DayNumber {
    if is_smearing(old_smear, old_calendar, day, reading) { stands }
  } by {
    inside_window(old_ramps, old_smear, old_calendar, day, reading)
    inside_window(old_ramps, old_smear, old_calendar, day, next)
    inside_window(new_ramps, new_smear, new_calendar, day, reading)
    inside_window(new_ramps, new_smear, new_calendar, day, next)
  }

  if every day: DayNumber { not is_smearing(old_smear, old_calendar, day, reading) } {
    today = civil.Day(max(reading.floor_div(86_400 * 1_000_000_000), old_calendar.first_day()))
    outside_windows(old_ramps, old_smear, old_calendar, today, reading, next)
    outside_windows(new_ramps, new_smear, new_calendar, today, reading, next)
  }
}
