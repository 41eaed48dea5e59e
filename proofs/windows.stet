// Where a smeared clock's readings fall in TAI, given only the calendar and the caller's windows.

part of smear

// Returns the leap second's day, if a reading is in its window.
pub spec fn is_smearing(smear: Smear, calendar: Calendar, day: DayNumber, reading: Int) -> Bool {
  calendar.step_on(day) != 0
    and smear.window_for(day).opens(day) <= reading < smear.window_for(day).closes(day)
}

// Outside its windows, the clock runs at the true rate with the offset of the reading's day, or of
// the calendar's first if that's later.
pub proof fn outside_windows(
  ramps: Ramps,
  smear: Smear,
  calendar: Calendar,
  day: DayNumber,
  reading: Count,
  next: Count,
) {
  require follows(ramps, smear, calendar), next == reading + 1
  require every leap_day: DayNumber { not is_smearing(smear, calendar, leap_day, reading) }
  require day >= calendar.first_day(), reading < (day + 1) * 86_400 * 1_000_000_000
  require day == calendar.first_day() or reading >= day * 86_400 * 1_000_000_000

  claim ramps.position(reading) == reading + calendar.offset_on(day) * 1_000_000_000
  claim ramps.position(next) == ramps.position(reading) + 1

  civil.steps_begin_eras(calendar)
  prove every i in 0..ramps.list.size {
    not ramps.list[i].start * nanos_per_second <= reading < ramps.list[i].end() * nanos_per_second
  } by {
    prove not is_smearing(smear, calendar, calendar.eras[i + 1].first_day - 1, reading)
  }
}

// From a window's opening to its close, the clock takes up the leap second evenly.
pub proof fn inside_window(
  ramps: Ramps,
  smear: Smear,
  calendar: Calendar,
  day: DayNumber,
  reading: Count,
) {
  require follows(ramps, smear, calendar), calendar.step_on(day) != 0
  require smear.window_for(day).opens(day) <= reading <= smear.window_for(day).closes(day)

  claim ramps.position(reading)
    == reading
      + calendar.offset_on(day) * 1_000_000_000
      + smear.window_for(day).taken_up(day, calendar.step_on(day), reading)

  civil.steps_begin_eras(calendar)
  prove any i in 1..calendar.eras.size { calendar.eras[i].first_day == day + 1 }
  if calendar.eras.find_where(era => era.first_day == day + 1) is some(at) {
    prove at >= 1
    prove bridges(ramps.list[at - 1], smear, calendar.eras[at - 1], calendar.eras[at])
    ramp.is_even(ramps, at - 1, reading)
  }
}
