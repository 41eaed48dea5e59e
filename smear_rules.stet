// What a caller's Smear means, in terms that the code doesn't use. The claims hold it to these.

part of smear

// The window that the caller gave for a leap second at the end of a day.
pub spec fn Smear.window_for(self, day: DayNumber) -> Window {
  date = Date.from_day_number(day)
  if @exceptions.has(date) { @exceptions[date] } else { @window }
}

// What the clock shows as this window opens and closes, for a leap second at the end of a day.
pub spec fn Window.opens(self, day: Int) -> Int {
  ((day + 1) * 86_400 - @seconds_before) * 1_000_000_000
}

pub spec fn Window.closes(self, day: Int) -> Int {
  ((day + 1) * 86_400 + @seconds_after) * 1_000_000_000
}

// Each smear suits the leap seconds, and has a name of its own.
pub spec fn are_valid(smears: [Smear], calendar: Calendar) -> Bool {
  every j in 0..smears.size {
    smears[j].suits(calendar) and every i in 0..j { smears[i].name != smears[j].name }
  }
}

// The smear has a good name, its exceptions are for leap seconds, and its windows fit.
spec fn Smear.suits(self, calendar: Calendar) -> Bool {
  is_name(@name)
    and @fits_between_leaps(calendar)
    and every date, _ in @exceptions { calendar.step_on(date.day_number()) != 0 }
}

// Each window lasts at least a second, both on the clock and in real time, and no two overlap.
spec fn Smear.fits_between_leaps(self, calendar: Calendar) -> Bool {
  (every day: DayNumber {
    shown = Int(@window_for(day).seconds_before) + @window_for(day).seconds_after
    if calendar.step_on(day) != 0 { shown >= 1 and shown + calendar.step_on(day) >= 1 }
  })
    and every day: DayNumber {
      every later: DayNumber {
        if day < later and calendar.step_on(day) != 0 and calendar.step_on(later) != 0 {
          @window_for(day).closes(day) <= @window_for(later).opens(later)
        }
      }
    }
}

// The reading is past the expiry, or one of the smear's windows would have opened by then for a
// leap second at the end of that date.
pub spec fn Smear.is_provisional_at(self, reading: Int, expires: Date) -> Bool {
  day = expires.day_number()
  reading >= day * 86_400 * 1_000_000_000
    or reading >= @window.opens(day)
    or any _, window in @exceptions { reading >= window.opens(day) }
}

// The clock has this smear's windows, and they alone say where it begins and turns provisional.
pub spec fn Clock.is_made_from(self, smear: Smear, calendar: Calendar, expires: Date) -> Bool {
  eve = calendar.first_day() - 1
  follows(@ramps, smear, calendar) and every reading: Count {
    (reading >= @first_reading) == (reading >= smear.window.closes(eve))
      and (reading >= @first_provisional) == smear.is_provisional_at(reading, expires)
  }
}

// There's one ramp for each leap second.
pub spec fn follows(ramps: Ramps, smear: Smear, calendar: Calendar) -> Bool {
  eras = calendar.eras
  ramps.first_offset == eras[0].offset
    and ramps.list.size == eras.size - 1
    and every i in 0..ramps.list.size { bridges(ramps.list[i], smear, eras[i], eras[i + 1]) }
}

// The ramp fills the caller's window, and goes from one era's offset to the next one's.
spec fn bridges(ramp: Ramp, smear: Smear, before: Era, after: Era) -> Bool {
  if after.first_day <= first_label_day() { return false }
  window = smear.window_for(after.first_day - 1)
  midnight = after.first_day * 86_400
  ramp.start == midnight - window.seconds_before
    and ramp.end() == midnight + window.seconds_after
    and ramp.offset == before.offset
    and ramp.offset + ramp.step == after.offset
}

// Compares the clock with UTC when both show one label. They're never more than a second apart, and
// outside the windows they agree.
pub proof fn keeps_to_civil_time(ramps: Ramps, smear: Smear, calendar: Calendar, label: Label) {
  require follows(ramps, smear, calendar)
  require label.day >= calendar.first_day() and not label.is_leap_second()

  spec civil = label.count() + calendar.offset_on(label.day) * nanos_per_second
  claim (ramps.position(label.count()) - civil).abs() <= nanos_per_second
  claim (ramps.position(label.count()) == civil) or any ramp in ramps.list {
    ramp.start * nanos_per_second <= label.count() < ramp.end() * nanos_per_second
  }
}

// Returns how many nanoseconds of a leap second an even smear has taken up by a reading in its
// window, rounded up. `step` is 1 for an inserted second, and -1 for a removed one.
pub spec fn Window.taken_up(self, day: Int, step: Int, reading: Int) -> Int {
  seconds = Int(@seconds_before) + @seconds_after
  if seconds == 0 { 0 } else { (step * (reading - @opens(day))).ceil_div(seconds) }
}

// This describes the same clock as `older` does, with other exceptions only from `expires` on. None
// opens sooner than the older table could have foreseen.
pub spec fn Smear.renews(self, older: Smear, expires: Date) -> Bool {
  @name == older.name
    and @window == older.window
    and (every date: Date {
      if date.day_number() < expires.day_number() {
        @exceptions.get(date) == older.exceptions.get(date)
      }
    })
    and every _, window in @exceptions { older.foresees(window) }
}

// Even for a leap second at the end of the expiry date, the window would open on that date, or no
// sooner than one of this smear's. It may close at any time.
pub spec fn Smear.foresees(self, new: Window) -> Bool {
  new.seconds_before <= 86_400
    or new.seconds_before <= @window.seconds_before
    or any _, window in @exceptions { new.seconds_before <= window.seconds_before }
}
