// What it means for a table to have been made from a caller's leap seconds and smears.
// `LeapTable.new` claims these, and the promises in this folder begin from them.

part of leaptime

// The table was made from this start, this offset and these leap seconds.
pub spec fn LeapTable.is_made_from(self, start: Date, tai_minus_utc: Int, leaps: [Leap]) -> Bool {
  @calendar.first_day() == start.day_number()
    and @calendar.has_just(leaps)
    and every day: civil.Day {
      if day >= @calendar.first_day() {
        @calendar.offset_on(day) == tai_minus_utc + civil.net_before(leaps, day)
      }
    }
}

// The table was given this smear.
pub spec fn LeapTable.has_smear(self, smear: Smear) -> Bool {
  @clocks.get(smear.name) is some(clock) and clock.is_made_from(smear, @calendar, @expires)
}

// Each smear's name leads to a clock with that smear's windows, and no other name is known.
pub spec fn LeapTable.has_smears(self, smears: [Smear]) -> Bool {
  (every smear in smears { @has_smear(smear) }) and every name, _ in @clocks {
    any smear in smears { smear.name == name }
  }
}

// The seconds in a day on a scale, going by the caller's leap seconds.
pub spec fn LeapTable.true_length(self, day: Int, scale: Scale) -> Int {
  has_labels = first_label_day() <= day <= last_label_day()
  86_400 + if scale == :utc and has_labels { @calendar.step_on(day) } else { 0 }
}
