fn date(text: Str) -> Date { Date.parse(text) else panic("not a date") }

// January 2 has 86,401 seconds, and January 3 has 86,399.
fn short_calendar() -> Calendar {
  Calendar.new(date("1970-01-01"), 10, [
    Leap { date: date("1970-01-03"), adjustment: :removed },
    Leap { date: date("1970-01-02") },
  ])
}

test "a leap second changes the offset from the next day on" {
  calendar = short_calendar()
  expect [0, 1, 2, 3, 4].map(day => calendar.offset_on(day)) == [10, 10, 11, 10, 10]
}

fn day_at(second: Int) -> DayNumber? { short_calendar().day_at(second) }

test day_at {
  Int.min_value() => none
  9               => none
  10              => 0
  86_409          => 0
  86_410          => 1
  172_810         => 1
  172_811         => 2
  259_209         => 2
  259_210         => 3
  253_402_300_809 => 2_932_896  // 9999-12-31
  253_402_300_810 => none
  Int.max_value() => none
}

test "a leap second before the start is refused" {
  leap = Leap { date: date("1971-12-31") }
  expect Calendar.new(date("1972-01-01"), 10, [leap]) fails :before_start(leap.date)
  expect Calendar.new(leap.date, 10, [leap]) succeeds
}

test "a day can't have two leap seconds" {
  day = date("1972-06-30")
  again = Leap { date: day, adjustment: each(Adjustment.all) }
  leaps = [Leap { date: day }, Leap { date: date("1972-12-31") }, again]
  expect Calendar.new(date("1972-01-01"), 10, leaps) fails :listed_twice(day)
}

test "a day has a leap second only if one is listed, even the first day" {
  leaps = [
    Leap { date: date("1970-01-02") },
    Leap { date: date("1970-01-04"), adjustment: :removed },
  ]
  calendar = Calendar.new(date("1970-01-02"), 10, leaps)
  expect [0, 1, 2, 3, 4].filter(day => calendar.has_leap_on(Date.from_day_number(day))) == [1, 3]
}
