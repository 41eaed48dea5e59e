// The real leap seconds, and shorthand for the other tests.

import leaptime { Label, Leap, LeapTable, Smear, Window, noon_to_noon }
import time { Date }

pub const leap_dates = """
  1972-06-30 1972-12-31 1973-12-31 1974-12-31 1975-12-31 1976-12-31 1977-12-31 1978-12-31 1979-12-31
  1981-06-30 1982-06-30 1983-06-30 1985-06-30 1987-12-31 1989-12-31 1990-12-31 1992-06-30 1993-06-30
  1994-06-30 1995-12-31 1997-06-30 1998-12-31 2005-12-31 2008-12-31 2012-06-30 2015-06-30 2016-12-31
  """

pub fn date(text: Str) -> Date { Date.parse(text) else panic("not a date") }

fn smears() -> List<Smear> {
  [
    Smear { name: "noon", window: noon_to_noon },
    Smear { name: "sls", window: Window { seconds_before: 1000, seconds_after: 0 } },
    Smear { name: "late", window: Window { seconds_before: 0, seconds_after: 2000 } },
    Smear { name: "slow", window: Window { seconds_before: 3 * 86_400, seconds_after: 0 } },
  ]
}

pub fn real_table() -> LeapTable {
  leaps = leap_dates.words().map(day => Leap { date: date(day) })
  LeapTable.new(date("1972-01-01"), 10, leaps, expires: date("2026-06-28"), smears: smears())
}

// No second has been removed yet, so this table makes one up.
pub fn table_with_removal() -> LeapTable {
  removal = Leap { date: date("2020-06-30"), adjustment: :removed }
  LeapTable.new(date("2017-01-01"), 37, [removal], expires: date("2026-06-28"), smears: smears())
}

pub fn label(day: Str, hour: Int, minute: Int, second: Int, nanosecond: Int = 0) -> Label {
  Label.of(date(day), hour, minute, second, nanosecond) else panic("not a label")
}
