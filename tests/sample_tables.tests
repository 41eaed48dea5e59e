// The tables that the tests share. Each expires on 2026-06-28, unless it's told otherwise.

import leaptime { Leap, LeapTable, Smear, Window, noon_to_noon }
import ./helpers { date, inserted, removed }

// Every real leap second.
pub const leap_dates = """
  1972-06-30 1972-12-31 1973-12-31 1974-12-31 1975-12-31 1976-12-31 1977-12-31 1978-12-31 1979-12-31
  1981-06-30 1982-06-30 1983-06-30 1985-06-30 1987-12-31 1989-12-31 1990-12-31 1992-06-30 1993-06-30
  1994-06-30 1995-12-31 1997-06-30 1998-12-31 2005-12-31 2008-12-31 2012-06-30 2015-06-30 2016-12-31
  """

fn assorted_smears() -> List<Smear> {
  [
    Smear { name: "noon", window: noon_to_noon },
    Smear { name: "sls", window: Window { seconds_before: 1000, seconds_after: 0 } },
    Smear { name: "late", window: Window { seconds_before: 0, seconds_after: 2000 } },
    Smear { name: "slow", window: Window { seconds_before: 3 * 86_400, seconds_after: 0 } },
  ]
}

pub fn real_table() -> LeapTable {
  leaps = leap_dates.words().map(day => inserted(day))
  LeapTable.new(date("1972-01-01"), 10, leaps, date("2026-06-28"), assorted_smears())
}

// No second has been removed yet, so this table makes one up.
pub fn table_with_removal() -> LeapTable {
  leaps = [removed("2020-06-30")]
  LeapTable.new(date("2017-01-01"), 37, leaps, date("2026-06-28"), assorted_smears())
}

pub const cloud: Smear = Smear { name: "cloud", window: noon_to_noon }

pub fn table_from_2015(
  leaps: [Leap],
  expires: Str = "2026-06-28",
  smears: [Smear] = [cloud],
) -> LeapTable {
  LeapTable.new(date("2015-07-01"), 36, leaps, date(expires), smears)
}

// The table in README.md's example.
pub fn usual_table() -> LeapTable { table_from_2015([inserted("2016-12-31")]) }

// The first leap second is real, the second is made up, and the last is a guess.
pub fn eventful_table() -> LeapTable {
  table_from_2015([inserted("2016-12-31"), removed("2020-06-30"), inserted("2026-12-31")])
}
