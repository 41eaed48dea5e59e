// Merges log lines from a satellite, an observatory and a server into one true order.

import leaptime { Leap, LeapTable, Smear }
import time { Date }

// Every leap second up to the IERS list that expires on 2026-06-28.
const leap_dates = """
  1972-06-30 1972-12-31 1973-12-31 1974-12-31 1975-12-31 1976-12-31 1977-12-31 1978-12-31 1979-12-31
  1981-06-30 1982-06-30 1983-06-30 1985-06-30 1987-12-31 1989-12-31 1990-12-31 1992-06-30 1993-06-30
  1994-06-30 1995-12-31 1997-06-30 1998-12-31 2005-12-31 2008-12-31 2012-06-30 2015-06-30 2016-12-31
  """

const log: [(Str, Str); 6] = [
  ("2016-12-31T23:59:60Z", "the observatory sees a flash"),
  ("2017-01-01T00:00:00Z smeared:cloud", "the server raises an alert"),
  ("2017-01-01T09:00:00+09:00", "the Tokyo office is paged"),
  ("2017-01-01T00:00:16.75 GPS", "the satellite detects a burst"),
  ("2015-12-31T23:59:60Z", "a faulty clock reports in"),
  ("2030-01-01T00:00:00 TT", "a follow-up is planned"),
]

fn date(text: Str) -> Date { Date.parse(text) else panic("{text} isn't a date") }

fn main() {
  leaps = LeapTable.new(
    start: date("1972-01-01"),
    tai_minus_utc: 10,
    leaps: leap_dates.words().map(day => Leap { date: date(day) }),
    expires: date("2026-06-28"),
    smears: [Smear { name: "cloud", window: leaptime.noon_to_noon }],
  )

  var events = log.filter_map(((time_text, message)) => {
    instant = leaps.parse(time_text) catch e {
      Console.print("Skipped {time_text}: {e}")
      return none
    }

    some((leaps.convert(instant, :tai), message))
  })

  // Labels can be compared once they're all on one scale.
  events.sort_by(((instant, _)) => instant.label)
  for (instant, message) in events {
    since_first = leaps.elapsed(events[0].0, instant)
    Console.print("{leaps.convert(instant, :utc)}, after {since_first}: {message}")
  }
}
