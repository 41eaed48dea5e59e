// The time between two instants.

import leaptime { Label, LeapTable, Refusal, Scale, Smear, noon_to_noon }
import ./helpers { date, inserted, label }
import ./sample_tables { real_table, table_with_removal, usual_table }

fn elapsed(from: Label, to: Label, scale: Scale) -> Text {
  leaps = real_table()
  "{leaps.elapsed(leaps.instant(from, scale), leaps.instant(to, scale))}"
}

test elapsed {
  label("2016-12-31", 23, 59, 59), label("2017-01-01", 0, 0, 0), :utc    => "2 s"
  label("2016-12-31", 23, 59, 59), label("2017-01-01", 0, 0, 0), :gps    => "1 s"
  label("2017-01-01", 0, 0, 0), label("2016-12-31", 23, 59, 60, 1), :utc => "-0.999999999 s"
  label("2017-01-01", 0, 0, 0), label("2017-01-01", 0, 0, 0), :utc       => "0 s"
  label("1972-01-01", 0, 0, 0), label("2017-01-01", 0, 0, 0), :utc       => "1420156827 s"
  label("0000-01-01", 0, 0, 0), label("9999-12-31", 23, 59, 59, 5), :tt  => "315569519999.000000005 s"
}

test "time is measured between instants on different scales" {
  leaps = real_table()
  observatory = leaps.instant(label("2016-12-31", 23, 59, 60), :utc)
  satellite = leaps.instant(label("2017-01-01", 0, 0, 17, 250), :gps)
  expect leaps.elapsed(observatory, satellite).nanos == 250
}

test "elapsed time doesn't count a removed second" {
  leaps = table_with_removal()
  before = leaps.instant(label("2020-06-30", 23, 59, 58), :utc)
  after = leaps.instant(label("2020-07-01", 0, 0, 0), :utc)
  expect "{leaps.elapsed(before, after)}" == "1 s"
}

test "if elapsed would refuse both instants, it gives the first one's refusal" {
  listed = [inserted("2015-06-30"), inserted("2016-12-31")]
  smear = Smear { name: "other", window: noon_to_noon }
  other = LeapTable.new(date("2012-07-01"), 35, listed, date("2026-06-28"), [smear])
  early = other.parse("2014-01-01T00:00:00Z")
  foreign = other.parse("2020-01-01T00:00:00 smeared:other")

  leaps = usual_table()
  expect leaps.elapsed(early, foreign) fails Refusal {
    reason: :before_table,
    is_provisional: false,
  }

  expect leaps.elapsed(foreign, early) fails Refusal {
    reason: :unknown_smear,
    is_provisional: false,
  }
}
