import leaptime { Label, LeapError, Reason, Refusal, Scale, SmearError }
import ./history { date, real_table }

fn reprinted(text: Str) -> Text { "{real_table().parse(text)}" }

test reprinted {
  "2016-12-31T23:59:60.5 UTC"             => "2016-12-31T23:59:60.5 UTC"
  "2016-12-31 23:59:60Z"                  => "2016-12-31T23:59:60 UTC"
  "2017-01-01T08:59:60+09:00"             => "2016-12-31T23:59:60 UTC"
  "2017-01-01 00:00:17.000 GPS"           => "2017-01-01T00:00:17 GPS"
  "2017-01-01T00:00:00Z smeared:noon"     => "2017-01-01T00:00:00 smeared:noon"
  "2030-01-01T00:00:00Z"                  => "2030-01-01T00:00:00 UTC (provisional)"
  "2030-01-01T00:00:00 smeared:noon"      => "2030-01-01T00:00:00 smeared:noon (provisional)"
  "2030-01-01T00:00:37 TAI"               => "2030-01-01T00:00:37 TAI"
  "2030-01-01T00:00:37 TAI (provisional)" => "2030-01-01T00:00:37 TAI (provisional)"
}

fn refusal(text: Str) -> Reason? {
  leaps = real_table()
  _ = leaps.parse(text) catch e { return e.reason }
  none
}

test refusal {
  ""                                  => :malformed
  "UTC"                               => :malformed
  "2016-12-31T23:59:59"               => :malformed
  "2016-12-31 23:59:59"               => :malformed
  "2016-12-31T23:59:59Z EST"          => :malformed
  "2016-12-31T23:59:59 smeared:"      => :malformed
  "2016-02-30T00:00:00 UTC"           => :malformed
  "2015-12-31T23:59:60Z"              => :no_such_label
  "2016-12-31T23:59:60 TT"            => :no_such_label
  "2016-12-31T23:59:59 smeared:other" => :unknown_smear
  "1971-12-31T23:59:60 UTC"           => :before_table
  "9999-12-31T23:59:59-08:00"         => :out_of_range
  "0000-01-01T00:00:00+09:00 TAI"     => :out_of_range
}

test "an instant reads back from its text, with its mark" (label: Label) {
  leaps = real_table()
  scales: List<Scale> = [:tai, :gps, :tt, :utc, :smeared("noon")]
  for from in scales {
    for to in scales {
      instant = leaps.convert(leaps.instant(label, from), to) catch _ { continue }
      expect leaps.parse("{instant}") == instant
    }
  }
}

test "an error says what was wrong" {
  day = date("1972-06-30")
  expect "{LeapError.before_start(day)}"
    == "the leap second on 1972-06-30 is before the table's start"
  expect "{LeapError.listed_twice(day)}" == "1972-06-30 has more than one leap second"
  expect "{SmearError { name: "a", problem: :name_taken }}" == `the smear "a" is listed twice`
  expect "{Refusal { reason: :out_of_range }}" == "the time is outside the years 0 to 9999"
  expect "{Refusal { reason: :malformed }}"
    == "expected a date, a time and a scale, as in 2016-12-31T23:59:60.5 UTC"
}
