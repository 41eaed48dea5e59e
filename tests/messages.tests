// What errors and refusals say.

import leaptime { Label, LeapError, LeapTable, Refusal, SmearError, StampForm }
import ./helpers { date, read_as, refusal_of }
import ./sample_tables { eventful_table }

test "a table's error says what was wrong" {
  day = date("1972-06-30")
  expect "{LeapError.before_start(day)}"
    == "the leap second on 1972-06-30 is before the table's start"
  expect "{LeapError.listed_twice(day)}" == "1972-06-30 has more than one leap second"
  expect "{SmearError { name: "a", problem: :name_taken }}" == `the smear "a" is listed twice`
}

test "an out-of-range refusal says which years there are" {
  expect "{Refusal { reason: :out_of_range }}" == "the time is outside the years 0 to 9999"
}

test "an ambiguous stamp's refusal says how to choose" {
  expect "{Refusal { reason: :ambiguous }}"
    == "that Unix second was repeated, so it needs earlier or later after its scale"
}

test "every malformed text gets one message, which shows stamps as well as a time" {
  message = "expected a time and a scale, as in 2016-12-31T23:59:60.5 UTC, or a stamp, as in "
    + "unix 1483228800.25 UTC, week 1930 17.5 GPS, mjd 57753.75 TT or jd 2457754.25 TT, "
    + "with at most 9 decimals of a second"
  expect "{Refusal { reason: :malformed }}" == message

  text = each("unix 1483228800 utc", "unix 1.1234567891 TAI", "week 1930 0 TAI", "2016-12-31 noon")
  expect (eventful_table().parse(text) fails error)
    and error.reason == :malformed
    and "{error}" == message
}

test "each example in the malformed message can be read" {
  leaps = eventful_table()
  expect read_as(leaps, "2016-12-31T23:59:60.5 UTC") == "2016-12-31T23:59:60.5 UTC"
  expect read_as(leaps, "unix 1483228800.25 UTC") == "2017-01-01T00:00:00.25 UTC"
  expect read_as(leaps, "week 1930 17.5 GPS") == "2017-01-01T00:00:17.5 GPS"
  expect read_as(leaps, "mjd 57753.75 TT") == "2016-12-31T18:00:00 TT"
  expect read_as(leaps, "jd 2457754.25 TT") == "2016-12-31T18:00:00 TT"
}

// Returns each run of up to four words in a message that the table reads.
fn examples_in(leaps: LeapTable, message: Str) -> List<Text> {
  words = message.replace(",", "").words().map(word => "{word}")
  var runs = List<Text>()
  for from in 0..words.size {
    for size in 1..=4 { runs.push(words[from..].first_items(size).join(" ")) }
  }

  runs.filter(run => refusal_of(leaps, run) is none)
}

test "the malformed message has a readable stamp of the form that was mistyped" (
  label: Label,
  form: StampForm,
) {
  leaps = eventful_table()
  instant = leaps.instant(label, :gps) catch _ { return }
  stamp = "{leaps.stamp(instant, form)}"
  for slip in [stamp.lower_ascii(), stamp.replace(" ", "  "), "{stamp.trim_suffix(" GPS")}"] {
    examples = examples_in(leaps, read_as(leaps, slip))
    expect leaps.parse(slip) fails _
    expect examples.any(example => "{leaps.stamp(leaps.parse(example), form)}" == example)
  }
}
