# leaptime
A Stet package for instants tagged by time scale. It converts among uniform, civil and smeared time, gives true elapsed time across leap seconds, and reads and prints `23:59:60`. You supply the table of leap seconds. The package has none built in, and reads no clock or file.

Add it with `stet add PATH_TO_THIS_FOLDER you/leaptime`, and then:

```stet
import time { Date }
import you/leaptime { Leap, LeapTable, Smear }

fn main() {
  leaps = LeapTable.new(
    start: Date { year: 2015, month: 7, day: 1 },
    tai_minus_utc: 36,
    leaps: [Leap { date: Date { year: 2016, month: 12, day: 31 } }],
    expires: Date { year: 2026, month: 6, day: 28 },
    smears: [Smear { name: "cloud", window: leaptime.noon_to_noon }],
  )

  flash = leaps.parse("2016-12-31T23:59:60Z")
  alert = leaps.parse("2017-01-01T00:00:00 smeared:cloud")
  plan = leaps.parse("2030-01-01T00:00:00 UTC")

  Console.print("{leaps.convert(flash, :gps)}")  // 2017-01-01T00:00:17 GPS
  Console.print("{leaps.convert(alert, :utc)}")  // 2016-12-31T23:59:60.5 UTC
  Console.print("{leaps.elapsed(flash, alert)}")  // 0.5 s
  Console.print("{leaps.convert(plan, :tai)}")  // 2030-01-01T00:00:37 TAI (provisional)
}
```

demo/main.stet is a longer program, which has every leap second from 1972 to 2016, and sorts log lines from several clocks.

## Scales
| Scale | In text | What it is |
|-|-|-|
| `:tai` | `TAI` | Uniform: International Atomic Time |
| `:gps` | `GPS` | Uniform: 19 s behind TAI |
| `:tt` | `TT` | Uniform: Terrestrial Time, 32.184 s ahead of TAI |
| `:utc` | `UTC`, or just `Z` or `+09:00` | Civil: a day may gain 23:59:60 or lose 23:59:59 |
| `:smeared("cloud")` | `smeared:cloud` | One of your table's `Smear`s, which spreads each leap second evenly over a window |

A `Leap` has the date that ends with the leap second, and `adjustment: :removed` if it's a negative one. A `Window` has the seconds before and after that midnight, as the smeared clock shows them. If a clock used another window for one leap second, put that in its Smear's `exceptions`.

A smeared scale begins once its usual window would have closed for a leap second just before the table's start. If the clock used a longer window for such a leap second, its first hours can be off by up to a second, with no mark. To avoid that, start the table early enough to list that leap second and its exception.

## Calls
| Call | What it does |
|-|-|
| `leaps.parse(text)` | Reads an `Instant` as it's printed, or from RFC 3339 |
| `leaps.instant(label, scale)` | Tags a `Label`, which is a date and a time of day, with its scale |
| `leaps.convert(instant, scale)` | Returns the same instant on another scale |
| `leaps.elapsed(from, to)` | Returns the true time between instants on any scales, with `nanos` as an i128 |
| `Label.of(date, hour, minute, second, nanosecond)`, `Label.parse(text)`, `Label.from_count(unix_nanos)` | Make a Label, or return none |

The first four fail with a `Refusal`, whose `reason` is `:malformed`, `:no_such_label`, `:before_table`, `:out_of_range` (outside the years 0 to 9999) or `:unknown_smear`. To sort instants, convert them to one scale and compare their `label`s. Don't sort or subtract UTC by `label.count()`, which is Unix time, and so counts 23:59:60 as the second after it.

## Provisional answers
An Instant, an Elapsed and a Refusal each have `is_provisional`, and print "(provisional)" if it's set. It's set for civil and smeared times from the start of the expiry date on, and stays set on whatever is worked out from them. Uniform times alone never need it. To check an observed label again under a newer table, call `newer.instant(stale.label, stale.scale)`. To renew an answer, work it out again from the observation.

## What's proved
These hold for every table and instant. Most are in promises.stet, and the rest are on the calls themselves.

**Tables**
- A table is accepted exactly if no leap second is before its start or shares a day, and each smear has a well-formed name of its own, has exceptions only for leap seconds, and has windows that last a second and don't overlap.
- An accepted table has just your leap seconds and smears, and each smear's name leads to the windows that you gave it.

**Labels and conversions**
- `instant` accepts a UTC label exactly if it existed, going by your table's start and leap seconds. It accepts any uniform or smeared label but a second 60, except that a smeared scale begins late, by as long as its usual window reaches past midnight.
- If a conversion between uniform or civil scales succeeds, then so does converting back, and it gives the same label to the nanosecond.
- No conversion reverses the order of two instants, whatever their scales. A conversion to a smeared scale can be a nanosecond early, so two instants may tie.
- The time between two UTC instants gains a second for each inserted one between them, and loses one for each removed one. Converting UTC to TAI adds your table's offset for that day. GPS and TT are 19 s behind and 32.184 s ahead of TAI.
- `elapsed` accepts any two instants that `instant` does. On any scales, it gives the difference of their TAI labels.
- Outside your windows, converting between a smeared scale and UTC leaves any label that both have alone. Inside one, the scale takes up the leap second evenly. It never jumps or stalls, and stays within a second of UTC.
- No call panics, whatever its input.

**Provisional answers**
- An Instant or an Elapsed is marked exactly if it comes from a marked instant or marked text, or involves a civil or smeared time past the expiry. A smeared time is also marked once any of its smear's windows could have opened for a leap second at the end of the expiry date.
- Refusing a marked instant gives a marked refusal, unless its text is malformed. So does refusing to convert one that's past this table's expiry.
- On every scale, a newer table accepts an unmarked instant, and gives the same label for an unmarked conversion and the same time for an unmarked `elapsed`. An unmarked refusal stays a refusal, unless it was for an unknown smear. Its reason stays too, except in `elapsed`.

A newer table is one with the same start and offset, and the same leap seconds and exceptions up to the old expiry. Each smear keeps its usual window, so if a clock changes its window, add an exception. One case is left out, and can change an unmarked answer: a new exception that opens more than a day before midnight, and sooner than any of that smear's old windows.

## What's only tested
- Which label and scale a text is read as, and how anything is printed. The proofs about `parse` begin once it has them.
- Which characters a smear's name may have.
- Which error or reason a refusal gives, and that `convert` refuses a valid instant only if the other scale is unknown or doesn't reach that far.
- That an unmarked answer is still unmarked under a newer table.

tests/model.tests also compares labels, elapsed times and marks with a slow model, on generated tables. No rule is left to a check at run time.
