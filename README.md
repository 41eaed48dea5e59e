# leaptime
A Stet package for instants tagged by time scale. It converts among uniform, civil and smeared time, gives true elapsed time across leap seconds, and reads and prints `23:59:60`, RFC 3339, Unix time, GPS weeks and Julian dates. You supply the table of leap seconds. The package has none built in, and reads no clock or file.

Add it with `stet add PATH_TO_THIS_FOLDER you/leaptime`, and then:

```stet
import time { Date }
import you/leaptime { Leap, LeapTable, Smear }

fn main() {
  leaps = LeapTable.new(
    start: Date { year: 2015, month: 7, day: 1 },
    tai_minus_utc: 36,
    leaps: [Leap { date: Date { year: 2016, month: 12, day: 31 } }],
    expires: Date { year: 2026, month: 6, day: 28 },
    smears: [Smear { name: "cloud", window: leaptime.noon_to_noon }],
  )

  flash = leaps.parse("2016-12-31T23:59:60Z")
  alert = leaps.parse("2017-01-01T00:00:00 smeared:cloud")
  plan = leaps.parse("2030-01-01T00:00:00 UTC")

  Console.print("{leaps.convert(flash, :gps)}")  // 2017-01-01T00:00:17 GPS
  Console.print("{leaps.convert(alert, :utc)}")  // 2016-12-31T23:59:60.5 UTC
  Console.print("{leaps.elapsed(flash, alert)}")  // 0.5 s
  Console.print("{leaps.convert(plan, :tai)}")  // 2030-01-01T00:00:37 TAI (provisional)

  logged = leaps.parse("unix 1483228799.5 UTC later")
  Console.print("{logged}")  // 2016-12-31T23:59:60.5 UTC
  Console.print("{leaps.stamp(logged, :week)}")  // week 1930 17.5 GPS
  Console.print("{leaps.rfc3339(logged, 3)}")  // 2016-12-31T23:59:60.500Z
}
```

demo/main.stet is a longer program, which has every leap second from 1972 to 2016, and sorts log lines from several clocks.

## Making a table from leap-seconds.list
The published list dates each leap second by the day after it, so don't copy its dates as they stand. Its first row gives the table's start and its offset, and each later row gives a leap second on the day before.

| Row | Its offset | In your table |
|-|-|-|
| `1 Jan 1972`, the first | 10 | `start` is 1972-01-01, and `tai_minus_utc` is 10. It isn't a leap second |
| `1 Jul 1972` | 11 | A `Leap` on 1972-06-30 |
| `1 Jan 2017` | 37 | A `Leap` on 2016-12-31 |

A row whose offset is less than the one before would give a removed second. The list's expiry date is `expires` as it stands.

Real leap seconds end a month, so `LeapTable.new` refuses one that's dated the first of a month, even a removed one or a guess past the expiry. It fails with the `LeapError` `:first_of_month(date)`, and never moves the date for you. You can rehearse a leap second on any other day, and a table may start or expire on a first.

A table may start before 1972, but UTC didn't move in whole seconds then. So those answers follow your table, aren't historical, and have no mark. With a start of 1970-01-01 at 10 seconds, `unix 0 UTC` converts to `1970-01-01T00:00:10 TAI`, though UTC was about 8 seconds behind TAI.

## Scales
| Scale | In text | What it is |
|-|-|-|
| `:tai` | `TAI` | Uniform: International Atomic Time |
| `:gps` | `GPS` | Uniform: 19 s behind TAI |
| `:tt` | `TT` | Uniform: Terrestrial Time, 32.184 s ahead of TAI |
| `:utc` | `UTC`, or just `Z` or `+09:00` | Civil: a day may gain 23:59:60 or lose 23:59:59 |
| `:smeared("cloud")` | `smeared:cloud` | One of your table's `Smear`s, which spreads each leap second evenly over a window |

A `Leap` has the date that ends with the leap second, and `adjustment: :removed` if it's a negative one. A `Window` has the seconds before and after that midnight, as the smeared clock shows them. If a clock used another window for one leap second, put that in its Smear's `exceptions`.

A smeared scale begins once its usual window would have closed for a leap second just before the table's start. If the clock used a longer window for such a leap second, its first hours can be off by up to a second, with no mark. To avoid that, start the table early enough to list that leap second and its exception.

Convert from the original observation each time, and not from an earlier answer. A conversion to a smeared scale can be a nanosecond early, and those roundings add up. A trip through two smears and back can end 2 nanoseconds early, and so before an instant that it had followed.

## Calls
| Call | What it does |
|-|-|
| `leaps.parse(text)` | Reads an `Instant` as it's printed, from RFC 3339, or from a stamp |
| `leaps.instant(label, scale)` | Tags a `Label`, which is a date and a time of day, with its scale |
| `leaps.convert(instant, scale)` | Returns the same instant on another scale |
| `leaps.elapsed(from, to)` | Returns the true time between instants on any scales, with `nanos` as an i128 |
| `leaps.stamp(instant, form)` | Returns a `Stamp`, which prints in the `StampForm` `:unix`, `:week`, `:mjd` or `:jd` |
| `leaps.rfc3339(instant, decimals)` | Returns an `Rfc3339`, which prints in UTC with 0 to 9 decimals |
| `Label.of(date, hour, minute, second, nanosecond)`, `Label.parse(text)`, `Label.from_count(unix_nanos)` | Make a Label, or return none |

The first six fail with a `Refusal`, whose `reason` is `:malformed`, `:no_such_label`, `:before_table`, `:out_of_range` (outside the years 0 to 9999), `:unknown_smear` or `:ambiguous`. To sort instants, convert them to one scale and compare their `label`s. Don't sort or subtract UTC by `label.count()`, which counts 23:59:60 as the second after it.

## Stamps
| Stamp | Its number | Scales |
|-|-|-|
| `unix 1483228800.25 UTC` | Seconds since 1970-01-01T00:00:00 on that scale, with 86,400 to every day | Any |
| `week 1930 17.5 GPS` | Whole weeks since 1980-01-06T00:00:00, never rolled over, then seconds from 0 to below 604,800 | GPS |
| `mjd 57753.75 TT` | Days since 1858-11-17T00:00:00 on that scale | Any |
| `jd 2457754.25 TT` | The same number plus 2,400,000.5 | Any |

On UTC, a day's fraction is a share of its true length, which may be 86,401 or 86,399 seconds. So `mjd 57753.75 UTC` is `2016-12-31T18:00:00.75 UTC`.

**Reading.** Words have single spaces between them, and ` (provisional)` may end any stamp. A number is ASCII digits, with an optional minus, and an optional point with digits on both sides. A week has no point, and its seconds have no minus. Not counting zeros at the end, seconds may have 9 decimals and days 20. Anything else is `:malformed`. Days are read to the nearest nanosecond, a half going later. A stamp outside the years 0 to 9999 is `:out_of_range`, however many digits it has. Otherwise it's accepted or refused as its label would be, so a Unix stamp in a removed second is `:no_such_label`.

**The repeated second.** A server on UTC shows a leap day's last Unix second twice, so a word after the scale has to choose one:

| Stamp | Is read as |
|-|-|
| `unix 1483228799.5 UTC earlier` | `2016-12-31T23:59:59.5 UTC` |
| `unix 1483228799.5 UTC later` | `2016-12-31T23:59:60.5 UTC` |
| `unix 1483228799.5 UTC` | Refused as `:ambiguous`, and marked if the leap second is only a guess |

On any other Unix stamp either word changes nothing, so one choice can serve a whole log. On the other forms it's malformed.

`label.count()` differs from a Unix stamp at 23:59:60, where it's a second more. For 2016-12-31T23:59:60.5 it's 1483228800.5 seconds, in nanoseconds, which is also the count of the next day's 00:00:00.5. The stamp repeats the second before instead, and is `unix 1483228799.5 UTC later`.

**Writing.** A stamp stays on its instant's scale, except that the week form first converts to GPS. It's marked or refused as that conversion would be. Seconds are exact, and days are rounded to 14 decimals, a half going later, which is enough to read back the same nanosecond. Zeros at the end of a fraction are dropped, and then a bare point. `earlier` or `later` is written only where it's needed.

## RFC 3339
`leaps.rfc3339(instant, decimals)` converts an instant to UTC, and is refused if that conversion would be. It then rounds to the nearest time with that many decimals, a half going later. A time that would round into the year 10000 is `:out_of_range`.

| Instant | Decimals | Is written as |
|-|-|-|
| `unix 1483200000.123 smeared:cloud` | 3 | `2016-12-31T16:00:00.290Z` |
| `unix 1483200000.123 smeared:cloud` | 0 | `2016-12-31T16:00:00Z` |
| `2016-12-31T23:59:59.9996 UTC` | 3 | `2016-12-31T23:59:60.000Z` |
| `2016-12-31T23:59:60.9996 UTC` | 3 | `2017-01-01T00:00:00.000Z` |
| `2030-01-01T00:00:37 TAI` | 3 | `2030-01-01T00:00:00.000Z (provisional)` |

`decimals` has the type `Decimals`, which allows only 0 to 9. Any other literal won't compile, and any other Int panics in your code, before the call. So if the number comes from outside, check it with `Decimals.of(n)`, which returns none for the rest.

A provisional answer prints with its mark, like any other, and a database won't take that. Renew your table, or look at `is_provisional` and send `without_mark()`, which is the text up to the `Z`. Some databases also refuse or move a second 60, though RFC 3339 allows it.

## Provisional answers
An Instant, an Elapsed, a Stamp, an Rfc3339 and a Refusal each have `is_provisional`, and print "(provisional)" if it's set. It's set for civil and smeared times from the start of the expiry date on, and stays set on whatever is worked out from them. Uniform times alone never need it. To check an observed label again under a newer table, call `newer.instant(stale.label, stale.scale)`. To renew an answer, work it out again from the observation. A label that was read from a stamp is such an answer, so `parse` the stamp again. `instant` would drop the mark, and could leave it a second off.

## What's proved
These hold for every table and instant. Most are in promises/, which has a file for each subject, and the rest are on the calls themselves.

No call panics. But making an argument that its type doesn't allow, such as 10 for `Decimals`, panics in your own code, since that's checked at run time.

**Tables**
- A table is accepted exactly if no leap second is before its start, is dated the first of a month or shares a day, and each smear has a well-formed name of its own, has exceptions only for leap seconds, and has windows that last a second and don't overlap.
- So no table accepts a second 60 on the first of a month, or removes that day's last second.
- An accepted table has just your leap seconds and smears, and each smear's name leads to the windows that you gave it.

**Labels and conversions**
- `instant` accepts a UTC label exactly if it existed, going by your table's start and leap seconds. It accepts any uniform or smeared label but a second 60, except that a smeared scale begins late, by as long as its usual window reaches past midnight.
- If a conversion between uniform or civil scales succeeds, then so does converting back, and it gives the same label to the nanosecond.
- No single conversion reverses the order of two instants, whatever their scales. A conversion to a smeared scale can be a nanosecond early, so two instants may tie.
- The time between two UTC instants gains a second for each inserted one between them, and loses one for each removed one. Converting UTC to TAI adds your table's offset for that day. GPS and TT are 19 s behind and 32.184 s ahead of TAI.
- `elapsed` accepts any two instants that `instant` does. On any scales, it gives the difference of their TAI labels.
- Outside your windows, converting between a smeared scale and UTC leaves any label that both have alone. Inside one, the scale takes up the leap second evenly. It never jumps or stalls, and stays within a second of UTC.

**Stamps.** These are about a stamp's number and words. Printing those as text, and finding them in a text, are only tested.
- A stamp is written with the number that its form defines, and is marked or refused as its conversion is.
- A stamp is read as the label that its form defines, and then accepted, marked or refused as that label is. The one exception is the last Unix second of a UTC day that gains one, which is ambiguous unless a word chooses.
- A stamp that's written reads back, with the same table, as the same nanosecond with the same mark.
- Within one form and scale, a later instant gets a larger number, except from `earlier` to `later` within one repeated second.
- If two instants on a scale get one number, it's refused without `earlier` or `later`. Those words are written exactly where the stamp would otherwise be refused as ambiguous.

**RFC 3339**
- The text has exactly the decimals that you asked for, and then its `Z`. With 0 there's no point.
- With 9 decimals, the printed text reads back, with the same table, as the same nanosecond and mark that converting to UTC gives.
- An instant is rounded to the nearest time that existed and has that many decimals, a half going later. With the same decimals, a later instant never gets an earlier time. With fewer than 9, printing the right digits for the rounded time is only tested.
- It's refused just as its conversion is, or else only for rounding into the year 10000. It's marked exactly if its conversion is, or if the rounded time is past the expiry.

**Provisional answers**
- An Instant or an Elapsed is marked exactly if it comes from a marked instant or marked text, or involves a civil or smeared time past the expiry. A smeared time is also marked once any of its smear's windows could have opened for a leap second at the end of the expiry date.
- A refusal is marked if the instant or text that it refuses was marked, unless the text is malformed. `convert` also marks its refusal of an instant that's past this table's expiry.

**Newer tables.** A newer table has the same start and offset, and the same leap seconds and exceptions up to the old expiry. It keeps each smear and its usual window, so if a clock changes its window, add an exception.
- On every scale, it accepts an instant that was accepted unmarked, and reads the same label from a text that was read unmarked.
- It gives the same label for an unmarked conversion, the same time for an unmarked `elapsed`, the same number and words for an unmarked stamp, and the same rounded time for unmarked RFC 3339 text.
- An unmarked refusal stays a refusal, unless it was for an unknown smear. Its reason stays too, except in `elapsed`.

One case is left out, and can change an unmarked answer: a new exception that opens more than a day before midnight, and sooner than any of that smear's old windows.

## What's only tested
- Which label and scale, or which stamp's number and words, a text is read as, and how anything is printed, apart from what's said above about RFC 3339. The other proofs about `parse` begin once it has them.
- Which characters a smear's name may have.
- Which error or reason a refusal gives, apart from what's said above, and that `convert` refuses a valid instant only if the other scale is unknown or doesn't reach that far.
- That an unmarked answer is still unmarked under a newer table.

tests/model.tests also compares labels, stamps, RFC 3339 text, elapsed times and marks with a slow model, on generated tables.
