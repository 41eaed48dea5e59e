# leaptime
Logs from satellites, observatories and servers disagree about the time, because UTC occasionally gains a leap second and their clocks handle it differently. This Stet package converts a time from one kind of clock to another, and gives the true time that passed between two events. It reads and prints `23:59:60`, RFC 3339, Unix time, GPS weeks and Julian dates.

You supply the table of leap seconds, and the date on which it expires. The package has none built in, and reads no clock or file.

## Words used here
- A **label** is what a clock shows: a date and a time of day, to the nanosecond.
- A **scale** is a way of keeping time. On a **uniform** scale, such as GPS time, every day has 86,400 seconds. The **civil** scale is UTC, which has leap seconds.
- An **instant** is a label together with its scale.
- A **smear** is how some clocks avoid showing a leap second. They run slightly slow or fast through a **window** around that midnight. Each smear that you list is a **smeared** scale.
- A **stamp** is an instant written as a number, such as a Unix time.
- An answer is **provisional** if it depends on dates past your table's expiry, so that a newer table could change it. It's printed with the **mark** ` (provisional)` at its end. Any other answer is **firm**.

## Getting started
In your own project, run `stet add PATH_TO_THIS_FOLDER you/leaptime`. Then put this program in src/main.stet, and run it with `stet run src/main.stet`. Each comment shows what its line prints.

```stet
import time { Date }
import you/leaptime { Leap, LeapTable, Smear }

fn main() {
  leaps = LeapTable.new(
    start: Date { year: 2015, month: 7, day: 1 },
    tai_minus_utc: 36,
    leaps: [Leap { date: Date { year: 2016, month: 12, day: 31 } }],
    expires: Date { year: 2026, month: 6, day: 28 },
    smears: [Smear { name: "cloud", window: leaptime.noon_to_noon }],
  )

  flash = leaps.parse("2016-12-31T23:59:60Z")
  alert = leaps.parse("2017-01-01T00:00:00 smeared:cloud")
  plan = leaps.parse("2030-01-01T00:00:00 UTC")

  Console.print("{leaps.convert(flash, :gps)}")  // 2017-01-01T00:00:17 GPS
  Console.print("{leaps.convert(alert, :utc)}")  // 2016-12-31T23:59:60.5 UTC
  Console.print("{leaps.elapsed(flash, alert)}")  // 0.5 s
  Console.print("{leaps.convert(plan, :tai)}")  // 2030-01-01T00:00:37 TAI (provisional)

  logged = leaps.parse("unix 1483228799.5 UTC later")
  Console.print("{logged}")  // 2016-12-31T23:59:60.5 UTC
  Console.print("{leaps.stamp(logged, :week)}")  // week 1930 17.5 GPS
  Console.print("{leaps.rfc3339(logged, 3)}")  // 2016-12-31T23:59:60.500Z
}
```

The demo is a longer program, which has every leap second from 1972 to 2016, and sorts log lines from several clocks into their true order. To run it, use `stet run demo/main.stet` in this folder.

## Making a table from leap-seconds.list
The published list dates each leap second by the day after it, so don't copy its dates as they stand. Its first row gives the table's start and its offset, and each later row gives a leap second on the day before.

| Row | Its offset | In your table |
|-|-|-|
| `1 Jan 1972`, the first | 10 | `start` is 1972-01-01, and `tai_minus_utc` is 10. It isn't a leap second |
| `1 Jul 1972` | 11 | A `Leap` on 1972-06-30 |
| `1 Jan 2017` | 37 | A `Leap` on 2016-12-31 |

A row whose offset is less than the one before would give a removed second. The list's expiry date is `expires` as it stands. A leap second that you list on or after that date is a guess, which is used, and gives provisional answers.

Real leap seconds end a month, so `LeapTable.new` refuses one that's dated the first of a month, even a removed one or a guess past the expiry. It fails with the `LeapError` `:first_of_month(date)`, and never moves the date for you. You can rehearse a leap second on any other day, and a table may start or expire on a first.

## Scales
| Scale | In text | What it is |
|-|-|-|
| `:tai` | `TAI` | Uniform: International Atomic Time |
| `:gps` | `GPS` | Uniform: 19 s behind TAI |
| `:tt` | `TT` | Uniform: Terrestrial Time, 32.184 s ahead of TAI |
| `:utc` | `UTC`, or just `Z` or `+09:00` | Civil: a day may gain 23:59:60 or lose 23:59:59 |
| `:smeared("cloud")` | `smeared:cloud` | One of your table's `Smear`s, which spreads each leap second evenly over a window |

A `Leap` has the date that ends with the leap second, and `adjustment: :removed` if it's a negative one. A `Window` has the seconds before and after that midnight, as the smeared clock shows them. If a clock used another window for one leap second, put that in its Smear's `exceptions`.

UTC begins at the table's start. A smeared scale begins once its usual window would have closed for a leap second just before the table's start.

## Calls
| Call | What it does |
|-|-|
| `leaps.parse(text)` | Reads an `Instant` as it's printed, from RFC 3339, or from a stamp |
| `leaps.instant(label, scale)` | Makes an `Instant` from a `Label` and its scale |
| `leaps.convert(instant, scale)` | Returns the same instant on another scale |
| `leaps.elapsed(from, to)` | Returns the true time between instants on any scales, with `nanos` as an i128 |
| `leaps.stamp(instant, form)` | Returns a `Stamp`, which prints in the `StampForm` `:unix`, `:week`, `:mjd` or `:jd` |
| `leaps.rfc3339(instant, decimals)` | Returns an `Rfc3339`, which prints in UTC with 0 to 9 decimals |
| `Label.of(date, hour, minute, second, nanosecond)`, `Label.parse(text)`, `Label.from_count(unix_nanos)` | Make a Label, or return none |

The first six fail with a `Refusal`, whose `reason` is `:malformed`, `:no_such_label`, `:before_table`, `:out_of_range` (outside the years 0 to 9999), `:unknown_smear` or `:ambiguous`. To sort instants, convert them to one scale and compare their `label`s. Don't sort or subtract UTC by `label.count()`, which counts 23:59:60 as the second after it.

## Stamps
| Stamp | Its number | Scales |
|-|-|-|
| `unix 1483228800.25 UTC` | Seconds since 1970-01-01T00:00:00 on that scale, with 86,400 to every day | Any |
| `week 1930 17.5 GPS` | Whole weeks since 1980-01-06T00:00:00, never rolled over, then seconds from 0 to below 604,800 | GPS |
| `mjd 57753.75 TT` | Days since 1858-11-17T00:00:00 on that scale | Any |
| `jd 2457754.25 TT` | The same number plus 2,400,000.5 | Any |

On UTC, a day's fraction is a share of its true length, which may be 86,401 or 86,399 seconds. So `mjd 57753.75 UTC` is `2016-12-31T18:00:00.75 UTC`.

**Reading.** Words have single spaces between them, and ` (provisional)` may end any stamp. A number is ASCII digits, with an optional minus, and an optional point with digits on both sides. A week has no point, and its seconds have no minus. Not counting zeros at the end, seconds may have 9 decimals and days 20. Anything else is `:malformed`. Days are read to the nearest nanosecond, a half going later. A stamp outside the years 0 to 9999 is `:out_of_range`, however many digits it has. Otherwise it's accepted or refused as its label would be, so a Unix stamp in a removed second is `:no_such_label`.

**The repeated second.** A server on UTC shows a leap day's last Unix second twice, so a word after the scale has to choose one:

| Stamp | Is read as |
|-|-|
| `unix 1483228799.5 UTC earlier` | `2016-12-31T23:59:59.5 UTC` |
| `unix 1483228799.5 UTC later` | `2016-12-31T23:59:60.5 UTC` |
| `unix 1483228799.5 UTC` | Refused as `:ambiguous`, and provisionally if the leap second is only a guess |

On any other Unix stamp either word changes nothing, so one choice can serve a whole log. On the other forms it's malformed.

`label.count()` differs from a Unix stamp at 23:59:60, where it's a second more. For 2016-12-31T23:59:60.5 it's 1483228800.5 seconds, in nanoseconds, which is also the count of the next day's 00:00:00.5. The stamp repeats the second before instead, and is `unix 1483228799.5 UTC later`.

**Writing.** A stamp stays on its instant's scale, except that the week form first converts to GPS. It's provisional or refused as that conversion would be. Seconds are exact, and days are rounded to 14 decimals, a half going later, which is enough to read back the same nanosecond. Zeros at the end of a fraction are dropped, and then a bare point. `earlier` or `later` is written only where it's needed.

## RFC 3339
`leaps.rfc3339(instant, decimals)` converts an instant to UTC, and is refused if that conversion would be. It then rounds to the nearest time with that many decimals, a half going later. A time that would round into the year 10000 is `:out_of_range`.

| Instant | Decimals | Is written as |
|-|-|-|
| `unix 1483200000.123 smeared:cloud` | 3 | `2016-12-31T16:00:00.290Z` |
| `unix 1483200000.123 smeared:cloud` | 0 | `2016-12-31T16:00:00Z` |
| `2016-12-31T23:59:59.9996 UTC` | 3 | `2016-12-31T23:59:60.000Z` |
| `2016-12-31T23:59:60.9996 UTC` | 3 | `2017-01-01T00:00:00.000Z` |
| `2030-01-01T00:00:37 TAI` | 3 | `2030-01-01T00:00:00.000Z (provisional)` |

`decimals` has the type `Decimals`, which allows only 0 to 9. Any other literal won't compile, and any other Int panics in your code, before the call. So if the number comes from outside, check it with `Decimals.of(n)`, which returns none for the rest.

A provisional answer prints with its mark, like any other, and a database won't take that. Renew your table, or look at `is_provisional` and send `without_mark()`, which is the text up to the `Z`. Some databases also refuse or move a second 60, though RFC 3339 allows it.

## Provisional answers
An Instant, an Elapsed, a Stamp, an Rfc3339 and a Refusal each have `is_provisional`, and print the mark if it's set. It's set for civil and smeared times from the midnight that begins the expiry date, and stays set on whatever is worked out from them. A smeared time turns provisional sooner if one of its smear's windows opens more than a day before midnight. A uniform time is provisional only if it came from something that was.

To renew an answer, work it out again from the original observation with a newer table. If you observed a label, `newer.instant(stale.label, stale.scale)` checks it again. If you observed a stamp, `parse` the stamp again.

## When an answer can be wrong with no mark
The package takes your table at its word, so a missing leap second or a wrong offset gives wrong answers. Even with a good table, these cases do too.

1. **A time is before 1972.** A table may start that early, but UTC didn't move in whole seconds then, so those answers follow your table and aren't historical. With a start of 1970-01-01 at 10 seconds, `unix 0 UTC` converts to `1970-01-01T00:00:10 TAI`, though UTC was about 8 seconds behind TAI.
2. **A clock smeared for longer than usual just before the table's start.** It's taken to have used its usual window, so its first hours can be off by up to a second. To avoid that, start the table early enough to list that leap second and its exception.
3. **A newer table adds a very early window.** If a new exception opens more than a day before midnight, and sooner than any of that smear's old windows, then firm answers that involve that scale just before the old expiry can change by up to a second. This is the limit on the promise that a newer table changes no firm answer.
4. **You convert an earlier answer again.** A conversion to a smeared scale can be a nanosecond early, and those roundings add up. A trip through two smears and back can end 2 nanoseconds early, and so before an instant that it had followed. Convert from the original observation each time.
5. **You pass `instant` a label that was worked out, and not observed.** `instant` takes any label as observed, so it forgets that the old answer was provisional. A label that was read from a stamp is such an answer, and can be left a second off. `parse` the stamp again instead.

Two calls also leave something out. `without_mark()` hides that RFC 3339 text is provisional, and `label.count()` ignores leap seconds.

## What's proved
The compiler proves that these promises hold for every table and instant. Most are in promises/, which has a file for each subject, and the rest are on the calls themselves.

No call panics. But making an argument that its type doesn't allow, such as 10 for `Decimals`, panics in your own code, since that's checked at run time.

**Tables**
- A table is accepted exactly if no leap second is before its start, is dated the first of a month or shares a day, and each smear has a well-formed name of its own, has exceptions only for leap seconds, and has windows that last a second and don't overlap.
- So no table accepts a second 60 on the first of a month, or removes that day's last second.
- An accepted table has just your leap seconds and smears, and each smear's name leads to the windows that you gave it.

**Labels and conversions**
- `instant` accepts a UTC label exactly if it existed, going by your table's start and leap seconds. It accepts any uniform or smeared label but a second 60, except that a smeared scale begins late, by as long as its usual window reaches past midnight.
- If a conversion between uniform or civil scales succeeds, then so does converting back, and it gives the same label to the nanosecond.
- No single conversion reverses the order of two instants, whatever their scales. A conversion to a smeared scale can be a nanosecond early, so two instants may tie.
- The time between two UTC instants gains a second for each inserted one between them, and loses one for each removed one. Converting UTC to TAI adds your table's offset for that day. GPS and TT are 19 s behind and 32.184 s ahead of TAI.
- `elapsed` accepts any two instants that `instant` does. On any scales, it gives the difference of their TAI labels.
- Outside your windows, converting between a smeared scale and UTC leaves any label that both have alone. Inside one, the scale takes up the leap second evenly. It never jumps or stalls, and stays within a second of UTC.

**Stamps.** These promises are about a stamp's number and words. Printing those as text, and finding them in a text, are only tested.
- A stamp is written with the number that its form defines, and is provisional or refused as its conversion is.
- A stamp is read as the label that its form defines, and then is accepted or refused as that label is. It's provisional if that label is, or if it has the mark. The one exception is the last Unix second of a UTC day that gains one, which is ambiguous unless a word chooses.
- A stamp that's written reads back, with the same table, as the same nanosecond with the same mark.
- Within one form and scale, a later instant gets a larger number, except from `earlier` to `later` within one repeated second.
- If two instants on a scale get one number, it's refused without `earlier` or `later`. Those words are written exactly where the stamp would otherwise be refused as ambiguous.

**RFC 3339**
- The text has exactly the decimals that you asked for, and then its `Z`. With 0 there's no point.
- With 9 decimals, the printed text reads back, with the same table, as the same nanosecond and mark that converting to UTC gives.
- An instant is rounded to the nearest time that existed and has that many decimals, a half going later. With the same decimals, a later instant never gets an earlier time. With fewer than 9, printing the right digits for the rounded time is only tested.
- It's refused just as its conversion is, or else only for rounding into the year 10000. It's provisional exactly if its conversion is, or if the rounded time is past the expiry.

**Provisional answers**
- An Instant or an Elapsed is provisional exactly if it comes from a provisional instant or a text with the mark, or involves a civil or smeared time past the expiry. A smeared time is also provisional once any of its smear's windows could have opened for a leap second at the end of the expiry date.
- A refusal is provisional if it refuses a provisional instant, or a text with the mark that isn't malformed. It's also provisional if `convert` refuses an instant that's past this table's expiry.

**Newer tables.** A newer table has the same start and offset, and the same leap seconds and exceptions up to the old expiry. It keeps each smear and its usual window, so if a clock changes its window, add an exception. These promises leave out a very early new window, which is case 3 above.
- On every scale, it accepts an instant that was firm, and reads the same label from a text that gave a firm instant.
- It gives the same label for a firm conversion, the same time for a firm `elapsed`, the same number and words for a firm stamp, and the same rounded time for firm RFC 3339 text.
- A firm refusal stays a refusal, unless it was for an unknown smear. Its reason stays too, except in `elapsed`.
- Among uniform and civil scales, a firm conversion keeps its label and a firm `elapsed` its time, even if the newer table changes or drops the smears.

## What's only tested
Tests check the following, but no proof covers them.
- Which label and scale, or which stamp's number and words, a text is read as, and how anything is printed, apart from what's said above about RFC 3339. The other proofs about `parse` begin once it has them.
- Which characters a smear's name may have.
- Which error or reason a refusal gives, apart from what's said above, and that `convert` refuses a valid instant only if the other scale is unknown or doesn't reach that far.
- That a firm answer is still firm under a newer table.

The tests in tests/model/ also compare labels, stamps, RFC 3339 text, elapsed times and marks with a slow model, on generated tables.

To check the proofs, run `stet prove` in this folder. To run the tests, use `stet test --scripts`.
