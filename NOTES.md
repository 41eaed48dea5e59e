# Notes

## Open questions about the spec
None.

## Rules that must always hold
1. If I convert between uniform and civil time and back, I get the same nanosecond.
2. No conversion ever reverses the order of two of my instants.
3. The time between two instants counts every leap second between them, once.
4. A label that never existed is refused, and one that did is read and printed as it was.
5. Any answer that depends on dates past my table's expiry is marked provisional, so a newer table never changes an unmarked answer.
6. A smeared clock agrees with civil time outside its windows, and never jumps inside one.
7. A stamp that's written reads back, with the same table, as the same nanosecond with the same mark.
8. Within one form and scale, a later instant never gets a smaller number, except from `earlier` to `later` within one repeated second. A stamp that could name two instants is never guessed at.
9. A newer table never changes an unmarked stamp, read or written, within the limit that README.md gives.
10. RFC 3339 text always has exactly the number of decimals that I asked for.
11. With 9 decimals, it reads back, with the same table, as the same nanosecond that converting to UTC gives.
12. A table with a leap second dated the first of a month is never accepted.

## Rules that the owner has settled
- The expiry date is itself past the expiry. A table expires at the UTC midnight that begins that date, as the published leap-seconds.list does.
- Rule 2 allows a tie, on smeared scales alone. A clock that shows 86,400 seconds while 86,401 pass has to give some neighboring nanoseconds one label.
- A 23:59:60 past the expiry is refused unless the table lists it, and the refusal is marked provisional.
- A smear's window may open more than a day before midnight, which leaves one hole in rules 5 and 9. If a newer table adds such a window, opening sooner than any that the smear had, unmarked smeared answers just before the old expiry can change, by up to a second.
- A clock is taken to have used its usual window for a leap second just before the table's start. If it used a longer one, the table has to start early enough to list that leap second and its exception, or the first hours can be off by up to a second.
- `Label.count` isn't a conversion, and needn't keep order. It puts 23:59:60.9 after 00:00:00.1.
- A smear is linear.
- The last Unix second of a day past the expiry isn't ambiguous if the table lists no leap second for it. It's read as 23:59:59, even with `later`, and is marked provisional, since a newer table may find that it was repeated.
- A stamp in days is judged after it's rounded, so one that rounds up to midnight is accepted or refused as that midnight is. A UTC day before the table's start is taken to have 86,400 seconds for that.
- A table is the caller's word, even if it starts before 1972, when UTC didn't move in whole seconds. Those answers follow the table, and aren't historical or marked.
- Rule 2 is about one conversion. Roundings add up over a trip through several smears, which can put an instant before one that it followed, so a caller converts from the original observation each time.
- Provisional RFC 3339 text prints its mark after the `Z`, and a caller may ask for the bare text, with `without_mark()`.
- A number of decimals outside 0 to 9 is the caller's error, and isn't a refusal.
- A label that a caller tags again counts as observed, so README.md's warning about labels read from stamps is enough.

## Other rules
- Civil time begins at the table's start.
- A leap second may end any day but the first of a month, with only one a day, and none before the start. One on or after the expiry date is a guess, which is used and marked.
- A table with several faults is refused for any one of them.
- A smeared scale begins as long after the table's start as its usual window reaches past midnight, since it might be finishing a leap second that the table doesn't have.
- If a smear's windows begin more than a day before midnight, it turns provisional before the expiry: at the earliest time that it could begin on a leap second at the end of the expiry date.
- A smear applies to every leap second in the table. Its windows may touch but not overlap, and each has to last at least a second, both on the clock and in real time.
- A smear with no seconds before midnight runs straight through a removed 23:59:59, and so is a second behind UTC as its window begins.
- A smear's name has only ASCII letters, digits, `-`, `_` and `.`, and no two are the same. An exception has to be for a date that has a leap second.
- Converting an instant to its own scale leaves its label alone.
- A refusal for an unknown smear isn't marked for that alone, though a newer table might add the smear.
- If `elapsed` would refuse both instants, it gives the first one's refusal.
- An instant is checked again by each table that it's given to.
- Text with neither a scale nor a zone is refused, and so is a fraction finer than a nanosecond. A zone is taken off as it's read, and isn't printed.
- A date or time that no calendar or clock has, such as February 30 or a second 60 that isn't at 23:59 once its zone is off, is refused as malformed.
- Reading a time treats the first of a month like any day with no leap second. Its 23:59:60 is refused as no such label, and is marked past the expiry, though no newer table could list it.
- Every malformed text gets one message, which has a readable example of a time and of each form of stamp.
- A stamp's words are case-sensitive. Its numbers may have leading zeros, and `-0` is 0 wherever a minus is allowed.
- A stamp that's outside the years 0 to 9999 is out of range even if its smear is unknown. A week's seconds from 604,800 up are malformed, however many digits they have.
- A refusal as out of range is marked if a leap second past the expiry could bring the stamp into range. That only happens to UTC days that are half a nanosecond short of the year 10000.
- RFC 3339 text is rounded to a label that existed, as rule 4 asks. So it can round up into an inserted 23:59:60, and it skips a removed 23:59:59.
- RFC 3339 text that rounds up to the expiry's midnight is marked, as that midnight is. An instant just before the table's start is refused, even if it would round up to the start.
- Refusing RFC 3339 text that would round into the year 10000 is always marked, since the last day of 9999 is past any table's expiry.
