# Notes

## Open questions about the spec
- **Is the expiry date itself past the expiry?** Here it is. A table expires at the UTC midnight that begins that date, as the published leap-seconds.list does. Marking a day too many is safer than a day too few.
- **Does "never reverses" allow a tie?** Here it does, on smeared scales alone. A clock that shows 86,400 seconds while 86,401 pass has to give some neighboring nanoseconds one label.
- **Is 23:59:60 past the expiry a label that "never existed"?** Nobody knows yet. Unless the table lists it, it's refused, and the refusal is marked provisional.
- **May a smear's window open more than a day before midnight?** Here it may, and that leaves one hole in rule 5. If a newer table adds such a window, opening sooner than any that the smear had, the older table couldn't have known how far to mark. Unmarked smeared answers just before its expiry can then change, by up to a second. Refusing such windows would close the hole, but would rule out a smear that lasts a week.
- **Which window did a clock use for a leap second just before the table's start?** Here it's the smear's usual one. If the clock used a longer one, the table has to start early enough to list that leap second and its exception, or the first hours can be off by up to a second.
- **Is `Label.count` a conversion that has to keep order?** Here it isn't. It's Unix time, so it puts 23:59:60.9 after 00:00:00.1. It could instead return none for a second 60, which would change its type for callers.
- **What shape is a smear?** The spec doesn't say. Here it's linear.

## Rules that must always hold
1. If I convert between uniform and civil time and back, I get the same nanosecond.
2. No conversion ever reverses the order of two of my instants.
3. The time between two instants counts every leap second between them, once.
4. A label that never existed is refused, and one that did is read and printed as it was.
5. Any answer that depends on dates past my table's expiry is marked provisional, so a newer table never changes an unmarked answer.
6. A smeared clock agrees with civil time outside its windows, and never jumps inside one.

## Other rules
- Civil time begins at the table's start. Only whole leap seconds are covered, so a real table starts in 1972 or later.
- A leap second may end any day, but only one a day, and none before the start. One on or after the expiry date is a guess, which is used and marked.
- A smeared scale begins as long after the table's start as its usual window reaches past midnight, since it might be finishing a leap second that the table doesn't have.
- If a smear's windows begin more than a day before midnight, it turns provisional before the expiry: at the earliest time that it could begin on a leap second at the end of the expiry date.
- A smear applies to every leap second in the table. Its windows may touch but not overlap, and each has to last at least a second, both on the clock and in real time.
- A smear with no seconds before midnight runs straight through a removed 23:59:59, and so is a second behind UTC as its window begins.
- A smear's name has only ASCII letters, digits, `-`, `_` and `.`, and no two are the same. An exception has to be for a date that has a leap second.
- Converting an instant to its own scale leaves its label alone.
- A refusal for an unknown smear isn't marked for that alone, though a newer table might add the smear.
- If `elapsed` would refuse both instants, it gives the first one's refusal.
- An instant is checked again by each table that it's given to.
- Text with neither a scale nor a zone is refused, and so is a fraction finer than a nanosecond. A zone is taken off as it's read, and isn't printed.
- A date or time that no table could accept, such as February 30 or a second 60 that isn't at 23:59 once its zone is off, is refused as malformed.
