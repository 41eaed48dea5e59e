# Notes

## Open questions about the spec
- **Is the expiry date itself past the expiry?** Here it is. A table expires at the UTC midnight that begins that date, as the published leap-seconds.list does. Marking a day too many is safer than a day too few.
- **Does "never reverses" allow a tie?** Here it does, on smeared scales alone. A clock that shows 86,400 seconds while 86,401 pass has to give some neighboring nanoseconds one label.
- **Is 23:59:60 past the expiry a label that "never existed"?** Nobody knows yet. Unless the table lists it, it's refused, and the refusal is marked provisional.
- **What if a newer table gives a smear a wider window than any it had?** The older table couldn't have known how far to mark. So rule 5 takes a smear's new exceptions to reach no further from midnight than its old windows did. A wider one can change unmarked smeared answers just before the old expiry, and refuse ones just after the start.
- **What shape is a smear?** The spec doesn't say. Here it's linear.

## Rules that must always hold
1. If I convert between uniform and civil time and back, I get the same nanosecond.
2. No conversion ever reverses the order of two of my instants.
3. The time between two instants counts every leap second between them, once.
4. A label that never existed is refused, and one that did is read and printed as it was.
5. Any answer that depends on dates past my table's expiry is marked provisional, so a newer table never changes an unmarked answer.
6. A smeared clock agrees with civil time outside its windows, and never jumps inside one.

## Other rules
- Civil time begins at the table's start. Only whole leap seconds are covered, so a real table starts in 1972 or later.
- A leap second may end any day, but only one a day, and none before the start. One on or after the expiry date is a guess, which is used and marked.
- A smeared scale begins as long after the table's start as its windows reach past midnight, since it might be finishing a leap second that the table doesn't have. If only the window for a guessed leap second reaches that far, the refusal is marked provisional.
- If a smear's windows begin more than a day before midnight, it turns provisional before the expiry: at the earliest time that it could begin on a leap second at the end of the expiry date.
- A smear applies to every leap second in the table. Its windows may touch but not overlap, and each has to last at least a second, both on the clock and in real time.
- A smear with no seconds before midnight runs straight through a removed 23:59:59, and so is a second behind UTC as its window begins.
- A smear's name has only ASCII letters, digits, `-`, `_` and `.`, and no two are the same. An exception has to be for a date that has a leap second.
- Converting an instant to its own scale leaves its label alone.
- A refusal for an unknown smear isn't marked for that alone, though a newer table might add the smear.
- If `elapsed` would refuse both instants, it gives the first one's refusal.
- An instant is checked again by each table that it's given to.
- Text with neither a scale nor a zone is refused, and so is a fraction finer than a nanosecond. A zone is taken off as it's read, and isn't printed.
