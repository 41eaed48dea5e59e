# Notes

## Open questions about the spec
None.

## Rules that must always hold
1. I get the same nanosecond back if I convert between uniform and civil time and back, or if I write an instant and read it with the same table. A stamp also keeps its mark. RFC 3339 text needs 9 decimals, and gives the nanosecond that converting to UTC does.
2. My instants keep their order. No single conversion reverses two of them, though they may tie on a smeared scale. Within one form and scale, a later instant never gets a smaller stamp, except from `earlier` to `later` within one repeated second.
3. The time between two instants counts every leap second between them, once.
4. A label that never existed is refused, and one that did is read and printed as it was. A stamp that could name two instants is never guessed at.
5. Any answer that depends on dates past my table's expiry is provisional. So a newer table never changes a firm answer, including a stamp that's read or written, within the limit that README.md gives.
6. A smeared clock agrees with civil time outside its windows, and never jumps inside one.
7. RFC 3339 text always has exactly the number of decimals that I asked for.
8. A table with a leap second dated the first of a month is never accepted.

## Other rules
**Tables**
- A table with several faults is refused for any one of them.
- A smear's name has only ASCII letters, digits, `-`, `_` and `.`.
- A smear's windows may touch. The second that each has to last is both on the clock and in real time.

**Instants**
- An instant is checked again by each table that it's given to.
- Converting an instant to its own scale leaves its label alone.
- A 23:59:60 UTC past the expiry is refused as no such label unless the table lists it. The refusal is provisional, even on the first of a month.
- A refusal for an unknown smear isn't provisional for that alone, though a newer table might add the smear.
- If `elapsed` would refuse both instants, it gives the first one's refusal.
- A smear with no seconds before midnight runs straight through a removed 23:59:59, and so is a second behind UTC as its window begins.

**Text**
- Text with neither a scale nor a zone is malformed, and so is a fraction finer than a nanosecond. A zone is taken off as it's read, and isn't printed.
- A date or time that no calendar or clock has, such as February 30 or a second 60 that isn't at 23:59 once its zone is off, is malformed.
- Every malformed text gets one message, which has a readable example of a time and of each form of stamp.
- Refusing RFC 3339 text that would round into the year 10000 is always provisional, since the last day of 9999 is past any table's expiry.

**Stamps**
- A stamp's words are case-sensitive. Its numbers may have leading zeros, and `-0` is 0 wherever a minus is allowed.
- The last Unix second of a day past the expiry isn't ambiguous if the table lists no leap second for it. It's read as a provisional 23:59:59, even with `later`.
- A stamp in days is judged after it's rounded, so one that rounds up to midnight is accepted or refused as that midnight is. A UTC day before the table's start is taken to have 86,400 seconds for that.
- A stamp that's outside the years 0 to 9999 is out of range even if its smear is unknown. A week's seconds from 604,800 up are malformed, however many digits they have.
- Refusing a stamp as out of range is provisional if a leap second past the expiry could bring it into range. That only happens to UTC days that are half a nanosecond short of the year 10000.
