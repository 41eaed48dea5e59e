# Notes

## Open questions about the spec
- **Is the expiry date itself past the expiry?** Here it is. A table expires at the UTC midnight that begins that date, as the published leap-seconds.list does. Marking a day too many is safer than a day too few.
- **Does "never reverses" allow a tie?** Here it does, on smeared scales alone. A clock that shows 86,400 seconds while 86,401 pass has to give some neighboring nanoseconds one label.
- **Is 23:59:60 past the expiry a label that "never existed"?** Nobody knows yet. Unless the table lists it, it's refused, and the refusal is marked provisional.
- **What shape is a smear?** The spec doesn't say. Here it's linear.

## Rules that must always hold
1. If I convert between uniform and civil time and back, I get the same nanosecond.
2. No conversion ever reverses the order of two of my instants.
3. The time between two instants counts every leap second between them, once.
4. A label that never existed is refused, and one that did is read and printed as it was.
5. Any answer that depends on dates past my table's expiry is marked provisional, so a newer table never changes an unmarked answer.
6. A smeared clock agrees with civil time outside its windows, and never jumps inside one.
