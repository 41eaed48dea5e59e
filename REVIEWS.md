# Reviews

The owner has since decided questions 1 to 7 below, and NOTES.md has the rules.

## 2027-01-07, at 3998692
**No bug was found.**

### What was tried
- About 1,150,000 calls of `parse`, `convert`, `elapsed`, `stamp` and `rfc3339`, on 7,200 generated tables, against a separate model in exact fractions. Every answer, its mark and every refusal's reason agreed. The tables had removed seconds, leap seconds on neighboring days, windows from 0 to 2^32 - 1 seconds, exceptions, the extreme offsets, and the years 0 and 9999. The times were at and beside window edges, midnights, the start, the expiry and rounding ties, in any zone, and about a fifth of the texts were then damaged.
- About 200,000 unmarked answers and refusals, again under a newer table. None changed or gained a mark, except where an `elapsed` was given a text that had been read provisionally, and that the newer table refused.
- A leap second and an exception on each of 3,652,425 days, shuffled, with 200,000 texts written (4 s). Also 500,000 smears, one leap second listed 3,000,000 times, and texts of 20 MB (each under 1 s).
- README.md's example from another project, by `stet add`, the demo, and a sample of the ticket's cases.

### For the owner to decide
These use README.md's table unless they say otherwise.

1. **Checking a stamp's label again drops its mark, and can leave it a second off.** `unix 1798761599.5 UTC later` is read as `2026-12-31T23:59:59.5 UTC (provisional)`. If a newer table has a leap second that day, `newer.instant(stale.label, stale.scale)` gives the same label unmarked, while `newer.parse` of the stamp gives `23:59:60.5`. `mjd 61405.75 UTC` is left 0.75 s off in the same way. README.md offers that call only for an observed label, but an Instant doesn't show whether it came from a stamp. Is a warning in README.md enough?
2. **Provisional RFC 3339 text isn't RFC 3339.** This is the open question in NOTES.md. `2027-01-07T11:00:00Z` with 3 decimals prints as `2027-01-07T11:00:00.000Z (provisional)`. So an export that prints its answers works until the day that its table expires, and then a database refuses every row. Text from `without_mark()` has no sign of doubt.
3. **A number of decimals outside 0 to 9 stops the caller.** `leaps.rfc3339(instant, n)` compiles with a plain Int, and panics if it's 10. Only `Decimals.of(n)` avoids that. Should it be a `Refusal`?
4. **A malformed stamp gets advice for another form.** `unix 1483228800 utc` and `unix 1.1234567891 TAI` both print "expected a date, a time and a scale, as in 2016-12-31T23:59:60.5 UTC".

Two gaps that the owner has already settled still give a wrong answer with no mark, as NOTES.md says:
- `2026-06-27T23:00:00 smeared:cloud` is 23:00:00 UTC. It becomes 23:00:00.479166667 if a newer table has a leap second on 2026-06-28, smeared over the two days before it.
- Take a clock that usually smears for 1,000 s after midnight, but smeared 2016-12-31 from noon to noon. With a table that starts on 2017-01-01, its 01:00:00 that day is 01:00:00 UTC. The true time is 00:59:59.541666667.

## 2027-01-07, again, at ef400a2
**No bug was found.** This review looked where the one above didn't.

### What was tried
- **Instants given to another table, and refusals' marks.** About 460,000 calls on 2,500 pairs of unrelated tables, with different starts, offsets, leap seconds, smears and expiries. Every answer agreed with a model in exact fractions, and so did the reason and mark of all 96,000 refusals. The model was written after reading the code, so it could share a misreading of the spec.
- **Someone else's answers.** About 114,000 conversions, GPS weeks and RFC 3339 texts, with a table from the published leap-seconds.list, agreed with the C library's `right/` time zones. They included each second around all 27 leap seconds, on UTC and in five other zones.
- **Bad tables.** Of 200,000 generated tables, 124,000 broke a rule. Just those were refused, and each message named a real fault, with the right date or smear.
- **`Label` by itself.** About 113,000 calls of `parse`, `of` and `from_count`. They covered one-character changes at each place in seven texts, a second 60 in every zone, and the extremes of Int and i128.
- **Other builds.** All of the above gave the same output from a plain, a `--dev`, a `--min` and a JavaScript build. `stet release` passes.
- **Callers.** Code outside can't change an Instant's label or mark. 64 tasks can use one table. 500,000 leap seconds take 0.2 s in each of four orders, and 100,000 smears with 100,000 conversions among them take 0.4 s.

### For the owner to decide
The four questions above are still open.

5. **Dates copied from leap-seconds.list give wrong answers with no mark.** That list dates each leap second by the day after it, as in `1 Jan 2017`, and a `Leap` wants the day before. Such a table is accepted, since a leap second may end any day. It then refuses `2016-12-31T23:59:60Z`, accepts `2017-01-01T23:59:60Z`, and converts `2017-01-01T12:00:00Z` to `12:00:36 TAI`, where the true time is `12:00:37`. If the list's first row, `1 Jan 1972`, is taken for a leap second too, later times are a second off for good: `2020-01-01T00:00:00Z` becomes `00:00:38 TAI`. README.md says which date a `Leap` has, but not that the usual source differs. Should it warn, or should a leap second on the first of a month be refused?
6. **Two conversions in a row can reverse an order, by a nanosecond.** Take README.md's table, with a second smear `other` of 36,000 s on each side of midnight. Convert `2016-12-31T23:50:03.2875615 UTC` to `cloud`, then to `other`, and back to UTC. It ends at `23:50:03.287561498`, which is before `23:50:03.287561499`, though it began after. Each step keeps rule 2, since the first makes the tie that's allowed, and the second splits it. Should README.md say to convert from the original each time?
7. **A table may start before 1972.** With a start of 1970-01-01 at 10 s, which a user might choose so that every Unix stamp is read, `unix 0 UTC` converts to `1970-01-01T00:00:10 TAI` with no mark. UTC was about 8 s behind TAI then. NOTES.md says that a real table starts in 1972 or later, but README.md doesn't. Should it?
