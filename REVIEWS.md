# Reviews

## 2027-01-08, at 497075c
**No bug found.** No statement, gap, finding or claim was false for the pattern and the rows that were given. One sentence of NOTES.md doesn't match the program (question 2).

### What was tried
- `--years` on 4,000 random journals (11,490 rows), read back by a separate reader. They had shared, skipped and backward years, volumes that span periods, several series, open periods and what never appeared. Every statement and list of gaps had exactly the right issues, in as many ranges as without the option. Five `--as-of` months gave the same bytes.
- CSV with byte-order marks, CRLF, bare CR, other encodings, look-alike columns, short and long rows, odd numbers and names, and a file given twice over or cut short. JSON with repeated keys, nulls and the largest numbers. Each was read rightly or refused, apart from questions 4 and 9.
- Misspelled, repeated and misplaced options, input from a pipe, a full or closed output, and the program reached through a link.
- Subscriptions that overlap or last one month, and volumes that run from September to June.
- A million volumes in one year, a million numbers in one volume, 100,000 series, 30,000 journals and 3,000 libraries. `statements` took at most 3 s, and `audit` at most 15 s.

### For the owner to decide
Each of these was seen in the built program.

1. **`--years` departs from the ticket where volumes share a year** (the open question in NOTES.md). With two volumes a year from 1990, a library with only v.3 gets `v.3(1991)`, where the ticket's wording gives `1991`. That would claim v.4, against SPEC.md, so the departure looks right. But the public list still has some volume numbers. It has one too where no reader would be sent to the wrong library: if v.4 never appeared, a missing v.3 is the gap `v.3(1991)`.
2. **A single volume can be half shortened.** NOTES.md says that "a range of one volume is either its year or unchanged". Declare v.5:no.1 for 1994, and v.5:no.2 and v.6 for 1995. A library with just v.5 gets `1994-v.5(1995)`. That's true of its shelf, and src/years.tests expects it, so it's probably the sentence that should change: it only holds for a volume that lies in one year.
3. **A slip in a pattern's years or series now makes a false public statement.** Volumes can't be skipped, but years and series can. With v.1-2 from 1990 and v.3-4 from 2092, a slip for 1992, a full shelf is `1990-2093`. With series 1 for 1990-1991, series 3 for 2010-2011 and series 2 forgotten, a library with none of series 2 gets `1990-2011` and no gaps. Nothing warns of either, unless some library has a row for series 2.
4. **A misspelled library is a second library.** One row for `Centrl` leaves a false gap at Central, which then claims the issue, with `Centrl` under `held_by`. README.md says so. The same goes for names that look alike on a screen: `St John's` and `St John’s`, or `Central` with a soft hyphen or a left-to-right mark in it.
5. **A year alone is the volume's year, and not the year on each cover.** With `"months": [9,12,3,6]` from 2024, a library with only v.2 gets `2025`. It lacks March and June 2025, which are in v.1, and has March and June 2026.
6. **An old statement's range that runs backward lists nothing, without a warning.** If the real summarizer writes `ser.2:v.1-v.2`, the second end is read as series 1. A library that has both volumes is then reported as `not listed` for them. The stand-in never writes this, so check it when the real code goes in. A wrong year in an old statement isn't reported either.
7. **A year in `never_published` isn't checked.** If v.2 is for 1991, `v.2(1992)`, a slip for v.3, is accepted. A library that lacks v.2 then has no gap, unless some library has a row for it. Likewise, issues that are listed there before they're due make a volume complete, as NOTES.md warns: a quarterly's no.1-2 is `2026` in May 2026.
8. **Claims can be for issues that aren't due.** A row for v.2:no.4 of a quarterly from 2026, a slip for v.1, is accepted in February 2026. It makes six `skipped` claims, due as late as July 2027. And a period that starts partway through a year is due from January unless it gives `months`, so its first issue is `overdue` in March. NOTES.md has both rules.
9. **A subscriptions file that's cut off after its last comma is accepted,** and that subscription is then still running. A last line needs no line ending, so nothing shows the cut.
10. **A gap runs across an undeclared jump in the numbers,** as in `v.1:no.4-101(1990)` for two missing issues. README.md says so, and how to avoid it.
