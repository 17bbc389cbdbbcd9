# Reviews

## 2027-01-08, at 497075c
**No bug found.** No statement, gap, finding or claim was false for the pattern and the rows that were given. One sentence of NOTES.md doesn't match the program (question 2).

### What was tried
- `--years` on 4,000 random journals (11,490 rows), read back by a separate reader. They had shared, skipped and backward years, volumes that span periods, several series, open periods and what never appeared. Every statement and list of gaps had exactly the right issues, in as many ranges as without the option. Five `--as-of` months gave the same bytes.
- CSV with byte-order marks, CRLF, bare CR, other encodings, look-alike columns, short and long rows, odd numbers and names, and a file given twice over or cut short. JSON with repeated keys, nulls and the largest numbers. Each was read rightly or refused, apart from questions 4 and 9.
- Misspelled, repeated and misplaced options, input from a pipe, a full or closed output, and the program reached through a link.
- Subscriptions that overlap or last one month, and volumes that run from September to June.
- A million volumes in one year, a million numbers in one volume, 100,000 series, 30,000 journals and 3,000 libraries. `statements` took at most 3 s, and `audit` at most 15 s.

### For the owner to decide
Each of these was seen in the built program.

1. **`--years` departs from the ticket where volumes share a year** (the open question in NOTES.md). With two volumes a year from 1990, a library with only v.3 gets `v.3(1991)`, where the ticket's wording gives `1991`. That would claim v.4, against SPEC.md, so the departure looks right. But the public list still has some volume numbers. It has one too where no reader would be sent to the wrong library: if v.4 never appeared, a missing v.3 is the gap `v.3(1991)`.
2. **A single volume can be half shortened.** NOTES.md says that "a range of one volume is either its year or unchanged". Declare v.5:no.1 for 1994, and v.5:no.2 and v.6 for 1995. A library with just v.5 gets `1994-v.5(1995)`. That's true of its shelf, and src/years.tests expects it, so it's probably the sentence that should change: it only holds for a volume that lies in one year.
3. **A slip in a pattern's years or series now makes a false public statement.** Volumes can't be skipped, but years and series can. With v.1-2 from 1990 and v.3-4 from 2092, a slip for 1992, a full shelf is `1990-2093`. With series 1 for 1990-1991, series 3 for 2010-2011 and series 2 forgotten, a library with none of series 2 gets `1990-2011` and no gaps. Nothing warns of either, unless some library has a row for series 2.
4. **A misspelled library is a second library.** One row for `Centrl` leaves a false gap at Central, which then claims the issue, with `Centrl` under `held_by`. README.md says so. The same goes for names that look alike on a screen: `St John's` and `St John’s`, or `Central` with a soft hyphen or a left-to-right mark in it.
5. **A year alone is the volume's year, and not the year on each cover.** With `"months": [9,12,3,6]` from 2024, a library with only v.2 gets `2025`. It lacks March and June 2025, which are in v.1, and has March and June 2026.
6. **An old statement's range that runs backward lists nothing, without a warning.** If the real summarizer writes `ser.2:v.1-v.2`, the second end is read as series 1. A library that has both volumes is then reported as `not listed` for them. The stand-in never writes this, so check it when the real code goes in. A wrong year in an old statement isn't reported either.
7. **A year in `never_published` isn't checked.** If v.2 is for 1991, `v.2(1992)`, a slip for v.3, is accepted. A library that lacks v.2 then has no gap, unless some library has a row for it. Likewise, issues that are listed there before they're due make a volume complete, as NOTES.md warns: a quarterly's no.1-2 is `2026` in May 2026.
8. **Claims can be for issues that aren't due.** A row for v.2:no.4 of a quarterly from 2026, a slip for v.1, is accepted in February 2026. It makes six `skipped` claims, due as late as July 2027. And a period that starts partway through a year is due from January unless it gives `months`, so its first issue is `overdue` in March. NOTES.md has both rules.
9. **A subscriptions file that's cut off after its last comma is accepted,** and that subscription is then still running. A last line needs no line ending, so nothing shows the cut.
10. **A gap runs across an undeclared jump in the numbers,** as in `v.1:no.4-101(1990)` for two missing issues. README.md says so, and how to avoid it.

## 2027-01-08, at 5b1ae2f
**Three small bugs,** all in how a failed run is reported. No statement, gap, finding or claim was false for the pattern and the rows that were given. This review looked where the one above didn't.

### Bugs, worst first
**A. One byte that isn't UTF-8 hides every bad row, even those of the other file, and no line is named.**

    printf 'library,journal,series,volume,number\nCentral,estuary,,9,1\n' > h.csv
    printf 'library,journal,from,to\nBiblioth\350que,estuary,1990-01,\n' > s.csv
    tmp/main claims sample/journals.json h.csv s.csv --as-of 1995-10

- Right answer: exit 2, listing line 2 of h.csv and line 2 of s.csv. NOTES.md says that every bad or malformed row is listed, and that `claims` lists those of both files in one run. The ticket for `claims` (eb11633) has each refusal name "the option, journal or line to mend". A spreadsheet that's saved in Windows-1252 writes `è` this way.
- The program exits with 2, and says only `s.csv: it isn't UTF-8 text`. It lists the bad row of h.csv once s.csv is converted. One such byte in an ignored `note` column of the holdings gets the same bare message, and hides that file's own bad rows.

**B. A field that's given twice is refused without its journal's name.** Run `statements` with this as the patterns:

    [{"id": "tides", "title": "Tides",
      "periods": [{"first_volume": 1, "last_volume": 2, "first_year": 1990, "issues_per_volume": 4}],
      "never_published": ["v.1:no.2"], "never_published": ["v.2:no.3"]}]

- Right answer: a refusal that names `journal tides`, as for an unknown or mistyped field. NOTES.md says "A field that can't be read stops the reading there, and its journal is named", and that ticket asks the same.
- The program exits with 2, and says `"[0].never_published": appears twice`. That has no id and no line, so in a long file someone has to count the journals from 0.
- A repeat in one journal also takes the name off a mistake in another. If `tides` has `"claim_after": "x"`, and a later journal has `title` twice, the message is just `"[0].claim_after": must be a whole number`.

**C. Some exceptions in the old summarizer are a panic.** This can't happen with the stand-in. Put the following in legacy/summarizer.py, build, and audit the sample:

    import asyncio
    def summarize(pieces): raise asyncio.CancelledError

- Right answer: exit 3, with `estuary at Central: the old summarizer failed: …`. README.md gives 3 for a summarizer that failed, and 101 for a process that was killed.
- The program prints `stopped: Panic at std/foreign.stet:193` and two stack traces, names no journal or library, and exits with 101. `raise GeneratorExit` exits with 101 too.

### What was tried
- `claims` and `audit --as-of` on 6,000 random journals against a separate model, in every month of the year. They had open periods, `months`, numbers from 0, volumes split between periods, journals that never appeared and the largest `claim_after`. All 23,791 claims, and the advice on all 5,618 wrongly stated issues, agreed.
- Replacing the old summarizer and building again, as README.md says to. Summarizers that print, read their input, recurse, keep a database or a thread, take 70 s or write other notations, and stopping an audit that hangs, which left no process behind.
- An empty or misleading environment, another summarizer.py in the current folder, a moved program, 40 audits at once, files in the wrong order, and the program's output as its input.
- Headers with stray marks or 16,384 extra columns, odd spellings of a volume or a month, line numbers after blank and broken lines, and two million bad rows sent to a slow reader. None of those rows was dropped.
- All three commands on a million shelves, and on a daily at 500 libraries with 8 million rows.

### For the owner to decide
Each of these was seen in the built program. The numbers carry on from the list above.

11. **Only legacy/summarizer.py goes into the build.** README.md doesn't say that the real code's other files have to be listed in requirements.txt. A missing module stops the audit with 3. But a summarizer that reads a settings file beside it, if there is one, ran on its defaults, and the audit reported on statements that it doesn't really write. Compare some `old:` lines with the catalog when the real code goes in.
12. **A series doesn't carry over a comma.** `"never_published": ["ser.2:v.2, v.3"]` is accepted, and drops v.3 of series 1. Unless some library has a row for that volume, a library without it gets a statement that runs across it, and a gap for ser.2:v.3. An old statement is read the same way. The notation is consistent, but README.md doesn't warn of it.
13. **The audit's time goes by the number of shelves too,** which README.md's figures don't show. A million shelves of six issues took 37 s in one run and 206 s in a like one, against 17 s on a single core. It followed how slowly this virtual machine passed messages between processes, so it isn't counted as a bug. The 20,000 journals of the slower run took 3.3 GB in every command.
14. **"In order of their names" is by character code:** `Branch 10; Branch 2; Zoology; annex; École`. Is that the order that staff expect?
15. **Names go into the CSV as they are.** A library named `Law; Annex` reads as two under `held_by`, and one named `=1+1` is written unescaped, which a spreadsheet can take for a formula.
