# Notes

## Open questions
None.

## Rules that must always hold
1. Expanding a new statement gives exactly the issues that the library holds.
2. An issue that was never published never counts as a gap.
3. A volume is shown as complete only when all of its published issues are present.
4. The audit reports every issue that's out and that an old statement got wrong, and no other. Without `--as-of`, every published issue is out.
5. The audit never sends a borrower to a library that doesn't hold the issue.
6. Every line of an accepted holdings file, apart from the header and blank lines, puts its issue on a shelf.
7. In an accepted pattern, every series between the first and the last has a period, and every volume between a series' first and last belongs to one.
8. The gaps cover exactly the published issues that are missing between the first held and the last. Their ranges pass over nothing in `never_published`, except inside a volume that's wholly missing.
9. A library claims, just once, every skipped or overdue issue of its subscriptions, and never one that's on its shelf, never appeared or isn't out.
10. For accepted input, the month never changes a statement or its gaps, so a volume with issues still to come is never shown as complete.
11. The month comes from `--as-of`, and never from the clock.
12. With `--years`, each statement and each list of gaps has as many ranges as without it, in the same order, and the rules above hold for it too. Without `--years`, no end is written as a year alone.
13. Every year in an accepted `never_published` or `combined` is one that the periods give to its volume.

## Other rules
- A row that isn't a published issue of a declared journal stops the run with no output, since either the row or the pattern is wrong. Every such row is listed, and so is every malformed one. If the header's columns can't be read, only that is reported of its file. `claims` lists the bad rows of both CSV files in one run.
- A line that isn't UTF-8 is listed once, for that alone, whatever else is wrong with it. A patterns file that isn't UTF-8 gets no other message.
- A carriage return inside a cell is a line break too, and is refused.
- Each journal with a mistake in its pattern is listed, with just the first mistake that's found. A field that can't be read, or that's given twice, stops the reading there, and its journal is named. A journal with two ids is named by the first. A file that isn't JSON names no journal.
- An exception that isn't in a journal's periods, or that splits a combined issue, is refused.
- After a series above the first, a volume has to name its own even at the end of the same range, and even once `ser.1:` has been named: `ser.2:v.1-v.2` and `ser.2:v.1, ser.1:v.2, v.3` are both refused.
- A combined issue is one piece. A row or an old statement that has one of its numbers has all of it.
- An issue that's combined across two periods of a volume has the year of its first part, and is due with its last.
- A combined issue has every number from its first to its last, even across a jump in the numbering.
- A second copy of an issue changes nothing.
- A range runs on across a change of numbering or series. In a statement or a `not listed` line, it also runs on across what never appeared.
- The audit also ends a range where the holders change, and at an issue that isn't out. If that's inside a volume, no range has the whole volume, so each `not on the shelf` line breaks at what never appeared there.
- Issues before the first that a library holds, or after the last, aren't listed as gaps.
- In statements and gaps, a pattern's issues count as published whether or not they're out. Don't list issues that are still to come under `never_published`: their volume could be shown as complete, and they'd never be claimed.
- Each period counts the places in a year from its own first issue. So one that starts partway through a year is due from January, unless it gives `months`.
- Issues needn't fall due in order. `[1,12,6]` is accepted, though June then comes after the next year's January. Each issue goes by its own month, and "later" always means later in the numbering.
- A skipped issue is claimed even before it's due, and an issue is still claimed after its subscription has ended.
- Expanding goes by the numbering alone, and ignores years, unless an end is a year alone. Such a range has the issues shown with the years from its first end's to its last's, in any series, as far as an end that gives a volume allows.
- With `--years`, a whole volume's end stays as it is if its year would add a published issue to the range, or drop one. That happens where volumes share a year, or the years go backward. Each end is decided by itself, but a range of one volume is either its year or unchanged.
- A gap's end also stays if its year would take in more of what never appeared (rule 8). A statement's end doesn't stay for that.
- A volume that an open period has yet to plan counts toward its year, so that the month doesn't change what `--years` prints (rule 10).
- Only `statements --years` writes a year alone. One isn't accepted in a pattern or an old statement.
- The audit doesn't report an old statement for listing an issue that never appeared, or for a break where nothing is missing, since neither sends a borrower to the wrong library.
- The stand-in in legacy/ takes a volume to be a year of twelve issues, and glosses over a gap of one or two.
- The audit stops with no report at the first shelf that the old summarizer fails on, and waits for it as long as it takes. `statements` works even if legacy/summarizer.py is broken.
- Journals come in the order of their file, and libraries in order of their names. A library with none of a journal's issues has no statement for it.
- Each further spelling of a library is listed once, at its first row, along with the first spelling. The holdings are read before the subscriptions. White space that's left out, as in `CentralAnnex`, is such a spelling, and so is a zero-width space, or an accent that's typed apart from its letter. Capitals follow Unicode's general rules, which pair ß with SS, but not the Turkish ı with I.
- Journals' ids are compared exactly, apart from spaces around a CSV cell. Other CSV columns are ignored, even if they share a name. A column that's read is refused if it's repeated, and so is an unknown field in a pattern.
