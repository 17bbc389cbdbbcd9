# Notes

## Open questions
None.

## Rules that must always hold
1. Expanding a new statement gives exactly the issues that the library holds.
2. The gaps cover exactly the published issues that are missing between the first held and the last, so an issue that was never published never counts as a gap. Their ranges pass over nothing in `never_published`, except inside a volume that's wholly missing.
3. A volume is shown as complete only when all of its published issues are present.
4. The audit reports every issue that's out and that an old statement got wrong, and no other. Without `--as-of`, every published issue is out.
5. The audit never sends a borrower to a library that doesn't hold the issue.
6. A library claims, just once, every skipped or overdue issue of its subscriptions, and never one that's on its shelf, never appeared or isn't out.
7. Every line of an accepted holdings file, apart from the header and blank lines, puts its issue on a shelf, and loading the file shelves nothing else.
8. In an accepted pattern, every series between the first and the last has a period, every volume between a series' first and last belongs to one, and every year in `never_published` or `combined` is one that the periods give to its volume.
9. The month comes from `--as-of`, and never from the clock. For accepted input it never changes a statement or its gaps, so a volume with issues still to come is never shown as complete.
10. With `--years`, each statement and each list of gaps has as many ranges as without it, in the same order, and the rules above hold for it too.
11. Every row of an accepted subscriptions file is kept, and loading the file adds no other.
12. Loading subscriptions never changes a shelf.

## Other rules
**Patterns**
- Each journal with a mistake in its pattern is listed, with just the first mistake that's found. A field that can't be read, or that's given twice, stops the reading there. A journal with two ids is named by the first. A file that isn't JSON names no journal, and one that isn't UTF-8 gets no other message.
- An exception that isn't in a journal's periods, or that splits a combined issue, is refused.
- A combined issue is one piece, with every number from its first to its last, even across a jump in the numbering. A row or an old statement that has one of its numbers has all of it. If it's combined across two periods of a volume, it has the year of its first part.
- Each period counts the places in a year from its own first issue. So one that starts partway through a year is due from January, unless it gives `months`.
- Issues needn't fall due in order. `[1,12,6]` is accepted, though June then comes after the next year's January. Each issue goes by its own month, and "later" always means later in the numbering.

**CSV files**
- A bad row stops the run with no output, and every bad row is listed, in both files for `claims`. A row is bad if it's malformed, or if it isn't a published issue of a declared journal, since then either the row or the pattern is wrong. A carriage return inside a cell counts as a line break. A line that isn't UTF-8 is listed once, for that alone. If the header's columns can't be read, only that is reported of its file.
- The columns may come in any order. One that's read is refused if it's repeated, and the others are ignored, even if they share a name.
- A second copy of an issue changes nothing.
- Journals' ids are compared exactly, apart from the spaces around a cell.
- Each further spelling of a library is listed once, at its first row, along with the first spelling. The holdings are read before the subscriptions. White space that's left out, as in `CentralAnnex`, is such a spelling, and so is a zero-width space, or an accent that's typed apart from its letter. Capitals follow Unicode's general rules, which pair ß with SS, but not the Turkish ı with I.

**Statements**
- Journals come in the order of their file, and libraries in order of their names. A library with none of a journal's issues has no statement for it.
- A range runs on across a change of numbering or series. In a statement or a `not listed` line, it also runs on across what never appeared.
- In statements and gaps, a pattern's issues count as published whether or not they're out. If one that's still to come is listed under `never_published`, its volume can be shown as complete, and it's never claimed.
- After a series above the first, a volume has to name its own even once `ser.1:` has been named, so `ser.2:v.1, ser.1:v.2, v.3` is refused. A year alone is refused too, in a pattern or an old statement.
- With `--years`, a range with a year alone has the issues shown with the years from its first end's to its last's, in any series, as far as an end that gives a volume allows. Any other range goes by the numbering alone. So a whole volume's end stays as it is if its year would add a published issue to the range or drop one, counting the volumes that an open period has yet to plan (rule 9). A gap's end, but not a statement's, also stays if its year would take in more of what never appeared (rule 2). Each end is decided by itself, but a range of one volume within one year is either that year or unchanged.

**The audit and claims**
- The audit doesn't report an old statement for listing an issue that never appeared, or for a break where nothing is missing, since neither sends a borrower to the wrong library.
- The audit ends a range where the holders change, and at an issue that isn't out. If that's inside a volume, no range has the whole volume, so each `not on the shelf` line breaks at what never appeared there.
- The audit stops with no report at the first shelf that the old summarizer fails on, and waits for it as long as it takes. `statements` works even if legacy/summarizer.py is broken.
- The stand-in in legacy/ takes a volume to be a year of twelve issues, and glosses over a gap of one or two.
- A skipped issue is claimed even before it's due, and an issue is still claimed after its subscription has ended.
