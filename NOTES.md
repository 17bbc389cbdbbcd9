# Notes

## Open questions
- **Where is the consortium's own summarizer?** It didn't come with the spec, so legacy/summarizer.py is written from the spec's description. It takes a volume to be a year of twelve issues, and a "small gap" to be one or two issues. An audit only describes the real catalog once the real code is in its place.
- **What formats does the catalog use?** The spec gives none. README.md has the ones chosen here, and the old summarizer has to write the same notation for statements, though it may leave out the years.
- **Do any journals have supplements, or an issue that spans two volumes?** Here every issue has a number in one volume. Declare one that spans volumes in the first of them, and the rest of it as never published.

## Rules that must always hold
1. Expanding a new statement gives exactly the issues that the library holds.
2. An issue that was never published never counts as a gap.
3. A volume is shown as complete only when all of its published issues are present.
4. The audit reports every published issue that an old statement got wrong, and no other.
5. The audit never sends a borrower to a library that doesn't hold the issue.

## Other rules
- A row that isn't a published issue of a declared journal stops the run with no output, since either the row or the pattern is wrong. Every such row is listed.
- An exception that isn't in a journal's periods, or that splits a combined issue, is refused.
- A combined issue is one piece. A row or an old statement that has one of its numbers has all of it.
- An issue that's combined across two periods of a volume has the year of its first part.
- A second copy of an issue changes nothing.
- A range runs on across a change of numbering or series, and across what never appeared.
- Issues before the first that a library holds, or after the last, aren't listed as gaps.
- A pattern's issues count as published whatever today's date is. For a volume in progress, list the issues still to come under `never_published`, or it's never shown as complete and the audit may report them.
- Expanding goes by the numbering alone, and ignores years.
- The audit doesn't report an old statement for listing an issue that never appeared, or for a break where nothing is missing, since neither sends a borrower to the wrong library.
- Journals come in the order of their file, and libraries in order of their names. A library with none of a journal's issues has no statement for it.
- Names and ids are compared exactly, apart from spaces around a CSV cell. Other CSV columns are ignored, even if they share a name. One of the five that's repeated is refused, and so is an unknown field in a pattern.
