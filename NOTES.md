# Notes

## Open questions
- **Where is the consortium's own summarizer?** It didn't come with the spec, so legacy/summarizer.py is written from the spec's description. It takes a volume to be a year of twelve issues, and a "small gap" to be one or two issues. An audit only describes the real catalog once the real code is in its place.

## Rules that must always hold
1. Expanding a new statement gives exactly the issues that the library holds.
2. An issue that was never published never counts as a gap.
3. A volume is shown as complete only when all of its published issues are present.
4. The audit reports every published issue that an old statement got wrong, and no other.
5. The audit never sends a borrower to a library that doesn't hold the issue.
