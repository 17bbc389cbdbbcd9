# holdings

Condenses the journal issues that each library holds into a catalog statement, using each journal's declared publishing pattern. It replaces a Python summarizer that assumes twelve issues a year and glosses over small gaps, and it can run that summarizer to report where borrowers were sent to the wrong library.

## Running it
Build it with `stet build`, which needs Python 3.11 and a C compiler. That writes tmp/main, and the folder main.foreign, which has to stay beside it.

    tmp/main statements sample/journals.json sample/holdings.csv

prints each library's new statement and its gaps, as [CSV](sample/statements.csv). A statement looks like `v.1(1990)-v.3(1992), v.4:no.2-7/8(1993), ser.2:v.1(2001)`. A volume with no issue numbers is complete, and each comma is a real gap.

    tmp/main audit sample/journals.json sample/holdings.csv

expands the old and the new statements back into issues, and reports each difference. The [report](sample/audit.txt) begins:

    Estuary Studies (estuary) at Marine
      old: v.1, ser.2:v.1:no.1-4
      new: v.1:no.1-6(1990), v.1:no.9-12(1990), ser.2:v.1:no.1(1995), ser.2:v.1:no.4(1995)
      not on the shelf: v.1:no.7/8(1990); send borrowers to Central
      not on the shelf: ser.2:v.1:no.2(1995); send borrowers to Central
      not on the shelf: ser.2:v.1:no.3(1995); no library holds it

It exits with 1 if the audit found a wrong statement, with 2 for a mistake in the input, and with 3 if the old summarizer failed or output was lost.

The old summarizer is legacy/summarizer.py, and it runs in a sandbox. **It's written from the spec's description.** To audit a real catalog, put the consortium's code there, and fit the call in src/old_summarizer.py to it.

## The input
**Holdings** are CSV, with a row for each issue on a shelf, and the columns `library`, `journal`, `series`, `volume` and `number`. An empty series is the first, and a combined issue's number is written as `7/8`.

**Patterns** are a JSON list, as in [sample/journals.json](sample/journals.json).

| A journal has | |
|-|-|
| `id`, `title` | The holdings name a journal by its id. |
| `periods` | Runs of volumes that were planned alike, in order. Start a new one at each change of frequency or numbering. |
| `combined` | Optional. Issues that were combined just once, by first and last number: `["v.4:no.1/3"]`. |
| `never_published` | Optional. What never appeared: `["v.2:no.3-5", "v.6-v.8"]`. |

| A period has | |
|-|-|
| `first_volume`, `last_volume`, `first_year` | |
| `issues_per_volume` | A combined issue counts once for each of its numbers. |
| `volumes_per_year` | 1 by default. |
| `series` | 1 by default. Raise it where the volume numbers start again. |
| `numbering` | `"restarts"` in each volume, which is the default, or `"continuous"`. |
| `first_number` | The number of the period's first issue. It's 1 by default, even if the numbering is continuous. |
| `combined` | Optional. The places that are combined in every volume: `["7/8"]` for the seventh and eighth. |

## What's proved
- A new statement's ranges expand to exactly the issues that the library holds.
- Issues that are declared as never published are left out of a journal's published issues, and no others are. Two held issues with no published issue between them are in one range. The gaps cover exactly the published issues that are missing between the first one held and the last, and no gap is empty.
- A volume that a range names without issue numbers, or passes over, has all of its published issues on the shelf.
- The audit's findings cover exactly the published issues on which the two expanded statements disagree. A finding for an issue that isn't on the shelf names every library whose new statement lists it, and no other.

**Checked on every run:** the text of each new statement is read back and expanded, and the program stops if that isn't what the library holds.

**Only tested:** reading the two files, working out the issues from periods and combined issues, writing and reading the notation, the years, the printed CSV and report with its totals, and the Python. test/consortium.py compares both commands with a separate model, on 300 made-up journals and 150 volumes of a daily.

On ten million rows, `statements` took 3 seconds and `audit` took 15, in about 220 MB. Every issue that a pattern declares is kept in memory.
