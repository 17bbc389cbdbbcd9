# holdings

A library catalog doesn't list each issue of a journal. It shows a short *holdings statement*, such as `v.1(1990)-v.3(1992)`, and borrowers choose a library by it. This program writes those statements for a consortium of libraries, from a list of the issues on their shelves.

It replaces a Python summarizer that assumes twelve issues a year and glosses over small gaps. This program goes by each journal's *pattern*, a short description of what the journal published: its volumes, their years and issues, and any issues that were combined or never appeared.

It has three commands:
- `statements` prints each library's statement and its gaps. This is the main job.
- `audit` runs the old summarizer, and reports where its statements sent borrowers to the wrong library.
- `claims` lists the issues that each library should claim from a publisher, because they never arrived.

It's proved that a statement stands for exactly the issues on the shelf, that an issue that never appeared is never a gap, and that a volume is only shown as complete if it is. Reading the files, the command line and the wording of the output are only tested. [What's proved](#whats-proved) has the details.

## An example
Build the program with `stet build`, which needs Python 3.11 and a C compiler. That writes tmp/main, and the folder tmp/main.foreign, which has to stay beside it.

Tides is a quarterly with three volumes, from 1990, and no.3 of its second volume never appeared. The holdings have a row for each issue on a library's shelf. Run this in the project's folder:

```sh
cat > tmp/journals.json <<'END'
[{"id": "tides", "title": "Tides",
  "periods": [{"first_volume": 1, "last_volume": 3, "first_year": 1990, "issues_per_volume": 4}],
  "never_published": ["v.2:no.3"]}]
END

cat > tmp/holdings.csv <<'END'
library,journal,series,volume,number
Central,tides,,1,1
Central,tides,,1,2
Central,tides,,1,3
Central,tides,,1,4
Central,tides,,2,1
Central,tides,,2,2
Central,tides,,2,4
Marine,tides,,3,1
Marine,tides,,3,2
Marine,tides,,3,4
END

tmp/main statements tmp/journals.json tmp/holdings.csv
```

It prints:

```csv
journal,library,statement,gaps
tides,Central,v.1(1990)-v.2(1991),
tides,Marine,"v.3:no.1-2(1992), v.3:no.4(1992)",v.3:no.3(1992)
```

A volume with no issue numbers is complete. Central's v.2 is, since its no.3 never appeared. Each comma in a statement is a real gap, like Marine's v.3:no.3. The `gaps` column lists what a library lacks between the first issue that it holds and the last.

## The commands
These run on the larger example in sample/.

### statements
    tmp/main statements sample/journals.json sample/holdings.csv

This prints each library's new statement and its gaps, as [CSV](sample/statements.csv). In a statement, `no.7/8` is one combined issue, and `ser.2:v.1` is the first volume of a second series, where the volume numbers started again.

    tmp/main statements sample/journals.json sample/holdings.csv --years

This prints the [same rows](sample/years.csv) for the public list, which shows whole volumes by their years. So `v.2(1991)-v.4(1993)` becomes `1991-1993`. The other commands refuse the option.

### audit
    tmp/main audit sample/journals.json sample/holdings.csv

This expands the old and the new statements back into issues, and reports each difference. The [report](sample/audit.txt) begins:

    Estuary Studies (estuary) at Marine
      old: v.1, ser.2:v.1:no.1-4
      new: v.1:no.1-6(1990), v.1:no.9-12(1990), ser.2:v.1:no.1(1995), ser.2:v.1:no.4(1995)
      not on the shelf: v.1:no.7/8(1990); send borrowers to Central
      not on the shelf: ser.2:v.1:no.2(1995); send borrowers to Central
      not on the shelf: ser.2:v.1:no.3(1995); no library holds it

With `--as-of`, the audit's findings, totals and exit code only count the issues that are out. An issue is out if it's due in that month or earlier, or if any library holds it or a later issue of its journal.

The old summarizer is legacy/summarizer.py, and it runs in a sandbox. **It's written from the spec's description.** To audit a real catalog, put the consortium's code there, and fit the call in src/old_summarizer.py to it. It has to write the notation above, though it may leave out the years, and any that it gives are ignored. Once a statement has named a series above the first, each later volume has to name its own, so `ser.2:v.1-v.2` can't be read, and stops the audit with 3.

### claims
    tmp/main claims sample/journals.json sample/holdings.csv sample/subscriptions.csv --as-of 1995-10

This prints the issues to claim, as [CSV](sample/claims.csv), each with the libraries that hold it. A library claims an issue that's due within one of its subscriptions and isn't on its shelf. The reason is `skipped` if that library holds a later issue, and otherwise `overdue` once `--as-of` is at least `claim_after` months after the issue was due.

### The month and the exit codes
Every command takes `--as-of YYYY-MM`, the month to answer for. It's required for `claims`, and whenever a pattern has an open period, which is one that's still coming out. The clock is never used, and the month never changes a statement or its gaps.

The program exits with 1 if the audit found a wrong statement, with 2 for a mistake in the input, and with 3 if the old summarizer failed or output was lost. If Python's process is killed it exits with 101, and if memory runs out, with 102.

## The input
All three files have to be UTF-8, and no other encoding is guessed at. In a CSV file, each line that isn't UTF-8 is listed along with the other bad rows, even if the byte is in an ignored column. If the header is such a line, only that is reported of its file. In the patterns, the first such line is named.

**Holdings** are CSV, with a row for each issue on a shelf, and the columns `library`, `journal`, `series`, `volume` and `number`. An empty series is the first, and a combined issue's number is written as `7/8`. A row is one line, so no cell can have a line break, and a quote that doesn't close on its line, such as a ditto mark, is refused.

**Subscriptions** are CSV too, with the same rules, and the columns `library`, `journal`, `from` and `to`. The last two are months, as YYYY-MM, and both are included. An empty `to` is still running, and one before `from` is refused. A library may have several subscriptions to a journal, even overlapping, and needn't hold anything yet.

There's no list of libraries. The input is refused if two library names, in one file or across both, differ only in capitals or white space, apart from the spaces around a cell. **Other misspellings aren't caught:** a row for `Centrl` makes a second library, and leaves a false gap at Central. A subscription for `Centrl` claims issues that Central has.

**Patterns** are a JSON list, as in [sample/journals.json](sample/journals.json). Every issue has a number in one volume, so there's no way to declare an unnumbered supplement. Declare an issue that spans two volumes in the first of them, and the rest of it as never published. A journal's periods can plan at most 1,000,000 numbers in all, counted before `combined` and `never_published`, and including an open period's.

A field that's unknown, of the wrong type or given twice is refused with its journal's name, even inside a period.

| A journal's field | What it says |
|-|-|
| `id`, `title` | The holdings name a journal by its id. |
| `periods` | These are the runs of volumes that were planned alike, in order. Start a new one at each change of frequency or numbering. A journal may start at any series, and a series at any volume, but neither can skip one. For a real jump, or a series that never appeared, give those volumes a period and list them under `never_published`. |
| `combined` | This optional list has the issues that were combined just once, by first and last number: `["v.4:no.1/3"]`. |
| `never_published` | This optional list has what never appeared: `["v.2:no.3-5", "v.6-v.8"]`. Don't list issues that are still to come. |
| `claim_after` | An issue is overdue this many months after it's due. It's 0 or more, and 2 by default. |

Each entry of `combined` and `never_published` is read by itself, and a volume with no series is in the first. **Once an entry has named a series above the first, each later volume in it has to name its own,** even if that's `ser.1:`. So `"ser.2:v.2, v.3"` is refused: write `"ser.2:v.2, ser.2:v.3"` or `"ser.2:v.2, ser.1:v.3"`. `"ser.2:v.2:no.3-5"` has just one volume, and is good.

Years are optional in those entries, but **a year has to be one that the periods give to its volume.** If v.2 is for 1991, `"v.2(1992)"` is refused, since it may be a slip for v.3. If a volume's periods have different years, any of them will do, for any of its issues. `months` doesn't change a volume's year.

| A period's field | What it says |
|-|-|
| `first_volume`, `first_year` | These are the period's first volume, and that volume's year. |
| `last_volume` | A journal's last period may leave it out, and is then open. It plans its first volume, and every volume whose year is at most one after the `--as-of` year. Rows and exceptions beyond those are refused. |
| `issues_per_volume` | This is how many numbers each volume has. A combined issue counts once for each of its numbers. |
| `volumes_per_year` | It's 1 by default. |
| `series` | It's 1 by default. Raise it where the volume numbers start again. |
| `numbering` | It's `"restarts"` if the numbers start again in each volume, which is the default, or else `"continuous"`. |
| `first_number` | This is the number of the period's first issue. A continuous period has to give it, unless it's the first of its series. Otherwise it's 1 by default. If the numbering restarts, each of the period's volumes starts from it. |
| `combined` | This optional list has the places that are combined in every volume: `["7/8"]` for the seventh and eighth. |
| `months` | This optional list has the month that each of a year's numbers is due in, from 1 to 12. It may repeat a month, and may go down once, as in `[9,12,3,6]`, after which the rest are due in the next year. The years that are shown don't change. |

A period has N numbers a year, which is `issues_per_volume` times `volumes_per_year`. Without `months`, the one at place k in its year, counting from 0, is due in month 1 + 12k/N, rounded down: January, April, July and October for a quarterly. A combined issue is due with its last number.

## Fine points of gaps and years
A range of missing issues, in the gaps or in the audit, breaks at whatever is in `never_published`. If no.3-5 never appeared, a library that lacks no.2 and no.6 has the gaps `v.2:no.2(1991), v.2:no.6(1991)`. The exception is a volume whose published issues are all in the range, which is named whole or passed over. **A range still runs across an undeclared jump in the numbers.** If one period ends a volume's numbers at 4 and the next carries on from 101, a library that lacks those two gets `no.4-101`. To break it there, give no.5-100 a period and list them under `never_published`.

With `--years`, an end of a range that's a whole volume is written as its year alone, in the statements and in the gaps. An end with issue numbers stays as it is, so `v.1(1990)-ser.2:v.1:no.2(1995)` becomes `1990-ser.2:v.1:no.2(1995)`. If both ends become the same year, it's written once.

**An end keeps its volume where the year alone would mislead,** since a year stands for all of that year's issues. With two volumes a year, a library that has v.1 to v.3 but not v.4 gets `1990-v.3(1991)`, and one with just v.3 gets `v.3(1991)`. The same goes for series whose years overlap or go backward, for a year whose other volumes an open period has yet to plan, and for a gap whose year would take in another volume that never appeared.

## Limits
- The real summarizer's other files have to be listed in requirements.txt, on its `# files:` line. A missing module stops the audit with 3, but a settings file that isn't listed is left out with no warning. So compare some `old:` lines with the catalog when the real code goes in.
- A summarizer that raises `asyncio.CancelledError` or `GeneratorExit` ends the run with 101, and not 3.
- An old statement's range that runs backward, such as `v.9-v.1`, lists nothing.
- Libraries' names are ordered by character code, as in `Branch 10; Branch 2; Zoology; annex; École`. They go into the CSV as they are, so `Law; Annex` reads as two names under `held_by`, and a spreadsheet can take `=1+1` for a formula.
- In `claims`, a CSV file that can't be opened hides the other file's bad rows.
- The audit's time goes by the number of shelves, as well as of rows. A shelf is one library's issues of one journal, and each takes a call to Python.

On ten million rows, `statements` and `claims` took about 5 seconds and `audit` took 20 to 30, most of it in Python, each in about 215 MB. `--years` made no difference there, and nearly doubled the time on a journal of a million volumes. Every issue that a pattern declares is kept in memory, and so is the output, so ten million claims took 1 GB. Each finding names all the holders, so with a thousand libraries one journal's report can pass 1 GB.

## What's proved
Here an issue is "published" if its journal's pattern says so. Nothing proves that a pattern is true of the real journal, so a wrong year in a period can give a false statement.

**Patterns**
- Each pattern in an accepted file gets its own journal. Its published issues, their years, the months that they're due in and the issues that never appeared are exactly those that its periods, `combined` and `never_published` declare for the `--as-of` month. src/patterns/declared.stet says what that means.
- No number is lost or kept by mistake: each number of a period is on a published issue, unless `never_published` has that number, and then it isn't.
- In an accepted pattern, every series between the first and the last has a period, every volume between a series' first and last belongs to one, and a continuous period gives its `first_number` unless it's the first of its series. Only its last period can be open, and only with `--as-of`. Any list of `months` follows the rules above.
- Every year in an accepted `combined` or `never_published` is one that the periods give to its volume. That no such year is refused is only tested.
- An open period plans exactly its first volume and those up to the year after `--as-of`. Changing `--as-of` never adds an issue to a volume that already has some. That it leaves the statements and gaps the same, word for word, is only tested.
- A pattern that plans more than 1,000,000 numbers is refused before any of its issues is laid out.

**Shelves**
- A library's shelf is exactly the issues that its own rows name.
- A file of holdings is only accepted if each line was read by itself, none was malformed, and every row is a published issue of a declared journal and was shelved. Looking up a row never misses a published issue, but that nothing else refuses a good row is only tested.
- Loading the holdings shelves nothing but that file's rows, takes nothing off a shelf and changes no subscription.
- No two library names in the accepted holdings and subscriptions become the same once their capitals and white space are set aside. Setting those aside is only tested.

**Statements**
- A new statement's ranges expand to exactly the issues that the library holds.
- Two held issues with no published issue between them are in one range. The gaps cover exactly the published issues that are missing between the first one held and the last, and no gap is empty.
- No gap passes over anything in `never_published`, except inside a volume that has published issues, all of them in that gap.
- Each range of a statement or of its gaps starts and ends with a published issue, and shows that issue's year.
- A volume that a statement names without issue numbers, or passes over, has all of its published issues on the shelf. That a complete volume is always written without issue numbers is only tested.
- Each library that holds any of a journal gets a row, and each row has the statement and the gaps of that library's own shelf.

**With `--years`**
- Each statement and each list of gaps has as many ranges as without it, in the same order, and each range has exactly the same published issues. So a statement still expands to exactly what the library holds. A year alone is taken to mean every issue that's shown with that year, in any series, even one that's due in the next year.
- A gap takes in no more of what never appeared than it does without the option.
- No range ends with a year alone while an open period has yet to plan a volume for that year or an earlier one.
- An end with issue numbers is unchanged. An end without them is its year, unless that would break one of those rules.
- It's only tested that a year is written once, and not as `1991-1991`, and that a single volume within one year is either that year or unchanged. A volume that spans two years can have just one end shortened, as in `1994-v.5(1995)`.

**The audit**
- Each library that holds any of a journal is audited for it once. The old summarizer is given exactly the issues on that library's shelf, and the new statement is that shelf's too.
- The findings cover exactly the issues that are out and on which the old statement and the shelf disagree. A finding for an issue that isn't on the shelf names every library that holds it, and no other. Like a gap, it passes over nothing in `never_published`, except inside a volume that it has whole.
- The totals count each wrong statement once, and each of its wrong issues once, under the right fault. Only issues that are out count.

**Claims**
- A library subscribes to a journal for exactly the months that its own rows give. A file of subscriptions is only accepted if each line was read, none was malformed, and every row in it was kept.
- Loading the subscriptions adds none but that file's rows, and never changes a shelf, even if the file is refused.
- There's exactly one row for each skipped or overdue issue of a library's subscriptions, with the right reason, and no other row. The rows are in the order of the journals' file, and then of library and issue. Writing the `issue` and `due` cells is only tested.
- No claim is for an issue that's on the library's shelf, never appeared or isn't out.
- `held_by` names every library that holds the issue, and no other.

**Checked on every run:** each new statement and list of gaps, with or without `--years`, and each finding's range is read back once it's written, and the program stops unless that gives the very same ranges. That check, and not a proof of the notation, is what carries the rules above over to the printed text.

**Where the proofs stop.** They start from what the JSON and CSV libraries read, and end at the cells that are given to the CSV writer and at the findings and totals that the report is written from. They take a statement, old or new, an exception in a pattern or a row's number to mean whatever src/notation.stet reads it as. They don't say that a run finishes, or that a good file is accepted.

## What's only tested
Besides what's noted above, these parts are tested and not proved.
- Reading the files, the months and the notation is only tested. That includes the rule that a volume after a later series has to name its own, and that every line but the header and blank ones gives a row.
- It's only tested that a carriage return in a cell or a line that isn't UTF-8 is refused, and which other patterns, headers and names are. So is the rule that every bad row is listed, and that a refusal names its journal.
- It's only tested that a gap or a finding is broken just where the rules say, and that a finding shows the right years.
- The order of the statements, of the audit and of the names in `held_by` is only tested. So is the rule that no range, or row of the statements, is repeated.
- In the audit, writing an issue's number for the old summarizer, the Python, and the report's lines and wording are only tested.
- The command's options, how it joins the parts, and its exit codes are only tested.

`stet prove` proves the claims, and `stet test --scripts` runs all the tests. The tests in src/commands/ run whole commands on a simulated machine, and the scripts in test/ run the built program.

test/consortium.py compares all that the commands print with a separate model, test/model.py, on 600 made-up journals and 150 volumes of a daily, which use every field of a pattern. Half of those journals are run with `--as-of` and subscriptions, and most of that half are open. All are run with `--years` too. It audits them again with a summarizer that leaves issues out, which legacy/summarizer.py never does. test/broken_summarizers.py tries summarizers that fail, test/limits.py tries journals at the limit of size and beyond it, and test/speed.py checks how the time grows with the input. test/run.sh runs the sample, and test/readme.py runs the example at the top of this page.

slow/slips.py checks the claims themselves. It puts slips in the two steps that load the CSV files, and checks that each one stops the proofs. It takes about ten minutes, so `stet test` leaves it out. Run it after you move or reword those steps' claims.
