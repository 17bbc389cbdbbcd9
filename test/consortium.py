#!/usr/bin/env python3
"""Runs the built program, $PROGRAM, on a made-up consortium, and checks all that it prints.

Each journal's issues are laid out here along with its pattern, and statements are expanded here by a
plain search, so nothing is shared with the program but the old summarizer.
"""
import csv
import io
import json
import math
import os
import random
import re
import shutil
import subprocess
import sys
from bisect import bisect
from collections import Counter, namedtuple
from itertools import count, groupby, zip_longest
from pathlib import Path

sys.dont_write_bytecode = True
sys.path.insert(0, str(Path(__file__).parent.parent / "legacy"))
import careless_summarizer
from summarizer import summarize

LIBRARIES = ["Arts", "Central", "Law", "Marine", "Music"]
DEFAULTS = {"series": 1, "volumes_per_year": 1, "numbering": "restarts", "first_number": 1, "combined": []}
ENDPOINT = re.compile(r"(?:(?:ser\.(\d+):)?v\.(\d+))?(?:(?::no\.)?(\d+)(?:/(\d+))?)?(?:\(\d+\))?")

rng = random.Random(1)
drawn = Counter()


class Issue(namedtuple("Issue", "series volume first last year")):
    def number(self):
        return str(self.first) if self.first == self.last else f"{self.first}/{self.last}"

    def volume_text(self):
        return f"v.{self.volume}" if self.series == 1 else f"ser.{self.series}:v.{self.volume}"

    def label(self):
        return f"{self.volume_text()}:no.{self.number()}"


NO_ISSUE = Issue(1, 0, 0, 0, 1899)  # What a journal's first period follows.


def chance(probability, feature):
    """Decides whether to use a feature of the input. main checks that each is used often."""
    is_drawn = rng.random() < probability
    drawn[feature] += is_drawn
    return is_drawn


def pieces(items, probability, feature):
    """Cuts a list into single items and a few runs of two or three."""
    at = 0
    while at < len(items):
        size = rng.choice([2, 3]) if at + 1 < len(items) and chance(probability, feature) else 1
        yield items[at:at + size]
        at += size


def by_volume(issues):
    return {key: list(volume) for key, volume in groupby(issues, lambda issue: issue[:2])}


def make_period(previous, frequency, volume_count):
    """Returns a period that can follow the issue `previous`, and the issues that it plans."""
    series, volume, number, year = previous.series, previous.volume + 1, 1, previous.year + 1
    continuous = chance(0.3, "continuous numbers")
    if continuous:
        number = previous.last + 1
    if chance(0.3, "a new series"):
        series, volume = series + 1, 1
    elif chance(0.3, "a change partway through a volume"):
        volume, number, year = volume - 1, previous.last + rng.choice([1, 9]), year - rng.choice([0, 1])
    elif chance(0.2, "numbers from 0"):
        number = 0

    volumes_per_year = rng.choice([2, 3]) if chance(0.3, "several volumes a year") else 1
    covers = list(pieces(range(1, frequency + 1), rng.choice([0, 0.2]), "a period's combined issue"))
    combined = [f"{places[0]}/{places[-1]}" for places in covers if len(places) > 1]
    period = {
        "series": series, "first_volume": volume, "last_volume": volume + volume_count - 1,
        "first_year": year, "volumes_per_year": volumes_per_year, "issues_per_volume": frequency,
        "numbering": "continuous" if continuous else "restarts", "first_number": number,
        "combined": rng.sample(combined, len(combined)),
    }

    planned, years = [], (later for later in count(year) for _ in range(volumes_per_year))
    for volume, year in zip(range(volume, volume + volume_count), years):
        for places in covers:
            planned.append(Issue(series, volume, number, number + len(places) - 1, year))
            number += len(places)
        if not continuous:
            number = period["first_number"]
    needed = ["first_number"] if continuous and series == previous.series and previous != NO_ISSUE else []
    return {key: value for key, value in period.items() if key in needed or DEFAULTS.get(key) != value}, planned


def combine_some(planned):
    """Returns a journal's `combined`, and its issues once those are merged."""
    entries, merged = [], []
    for volume in by_volume(planned).values():
        for parts in pieces(volume, 0.15, "an issue that was combined once"):
            merged.append(parts[0]._replace(last=parts[-1].last))
            if len(parts) > 1:
                entries.append(merged[-1].label())
    return rng.sample(entries, len(entries)), merged


def drop_some(planned):
    """Returns a journal's `never_published`, whose entries may overlap, and the issues left."""
    entries, dropped, volumes = [], set(), list(by_volume(planned).values())
    for at, volume in enumerate(volumes):
        if chance(0.07, "a volume that never appeared"):
            entries.append(volume[0].volume_text())
            dropped.update(volume)
        if at > 0 and chance(0.03, "a range of volumes that never appeared"):
            entries.append(f"{volumes[at - 1][0].volume_text()}-{volume[0].volume_text()}")
            dropped.update(volumes[at - 1] + volume)
    for at, issue in enumerate(planned):
        run = planned[at:at + rng.randint(2, 4)]
        if chance(0.06, "an issue that never appeared"):
            entries.append(issue.label())
            dropped.add(issue)
        if chance(0.02, "a range of issues that never appeared"):
            end = run[-1].number() if run[-1][:2] == issue[:2] else run[-1].label()
            entries.append(f"{issue.label()}-{end}")
            dropped.update(run)
    rng.shuffle(entries)
    entries = [", ".join(ranges) for ranges in pieces(entries, 0.1, "several ranges in one entry")]
    return entries, [issue for issue in planned if issue not in dropped]


def make_journal(name, frequencies, volumes_per_period):
    """Returns a pattern, the issues that were published and those that never appeared."""
    periods, planned = [], []
    for _ in range(3):
        previous = planned[-1] if planned else NO_ISSUE
        period, issues = make_period(previous, rng.choice(frequencies), volumes_per_period)
        periods.append(period)
        planned += issues
    combined, planned = combine_some(planned)
    never_published, published = drop_some(planned)
    pattern = {"id": name, "title": f"The {name}", "periods": periods, "combined": combined,
               "never_published": never_published}
    return pattern, published, sorted(set(planned) - set(published))


def expand(statement, volumes):
    """Returns the issues of each range. `volumes` has the published issues by (series, volume)."""
    ranges = []
    for text in filter(None, statement.split(", ")):
        ends = [ENDPOINT.fullmatch(end).groups() for end in text.split("-")]
        series, volume, first, _ = ends[0]
        low = (int(series or 1), int(volume), int(first or 0))
        series, volume, first, last = ends[-1]
        high = ((int(series or 1), int(volume)) if volume else low[:2]) + (float(last or first or math.inf),)
        ranges.append([
            issue
            for key, issues in volumes.items() if low[:2] <= key <= high[:2]
            for issue in issues if low <= (*key, issue.last) and (*key, issue.first) <= high
        ])
    return ranges


def runs(published, chosen):
    """Splits the chosen issues wherever a published issue isn't one of them."""
    found = [[]]
    for issue in published:
        if issue in chosen:
            found[-1].append(issue)
        else:
            found.append([])
    return [run for run in found if run]


def broken_up(missing, volumes, never):
    """Breaks a run of missing issues at what never appeared, except in a volume that's all in it."""
    passed_over = by_volume(never[bisect(never, missing[0]):bisect(never, missing[-1])])
    breaks = [issue for key, issues in passed_over.items() for issue in issues
              if not (key in volumes and missing[0] <= volumes[key][0] and volumes[key][-1] <= missing[-1])]
    return [list(part) for _, part in groupby(missing, lambda issue: bisect(breaks, issue))]


def range_text(issues, volumes):
    """Writes a run of published issues, with the years."""
    first, last = issues[0], issues[-1]
    starts_whole, ends_whole = volumes[first[:2]][0] == first, volumes[last[:2]][-1] == last
    if first[:2] == last[:2] and not (starts_whole and ends_whole):
        if first != last and first.year == last.year:
            return f"{first.label()}-{last.number()}({first.year})"
        starts_whole = ends_whole = False
    start = f"{first.volume_text() if starts_whole else first.label()}({first.year})"
    end = f"{last.volume_text() if ends_whole else last.label()}({last.year})"
    return start if start == end else f"{start}-{end}"


def statement_text(published, volumes, chosen):
    return ", ".join(range_text(issues, volumes) for issues in runs(published, chosen))


def run(program, command, exit_code):
    ran = subprocess.run([program, command, "journals.json", "holdings.csv"],
                         capture_output=True, text=True)
    assert (ran.returncode, ran.stderr) == (exit_code, ""), ran.stderr
    return ran.stdout


def rows_for(library, name, issue):
    series = "" if issue.series == 1 and chance(0.5, "a row with no series") else issue.series
    for _ in range(2 if chance(0.05, "a second copy") else 1):
        number = issue.number()
        if issue.first < issue.last and chance(0.5, "a row with one number of a combined issue"):
            number = rng.randint(issue.first, issue.last)
        yield f"{library},{name},{series},{issue.volume},{number}\n"


def write_inputs(journals, shelves):
    Path("journals.json").write_text(json.dumps([pattern for pattern, _, _ in journals.values()]))
    rows = [row for (name, library), held in shelves.items() for issue in sorted(held)
            for row in rows_for(library, name, issue)]
    rng.shuffle(rows)
    Path("holdings.csv").write_text("library,journal,series,volume,number\n" + "".join(rows))


def check_statement(row, published, volumes, never, held):
    assert expand(row["statement"], volumes) == runs(published, held), row
    first, last = min(held), max(held)
    missing = {issue for issue in published if first < issue < last} - held
    gaps = [part for issues in runs(published, missing) for part in broken_up(issues, volumes, never)]
    assert expand(row["gaps"], volumes) == gaps, row
    assert row["statement"] == statement_text(published, volumes, held), row
    assert row["gaps"] == ", ".join(range_text(issues, volumes) for issues in gaps), row
    for issues, passed_over in zip(gaps, expand(row["gaps"], by_volume(never))):
        for key in by_volume(passed_over):
            assert key in volumes and set(issues).issuperset(volumes[key]), row
    for series, volume, by_number in re.findall(r"(?:ser\.(\d+):)?v\.(\d+)(:no)?", row["statement"]):
        assert held.issuperset(volumes[int(series or 1), int(volume)]) == (not by_number), row


def check_statements(program, journals, shelves):
    csv.field_size_limit(sys.maxsize)
    rows = list(csv.DictReader(io.StringIO(run(program, "statements", 0))))
    assert [(row["journal"], row["library"]) for row in rows] == [key for key in shelves if shelves[key]]
    for row in rows:
        _, published, never = journals[row["journal"]]
        check_statement(row, published, by_volume(published), never, shelves[row["journal"], row["library"]])


def advice(issue, listed, held, shelves_by_library):
    """Returns the words before and after an issue's range in the report, or None if it's right."""
    if (issue in listed) == (issue in held):
        return None
    if issue in held:
        return "not listed", "send borrowers here"
    holders = " or ".join(library for library, shelf in shelves_by_library.items() if issue in shelf)
    return "not on the shelf", f"send borrowers to {holders}" if holders else "no library holds it"


def check_audit(program, journals, shelves, summarizer):
    """Compares every line of the report, and returns its totals."""
    expected, totals = [], Counter()
    for (name, library), held in shelves.items():
        if not held:
            continue
        pattern, published, never = journals[name]
        volumes, others = by_volume(published), {other: shelves[name, other] for other in LIBRARIES}
        old = summarizer([(issue.series, issue.volume, issue.number()) for issue in sorted(held)])
        listed = set().union(*expand(old, volumes))  # An old statement's ranges may overlap.
        findings = [
            f"  {words[0]}: {range_text(part, volumes)}; {words[1]}"
            for words, issues in groupby(published, lambda issue: advice(issue, listed, held, others))
            if words
            for part in broken_up(list(issues), volumes, never if words[0] == "not on the shelf" else [])
        ]
        if findings:
            expected += [f"{pattern['title']} ({name}) at {library}", f"  old: {old}",
                         f"  new: {statement_text(published, volumes, held)}", *findings, ""]
        totals.update(statements=1, wrong=int(listed != held),
                      not_on_shelf=len(listed - held), not_listed=len(held - listed))

    expected += [
        f"Old statements that misdirect borrowers: {totals['wrong']} of {totals['statements']}",
        f"Issues listed but not on the shelf: {totals['not_on_shelf']}",
        f"Issues on the shelf but not listed: {totals['not_listed']}",
    ]
    for line, wanted in zip_longest(run(program, "audit", 1).splitlines(), expected):
        assert line == wanted, (line, wanted)
    return totals


def with_summarizer(program, source):
    """Returns a copy of the built program that has this source for legacy/summarizer.py."""
    copy = Path("copy", Path(program).name).absolute()
    if not copy.exists():
        shutil.copytree(f"{program}.foreign", f"{copy}.foreign", symlinks=True)
        shutil.copy(program, copy)
    [summarizer] = Path(f"{copy}.foreign").glob("*/project/summarizer.py")
    shutil.rmtree(summarizer.with_name("__pycache__"), ignore_errors=True)
    summarizer.unlink()
    summarizer.write_text(source)
    return copy


def main():
    journals = {f"j{n}": make_journal(f"j{n}", [1, 2, 4, 6, 12, 24, 52], rng.randint(1, 8)) for n in range(300)}
    journals["daily"] = make_journal("daily", [365], 50)
    shelves = {}
    for name, (_, published, _) in journals.items():
        for library in LIBRARIES:
            share = rng.choice([0, 0.1, 0.6, 0.95, 0.99, 1])
            shelves[name, library] = {issue for issue in published if rng.random() < share}
    write_inputs(journals, shelves)
    assert min(drawn.values()) >= 50, drawn

    program = os.environ["PROGRAM"]
    check_statements(program, journals, shelves)
    assert check_audit(program, journals, shelves, summarize)["not_on_shelf"] > 1000

    careless = with_summarizer(program, Path(careless_summarizer.__file__).read_text())
    totals = check_audit(careless, journals, shelves, careless_summarizer.summarize)
    assert min(totals["not_on_shelf"], totals["not_listed"]) > 1000, totals


if __name__ == "__main__":
    main()
