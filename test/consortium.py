#!/usr/bin/env python3
"""Runs the built program, $PROGRAM, on a made-up consortium, and checks all that it prints.

Each journal's issues are chosen first and its pattern is written to match, and statements are
expanded here by a plain search, so nothing is shared with the program but the old summarizer.
"""
import csv
import io
import json
import math
import os
import random
import re
import subprocess
import sys
from collections import namedtuple
from pathlib import Path

sys.dont_write_bytecode = True
sys.path.insert(0, str(Path(__file__).parent.parent / "legacy"))
from summarizer import summarize

LIBRARIES = ["Arts", "Central", "Law", "Marine", "Music"]
ENDPOINT = re.compile(r"(?:(?:ser\.(\d+):)?v\.(\d+))?(?:(?::no\.)?(\d+)(?:/(\d+))?)?(?:\(\d+\))?")
FINDING = re.compile(r"  not on the shelf: (\S+); (?:no library holds it|send borrowers to (.+))")

rng = random.Random(1)


class Issue(namedtuple("Issue", "series volume first last")):
    def number(self):
        return str(self.first) if self.first == self.last else f"{self.first}/{self.last}"

    def label(self):
        return f"ser.{self.series}:v.{self.volume}:no.{self.number()}"


def make_journal(name, frequencies, volumes_per_period):
    """Returns a pattern and the issues that were published."""
    pattern = {"id": name, "title": "T", "periods": [], "combined": [], "never_published": []}
    published, series, volume, number = [], 1, 1, 1
    for _ in range(3):
        if rng.random() < 0.3:
            series, volume = series + 1, 1
        frequency, continuous = rng.choice(frequencies), rng.random() < 0.3
        pattern["periods"].append({
            "series": series, "first_volume": volume, "last_volume": volume + volumes_per_period - 1,
            "first_year": 1900, "issues_per_volume": frequency,
            "numbering": "continuous" if continuous else "restarts",
            "first_number": number if continuous else 1,
        })
        for _ in range(volumes_per_period):
            number = number if continuous else 1
            end, is_suspended = number + frequency, rng.random() < 0.1
            while number < end:
                issue = Issue(series, volume, number, min(number + rng.choice([0] * 8 + [1, 2]), end - 1))
                if issue.last > issue.first:
                    pattern["combined"].append(issue.label())
                if is_suspended or rng.random() < 0.1:
                    pattern["never_published"].append(issue.label())
                else:
                    published.append(issue)
                number = issue.last + 1
            volume += 1
    return pattern, published


def expand(statement, volumes):
    """Returns the issues of each range. `volumes` has the published issues by (series, volume)."""
    ranges = []
    for text in filter(None, statement.split(", ")):
        ends = [ENDPOINT.fullmatch(end).groups() for end in text.split("-")]
        series, volume, first, _ = ends[0]
        low = (int(series or 1), int(volume), int(first or 0))
        series, volume, first, last = ends[-1]
        high = ((int(series or 1), int(volume)) if volume else low[:2]) + (float(last or first or math.inf),)
        ranges.append([
            issue
            for key, issues in volumes.items() if low[:2] <= key <= high[:2]
            for issue in issues if low <= (*key, issue.last) and (*key, issue.first) <= high
        ])
    return ranges


def runs(published, chosen):
    """Splits the chosen issues wherever a published issue isn't one of them."""
    found = [[]]
    for issue in published:
        if issue in chosen:
            found[-1].append(issue)
        else:
            found.append([])
    return [run for run in found if run]


def run(command, exit_code):
    ran = subprocess.run([os.environ["PROGRAM"], command, "journals.json", "holdings.csv"],
                         capture_output=True, text=True)
    assert (ran.returncode, ran.stderr) == (exit_code, ""), ran.stderr
    return ran.stdout


def write_inputs(journals, shelves):
    Path("journals.json").write_text(json.dumps([pattern for pattern, _ in journals.values()]))
    rows = [f"{library},{name},{issue.series},{issue.volume},{issue.number()}\n"
            for (name, library), held in shelves.items() for issue in held]
    rng.shuffle(rows)
    Path("holdings.csv").write_text("library,journal,series,volume,number\n" + "".join(rows))


def check_statement(row, published, volumes, held):
    assert expand(row["statement"], volumes) == runs(published, held), row
    first, last = min(held), max(held)
    missing = {issue for issue in published if first < issue < last} - held
    assert expand(row["gaps"], volumes) == runs(published, missing), row
    for series, volume, by_number in re.findall(r"(?:ser\.(\d+):)?v\.(\d+)(:no)?", row["statement"]):
        assert held.issuperset(volumes[int(series or 1), int(volume)]) == (not by_number), row


def check_findings(lines, name, volumes, held, shelves):
    """Returns how many issues the old statement wrongly listed."""
    old = summarize([(issue.series, issue.volume, issue.number()) for issue in held])
    listed = set().union(*expand(old, volumes))  # An old statement's ranges may overlap.
    expected = [
        (issue, " or ".join(library for library in LIBRARIES if issue in shelves[name, library]))
        for issue in sorted(listed - held)
    ]
    reported = []
    for line in lines:
        text, holders = FINDING.fullmatch(line).groups("")
        reported += [(issue, holders) for issue in expand(text, volumes)[0]]
    assert reported == expected, (name, old)
    return len(expected)


def main():
    journals = {f"j{n}": make_journal(f"j{n}", [1, 2, 4, 6, 12, 24, 52], rng.randint(1, 8)) for n in range(300)}
    journals["daily"] = make_journal("daily", [365], 50)
    shelves = {}
    for name, (_, published) in journals.items():
        for library in LIBRARIES:
            share = rng.choice([0, 0.1, 0.6, 0.95, 0.99, 1])
            shelves[name, library] = {issue for issue in published if rng.random() < share}
    write_inputs(journals, shelves)

    csv.field_size_limit(sys.maxsize)
    rows = list(csv.DictReader(io.StringIO(run("statements", 0))))
    assert [(row["journal"], row["library"]) for row in rows] == [key for key in shelves if shelves[key]]
    *sections, totals = [section.splitlines() for section in run("audit", 1).split("\n\n")]
    findings = {section[0]: section[3:] for section in sections}

    wrong_counts = []
    for row in rows:
        name, library = row["journal"], row["library"]
        published, held, volumes = journals[name][1], shelves[name, library], {}
        for issue in published:
            volumes.setdefault(issue[:2], []).append(issue)
        check_statement(row, published, volumes, held)
        lines = findings.get(f"T ({name}) at {library}", [])
        wrong_counts.append(check_findings(lines, name, volumes, held, shelves))

    assert totals == [
        f"Old statements that misdirect borrowers: {sum(map(bool, wrong_counts))} of {len(rows)}",
        f"Issues listed but not on the shelf: {sum(wrong_counts)}",
        "Issues on the shelf but not listed: 0",
    ], totals


if __name__ == "__main__":
    main()
