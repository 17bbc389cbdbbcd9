#!/usr/bin/env python3
"""Runs the built program, $PROGRAM, on a made-up consortium, and checks all that it prints.

Each journal's issues are laid out here along with its pattern, and statements are expanded here by a
plain search, so nothing is shared with the program but the old summarizer.
"""
import csv
import io
import math
import random
import re
import sys
from bisect import bisect
from collections import Counter, namedtuple
from itertools import count, groupby, takewhile, zip_longest
from pathlib import Path

sys.dont_write_bytecode = True
sys.path.insert(0, str(Path(__file__).parent.parent / "legacy"))
import careless_summarizer
from program import PROGRAM, output_of, with_summarizer, write_holdings, write_journals, write_subscriptions
from summarizer import summarize

LIBRARIES = ["Arts", "Central", "Law", "Marine", "Music"]
FREQUENCIES = [1, 2, 4, 6, 12, 24, 52]
DEFAULTS = {"series": 1, "volumes_per_year": 1, "numbering": "restarts", "first_number": 1, "combined": []}
ENDPOINT = re.compile(r"(?:(?:ser\.(\d+):)?v\.(\d+))?(?:(?::no\.)?(\d+)(?:/(\d+))?)?(?:\(\d+\))?")

rng = random.Random(1)
drawn = Counter()


class Issue(namedtuple("Issue", "series volume first last year due")):
    """`due` is a year and a month."""

    def number(self):
        return str(self.first) if self.first == self.last else f"{self.first}/{self.last}"

    def volume_text(self):
        return f"v.{self.volume}" if self.series == 1 else f"ser.{self.series}:v.{self.volume}"

    def label(self):
        return f"{self.volume_text()}:no.{self.number()}"


NO_ISSUE = Issue(1, 0, 0, 0, 1899, None)  # What a journal's first period follows.
AS_OF = (1908, 7)  # Some of the journals have ended by then, and some haven't begun their last period.


def chance(probability, feature):
    """Decides whether to use a feature of the input. main checks that each is used often."""
    is_drawn = rng.random() < probability
    drawn[feature] += is_drawn
    return is_drawn


def pieces(items, probability, feature):
    """Cuts a list into single items and a few runs of two or three."""
    at = 0
    while at < len(items):
        size = rng.choice([2, 3]) if at + 1 < len(items) and chance(probability, feature) else 1
        yield items[at:at + size]
        at += size


def by_volume(issues):
    return {key: list(volume) for key, volume in groupby(issues, lambda issue: issue[:2])}


def month_text(month):
    return "%04d-%02d" % month


def months_later(month, months):
    year, number = month
    for _ in range(months):
        year, number = (year + 1, 1) if number == 12 else (year, number + 1)
    return year, number


def make_calendar(size):
    """Returns a period's `months`, if any, and the years to add and the month for each number of a year."""
    if not chance(0.4, "a list of months"):
        return None, [(0, 1 + 12 * k // size) for k in range(size)]
    months = sorted(rng.choices(range(1, 13), k=size))
    if chance(0.6, "months that may go down"):
        next_year = rng.sample(months, rng.randrange(size))
        this_year = sorted((Counter(months) - Counter(next_year)).elements())
        if next_year and min(next_year) < this_year[-1]:
            calendar = [(0, month) for month in this_year] + [(1, month) for month in sorted(next_year)]
            return [month for _, month in calendar], calendar
    return months, [(0, month) for month in months]


def make_period(previous, frequency, volume_count):
    """Returns a period that can follow the issue `previous`, and the issues that it plans.

    With no `volume_count` it's open, and planned for AS_OF.
    """
    series, volume, number, year = previous.series, previous.volume + 1, 1, previous.year + 1
    continuous = chance(0.3, "continuous numbers")
    if continuous:
        number = previous.last + 1
    if chance(0.3, "a new series"):
        series, volume = series + 1, 1
        if chance(0.3, "a series that goes back to earlier years"):
            year -= rng.randint(1, 10)
    elif chance(0.3, "a change partway through a volume"):
        volume, number, year = volume - 1, previous.last + rng.choice([1, 9]), year - rng.choice([0, 1])
    elif chance(0.2, "numbers from 0"):
        number = 0

    volumes_per_year = rng.choice([2, 3]) if chance(0.3, "several volumes a year") else 1
    covers = list(pieces(range(1, frequency + 1), rng.choice([0, 0.2]), "a period's combined issue"))
    combined = [f"{places[0]}/{places[-1]}" for places in covers if len(places) > 1]
    months, calendar = make_calendar(frequency * volumes_per_year)
    period = {
        "series": series, "first_volume": volume, "last_volume": volume_count and volume + volume_count - 1,
        "first_year": year, "volumes_per_year": volumes_per_year, "issues_per_volume": frequency,
        "numbering": "continuous" if continuous else "restarts", "first_number": number,
        "combined": rng.sample(combined, len(combined)), "months": months,
    }

    planned, years = [], (later for later in count(year) for _ in range(volumes_per_year))
    if not volume_count:
        years = [next(years), *takewhile(lambda later: later <= AS_OF[0] + 1, years)]
    dues = ((later + added, month) for later in count(year) for added, month in calendar)
    for volume, year in zip(range(volume, volume + (volume_count or len(years))), years):
        for places in covers:
            due = [next(dues) for _ in places][-1]
            planned.append(Issue(series, volume, number, number + len(places) - 1, year, due))
            number += len(places)
        if not continuous:
            number = period["first_number"]
    needed = ["first_number"] if continuous and series == previous.series and previous != NO_ISSUE else []
    return {key: value for key, value in period.items() if key in needed or DEFAULTS.get(key) != value}, planned


def combine_some(planned):
    """Returns a journal's `combined`, and its issues once those are merged."""
    entries, merged = [], []
    for volume in by_volume(planned).values():
        for parts in pieces(volume, 0.15, "an issue that was combined once"):
            merged.append(parts[0]._replace(last=parts[-1].last, due=parts[-1].due))
            if len(parts) > 1:
                entries.append(merged[-1].label())
    return rng.sample(entries, len(entries)), merged


def one_entry(ranges):
    """Joins ranges, with those of the first series last. After a later one, each volume names its own."""
    ranges = sorted(ranges, key=lambda text: "ser." not in text)
    before, later_series, after = ", ".join(ranges).partition("ser.")
    after, named = re.subn(r"(?<!:)v\.", "ser.1:v.", after)
    drawn["the first series after a later one"] += named
    return before + later_series + after


def drop_some(planned):
    """Returns a journal's `never_published`, whose entries may overlap, and the issues left."""
    entries, dropped, volumes = [], set(), list(by_volume(planned).values())
    for at, volume in enumerate(volumes):
        if chance(0.07, "a volume that never appeared"):
            entries.append(volume[0].volume_text())
            dropped.update(volume)
        if at > 0 and chance(0.03, "a range of volumes that never appeared"):
            entries.append(f"{volumes[at - 1][0].volume_text()}-{volume[0].volume_text()}")
            dropped.update(volumes[at - 1] + volume)
    for at, issue in enumerate(planned):
        run = planned[at:at + rng.randint(2, 4)]
        if chance(0.06, "an issue that never appeared"):
            entries.append(issue.label())
            dropped.add(issue)
        if chance(0.02, "a range of issues that never appeared"):
            end = run[-1].number() if run[-1][:2] == issue[:2] else run[-1].label()
            entries.append(f"{issue.label()}-{end}")
            dropped.update(run)
    rng.shuffle(entries)
    entries = [one_entry(ranges) for ranges in pieces(entries, 0.1, "several ranges in one entry")]
    return entries, [issue for issue in planned if issue not in dropped]


def with_years(entries, planned):
    """Gives every other entry a year at each end, which may be any that the end's volume has."""
    volumes = by_volume(planned)

    def dated(end):
        issues = volumes[int(end[1] or 1), int(end[2])]
        drawn["a year of a volume that has two"] += issues[0].year != issues[-1].year
        return f"{end[0]}({issues[end.end() % len(issues)].year})"

    ends = re.compile(r"(?:ser\.(\d+):)?v\.(\d+)(?::no\.[\d/]+(?:-[\d/]+)?)?")
    return [ends.sub(dated, entry) if at % 2 else entry for at, entry in enumerate(entries)]


def make_journal(name, frequencies, volumes_per_period, is_open=False):
    """Returns a pattern, the issues that were published and those that never appeared."""
    periods, planned = [], []
    for volume_count in [volumes_per_period, volumes_per_period, None if is_open else volumes_per_period]:
        previous = planned[-1] if planned else NO_ISSUE
        period, issues = make_period(previous, rng.choice(frequencies), volume_count)
        periods.append(period)
        planned += issues
    combined, merged = combine_some(planned)
    never_published, published = drop_some(merged)
    pattern = {"id": name, "title": f"The {name}", "periods": periods, "combined": with_years(combined, planned),
               "never_published": with_years(never_published, planned)}
    if chance(0.5, "a journal's own claim_after"):
        pattern["claim_after"] = rng.choice([0, 1, 3, 14])
    return pattern, published, sorted(set(merged) - set(published))


def expand(statement, volumes):
    """Returns the issues of each range. `volumes` has the published issues by (series, volume)."""
    ranges = []
    for text in filter(None, statement.split(", ")):
        ends = [ENDPOINT.fullmatch(end).groups() for end in text.split("-")]
        series, volume, first, _ = ends[0]
        low = (int(series or 1), int(volume), int(first or 0))
        series, volume, first, last = ends[-1]
        high = ((int(series or 1), int(volume)) if volume else low[:2]) + (float(last or first or math.inf),)
        ranges.append([
            issue
            for key, issues in volumes.items() if low[:2] <= key <= high[:2]
            for issue in issues if low <= (*key, issue.last) and (*key, issue.first) <= high
        ])
    return ranges


def runs(published, chosen):
    """Splits the chosen issues wherever a published issue isn't one of them."""
    found = [[]]
    for issue in published:
        if issue in chosen:
            found[-1].append(issue)
        else:
            found.append([])
    return [run for run in found if run]


def broken_up(missing, volumes, never):
    """Breaks a run of missing issues at what never appeared, except in a volume that's all in it."""
    passed_over = by_volume(never[bisect(never, missing[0]):bisect(never, missing[-1])])
    breaks = [issue for key, issues in passed_over.items() for issue in issues
              if not (key in volumes and missing[0] <= volumes[key][0] and volumes[key][-1] <= missing[-1])]
    return [list(part) for _, part in groupby(missing, lambda issue: bisect(breaks, issue))]


def range_text(issues, volumes):
    """Writes a run of published issues, with the years."""
    first, last = issues[0], issues[-1]
    starts_whole, ends_whole = volumes[first[:2]][0] == first, volumes[last[:2]][-1] == last
    if first[:2] == last[:2] and not (starts_whole and ends_whole):
        if first != last and first.year == last.year:
            return f"{first.label()}-{last.number()}({first.year})"
        starts_whole = ends_whole = False
    start = f"{first.volume_text() if starts_whole else first.label()}({first.year})"
    end = f"{last.volume_text() if ends_whole else last.label()}({last.year})"
    return start if start == end else f"{start}-{end}"


def statement_text(published, volumes, chosen):
    return ", ".join(range_text(issues, volumes) for issues in runs(published, chosen))


def month_option(as_of):
    return ["--as-of", month_text(as_of)] if as_of else []


def rows_for(library, name, issue):
    series = "" if issue.series == 1 and chance(0.5, "a row with no series") else issue.series
    for _ in range(2 if chance(0.05, "a second copy") else 1):
        number = issue.number()
        if issue.first < issue.last and chance(0.5, "a row with one number of a combined issue"):
            number = rng.randint(issue.first, issue.last)
        yield library, name, series, issue.volume, number


def write_inputs(journals, shelves):
    write_journals([pattern for pattern, _, _ in journals.values()])
    rows = [row for (name, library), held in shelves.items() for issue in sorted(held)
            for row in rows_for(library, name, issue)]
    rng.shuffle(rows)
    write_holdings(rows)


def check_statement(row, published, volumes, never, held):
    assert expand(row["statement"], volumes) == runs(published, held), row
    first, last = min(held), max(held)
    missing = {issue for issue in published if first < issue < last} - held
    gaps = [part for issues in runs(published, missing) for part in broken_up(issues, volumes, never)]
    assert expand(row["gaps"], volumes) == gaps, row
    assert row["statement"] == statement_text(published, volumes, held), row
    assert row["gaps"] == ", ".join(range_text(issues, volumes) for issues in gaps), row
    for issues, passed_over in zip(gaps, expand(row["gaps"], by_volume(never))):
        for key in by_volume(passed_over):
            assert key in volumes and set(issues).issuperset(volumes[key]), row
    for series, volume, by_number in re.findall(r"(?:ser\.(\d+):)?v\.(\d+)(:no)?", row["statement"]):
        assert held.issuperset(volumes[int(series or 1), int(volume)]) == (not by_number), row


def check_statements(journals, shelves, as_of=None):
    csv.field_size_limit(sys.maxsize)
    rows = list(csv.DictReader(io.StringIO(output_of("statements", *month_option(as_of)))))
    assert [(row["journal"], row["library"]) for row in rows] == [key for key in shelves if shelves[key]]
    for row in rows:
        _, published, never = journals[row["journal"]]
        check_statement(row, published, by_volume(published), never, shelves[row["journal"], row["library"]])


def still_to_come(pattern, planned):
    """Returns an issue for each volume that an open period will plan in a much later month."""
    period = pattern["periods"][-1]
    if period.get("last_volume") is not None:
        return []
    years = [year for year in range(period["first_year"], 2000) for _ in range(period.get("volumes_per_year", 1))]
    issues = [Issue(period.get("series", 1), volume, 1, 1, year, None)
              for volume, year in enumerate(years, period["first_volume"])]
    return [issue for issue in issues if issue[:2] > max(planned)[:2]]


def public_forms(text):
    """Yields a range with each whole volume as its year, then with a volume kept, and then as it is."""
    ends = text.split("-")
    years = [re.sub(r"^(?:ser\.\d+:)?v\.\d+\((\d+)\)$", r"\1", end) for end in ends]
    yield years[0] if years[0] == years[-1] else "-".join(years)
    if len(ends) == 2:
        yield f"{years[0]}-{ends[1]}"
        yield f"{ends[0]}-{years[1]}"
    yield text


def expand_public(text, volumes):
    """Returns the issues that a reader takes a range to have, once it may have a year alone."""
    ends = text.split("-")
    if not any(re.fullmatch(r"\d+", end) for end in ends):
        return set(expand(text, volumes)[0])
    first, last = (int(re.search(r"(\d+)\)?$", end)[1]) for end in (ends[0], ends[-1]))
    bounds = ["v.0" if ends[0].isdigit() else ends[0], "ser.99:v.0" if ends[-1].isdigit() else ends[-1]]
    return {issue for issue in expand("-".join(bounds), volumes)[0] if first <= issue.year <= last}


def public_range(text, volumes, never, totals):
    """Returns the shortest form that has the same issues, and no more of those in `never`."""
    forms = list(public_forms(text))
    if forms[0] == text:
        return text
    issues, absent = expand_public(text, volumes), expand_public(text, never)
    form = next(form for form in forms
                if expand_public(form, volumes) == issues and expand_public(form, never) <= absent)
    totals["by years" if form == forms[0] else "unchanged" if form == text else "one end kept"] += 1
    return form


def check_years(journals, as_of=None):
    """Compares --years with the statements that check_statements has passed, range by range."""
    plain, public = (list(csv.reader(io.StringIO(output_of("statements", *more, *month_option(as_of)))))
                     for more in ([], ["--years"]))
    assert public[0] == plain[0] and [row[:2] for row in public] == [row[:2] for row in plain]
    totals = Counter()
    for (name, _, statement, gaps), row in zip(plain[1:], public[1:]):
        pattern, published, never = journals[name]
        volumes = by_volume(published + still_to_come(pattern, published + never))
        expected = [", ".join(public_range(text, volumes, avoided, totals) for text in filter(None, cell.split(", ")))
                    for cell, avoided in [(statement, {}), (gaps, by_volume(never))]]
        assert row[2:] == expected, (row, expected)
    assert len(totals) == 3 and min(totals.values()) >= 50, totals


def advice(issue, listed, held, shelves_by_library):
    """Returns the words before and after an issue's range in the report, or None if it's right."""
    if (issue in listed) == (issue in held):
        return None
    if issue in held:
        return "not listed", "send borrowers here"
    holders = " or ".join(library for library, shelf in shelves_by_library.items() if issue in shelf)
    return "not on the shelf", f"send borrowers to {holders}" if holders else "no library holds it"


def issues_out(published, shelves, as_of):
    held = set().union(*shelves)
    latest = max(held, default=NO_ISSUE)
    return {issue for issue in published if not as_of or issue.due <= as_of or issue <= latest}


def check_audit(program, journals, shelves, summarizer, as_of=None):
    """Compares every line of the report, and returns its totals."""
    expected, totals = [], Counter()
    for (name, library), held in shelves.items():
        if not held:
            continue
        pattern, published, never = journals[name]
        volumes, others = by_volume(published), {other: shelves[name, other] for other in LIBRARIES}
        old = summarizer([(issue.series, issue.volume, issue.number()) for issue in sorted(held)])
        listed = set().union(*expand(old, volumes))  # An old statement's ranges may overlap.
        out = issues_out(published, others.values(), as_of)
        totals.update(not_out=len(listed - out))
        listed &= out
        findings = [
            f"  {words[0]}: {range_text(part, volumes)}; {words[1]}"
            for words, issues in groupby(published, lambda issue: advice(issue, listed, held, others))
            if words
            for part in broken_up(list(issues), volumes, never if words[0] == "not on the shelf" else [])
        ]
        if findings:
            expected += [f"{pattern['title']} ({name}) at {library}", f"  old: {old}",
                         f"  new: {statement_text(published, volumes, held)}", *findings, ""]
        totals.update(statements=1, wrong=int(listed != held),
                      not_on_shelf=len(listed - held), not_listed=len(held - listed))

    expected += [
        f"Old statements that misdirect borrowers: {totals['wrong']} of {totals['statements']}",
        f"Issues listed but not on the shelf: {totals['not_on_shelf']}",
        f"Issues on the shelf but not listed: {totals['not_listed']}",
    ]
    report = output_of("audit", *month_option(as_of), exit_code=1, program=program)
    for line, wanted in zip_longest(report.splitlines(), expected):
        assert line == wanted, (line, wanted)
    return totals


def make_subscriptions(journals):
    """Writes the file, and returns the first and last months of each library's, by journal."""
    subscriptions = {}
    for name in journals:
        for library in sorted(LIBRARIES + ["Annex"]):
            starts = [(rng.randint(1899, 1911), rng.randint(1, 12)) for _ in range(rng.choice([0, 1, 2, 5]))]
            subscriptions[name, library] = [
                (start, months_later(start, rng.choice([0, 1, 11, 40])) if chance(0.8, "an end") else None)
                for start in starts
            ]
    rows = [(library, name, month_text(start), month_text(end) if end else "")
            for (name, library), terms in subscriptions.items() for start, end in terms]
    rng.shuffle(rows)
    write_subscriptions(rows)
    return subscriptions


def check_claims(journals, shelves):
    """Compares every row, and returns how many there are for each reason."""
    expected = [["journal", "library", "issue", "due", "reason", "held_by"]]
    for (name, library), terms in make_subscriptions(journals).items():
        pattern, published, _ = journals[name]
        held = shelves.get((name, library), set())
        out = issues_out(published, [shelves[name, other] for other in LIBRARIES], AS_OF)
        for issue in published:
            if issue in held or not any(start <= issue.due <= (end or issue.due) for start, end in terms):
                continue
            is_skipped = any(other > issue for other in held)
            if is_skipped or months_later(issue.due, pattern.get("claim_after", 2)) <= AS_OF:
                assert issue in out
                holders = "; ".join(other for other in LIBRARIES if issue in shelves[name, other])
                expected.append([name, library, f"{issue.label()}({issue.year})", month_text(issue.due),
                                 "skipped" if is_skipped else "overdue", holders])

    printed = output_of("claims", *month_option(AS_OF))
    for row, wanted in zip_longest(csv.reader(io.StringIO(printed)), expected):
        assert row == wanted, (row, wanted)
    return Counter(row[4] for row in expected[1:])


def make_shelves(journals, arrived):
    """`arrived` picks the issues that a library might have, from those that a journal published."""
    shelves = {}
    for name, (_, published, _) in journals.items():
        for library in LIBRARIES:
            share = rng.choice([0, 0.1, 0.6, 0.95, 0.99, 1])
            shelves[name, library] = {issue for issue in arrived(published) if rng.random() < share}
    return shelves


def check_without_a_month(careless):
    journals = {f"j{n}": make_journal(f"j{n}", FREQUENCIES, rng.randint(1, 8)) for n in range(300)}
    journals["daily"] = make_journal("daily", [365], 50)
    shelves = make_shelves(journals, lambda published: published)
    write_inputs(journals, shelves)
    assert min(drawn.values()) >= 50, drawn

    check_statements(journals, shelves)
    check_years(journals)
    assert check_audit(PROGRAM, journals, shelves, summarize)["not_on_shelf"] > 1000

    totals = check_audit(careless, journals, shelves, careless_summarizer.summarize)
    assert min(totals["not_on_shelf"], totals["not_listed"]) > 1000, totals


def arrived_by_now(published):
    """Each library is a few issues behind the calendar, or ahead of it."""
    on_time = sum(issue.due <= AS_OF for issue in published)
    return published[:max(0, on_time + rng.randint(-6, 2))]


def check_journals_still_coming_out(careless):
    journals = {f"j{n}": make_journal(f"j{n}", FREQUENCIES, rng.randint(1, 6), chance(0.7, "an open period"))
                for n in range(300)}
    shelves = make_shelves(journals, arrived_by_now)
    write_inputs(journals, shelves)

    check_statements(journals, shelves, AS_OF)
    check_years(journals, AS_OF)
    for more in [[], ["--years"]]:
        months = [AS_OF, (1908, 1), (1909, 1), (1950, 12)]
        assert len({output_of("statements", *more, *month_option(month)) for month in months}) == 1

    check_audit(PROGRAM, journals, shelves, summarize, AS_OF)
    totals = check_audit(careless, journals, shelves, careless_summarizer.summarize, AS_OF)
    assert min(totals["not_on_shelf"], totals["not_listed"], totals["not_out"]) > 1000, totals

    reasons = check_claims(journals, shelves)
    assert min(reasons["skipped"], reasons["overdue"]) > 1000, reasons
    assert min(drawn.values()) >= 50, drawn


def main():
    careless = with_summarizer(Path(careless_summarizer.__file__).read_text())
    check_without_a_month(careless)
    check_journals_still_coming_out(careless)


if __name__ == "__main__":
    main()
