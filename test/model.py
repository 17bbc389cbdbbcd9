"""What the program should print, worked out slowly and plainly, for consortium.py to compare.

It shares nothing with the program, and has to stay that way. `journals` has each journal's pattern,
its published issues and those that never appeared, by its id. `shelves` has a set of issues for each
journal and library.
"""
import math
import re
from bisect import bisect
from collections import Counter, namedtuple
from itertools import groupby

LIBRARIES = ["Arts", "Central", "Law", "Marine", "Music"]
ENDPOINT = re.compile(r"(?:(?:ser\.(\d+):)?v\.(\d+))?(?:(?::no\.)?(\d+)(?:/(\d+))?)?(?:\(\d+\))?")


class Issue(namedtuple("Issue", "series volume first last year due")):
    """`due` is a year and a month."""

    def number(self):
        return str(self.first) if self.first == self.last else f"{self.first}/{self.last}"

    def volume_text(self):
        return f"v.{self.volume}" if self.series == 1 else f"ser.{self.series}:v.{self.volume}"

    def label(self):
        return f"{self.volume_text()}:no.{self.number()}"


NO_ISSUE = Issue(1, 0, 0, 0, 1899, None)  # What a journal's first period follows.


def by_volume(issues):
    return {key: list(volume) for key, volume in groupby(issues, lambda issue: issue[:2])}


def month_text(month):
    return "%04d-%02d" % month


def months_later(month, months):
    year, number = month
    for _ in range(months):
        year, number = (year + 1, 1) if number == 12 else (year, number + 1)
    return year, number


def expand(statement, volumes):
    """Returns the issues of each range. `volumes` has the published issues by (series, volume)."""
    ranges = []
    for text in filter(None, statement.split(", ")):
        ends = [ENDPOINT.fullmatch(end).groups() for end in text.split("-")]
        series, volume, first, _ = ends[0]
        low = (int(series or 1), int(volume), int(first or 0))
        series, volume, first, last = ends[-1]
        high = ((int(series or 1), int(volume)) if volume else low[:2]) + (float(last or first or math.inf),)
        ranges.append([
            issue
            for key, issues in volumes.items() if low[:2] <= key <= high[:2]
            for issue in issues if low <= (*key, issue.last) and (*key, issue.first) <= high
        ])
    return ranges


def runs(published, chosen):
    """Splits the chosen issues wherever a published issue isn't one of them."""
    found = [[]]
    for issue in published:
        if issue in chosen:
            found[-1].append(issue)
        else:
            found.append([])
    return [run for run in found if run]


def broken_up(missing, volumes, never):
    """Breaks a run of missing issues at what never appeared, except in a volume that's all in it."""
    passed_over = by_volume(never[bisect(never, missing[0]):bisect(never, missing[-1])])
    breaks = [issue for key, issues in passed_over.items() for issue in issues
              if not (key in volumes and missing[0] <= volumes[key][0] and volumes[key][-1] <= missing[-1])]
    return [list(part) for _, part in groupby(missing, lambda issue: bisect(breaks, issue))]


def gaps_of(published, volumes, never, held):
    """Returns the issues of each gap."""
    first, last = min(held), max(held)
    missing = {issue for issue in published if first < issue < last} - held
    return [part for issues in runs(published, missing) for part in broken_up(issues, volumes, never)]


def range_text(issues, volumes):
    """Writes a run of published issues, with the years."""
    first, last = issues[0], issues[-1]
    starts_whole, ends_whole = volumes[first[:2]][0] == first, volumes[last[:2]][-1] == last
    if first[:2] == last[:2] and not (starts_whole and ends_whole):
        if first != last and first.year == last.year:
            return f"{first.label()}-{last.number()}({first.year})"
        starts_whole = ends_whole = False
    start = f"{first.volume_text() if starts_whole else first.label()}({first.year})"
    end = f"{last.volume_text() if ends_whole else last.label()}({last.year})"
    return start if start == end else f"{start}-{end}"


def statement_text(published, volumes, chosen):
    return ", ".join(range_text(issues, volumes) for issues in runs(published, chosen))


def still_to_come(pattern, planned):
    """Returns an issue for each volume that an open period will plan in a much later month."""
    period = pattern["periods"][-1]
    if period.get("last_volume") is not None:
        return []
    years = [year for year in range(period["first_year"], 2000) for _ in range(period.get("volumes_per_year", 1))]
    issues = [Issue(period.get("series", 1), volume, 1, 1, year, None)
              for volume, year in enumerate(years, period["first_volume"])]
    return [issue for issue in issues if issue[:2] > max(planned)[:2]]


def public_forms(text):
    """Yields a range with each whole volume as its year, then with a volume kept, and then as it is."""
    ends = text.split("-")
    years = [re.sub(r"^(?:ser\.\d+:)?v\.\d+\((\d+)\)$", r"\1", end) for end in ends]
    yield years[0] if years[0] == years[-1] else "-".join(years)
    if len(ends) == 2:
        yield f"{years[0]}-{ends[1]}"
        yield f"{ends[0]}-{years[1]}"
    yield text


def expand_public(text, volumes):
    """Returns the issues that a reader takes a range to have, once it may have a year alone."""
    ends = text.split("-")
    if not any(re.fullmatch(r"\d+", end) for end in ends):
        return set(expand(text, volumes)[0])
    first, last = (int(re.search(r"(\d+)\)?$", end)[1]) for end in (ends[0], ends[-1]))
    bounds = ["v.0" if ends[0].isdigit() else ends[0], "ser.99:v.0" if ends[-1].isdigit() else ends[-1]]
    return {issue for issue in expand("-".join(bounds), volumes)[0] if first <= issue.year <= last}


def public_range(text, volumes, never, totals):
    """Returns the shortest form that has the same issues, and no more of those in `never`."""
    forms = list(public_forms(text))
    if forms[0] == text:
        return text
    issues, absent = expand_public(text, volumes), expand_public(text, never)
    form = next(form for form in forms
                if expand_public(form, volumes) == issues and expand_public(form, never) <= absent)
    totals["by years" if form == forms[0] else "unchanged" if form == text else "one end kept"] += 1
    return form


def advice(issue, listed, held, shelves_by_library):
    """Returns the words before and after an issue's range in the report, or None if it's right."""
    if (issue in listed) == (issue in held):
        return None
    if issue in held:
        return "not listed", "send borrowers here"
    holders = " or ".join(library for library, shelf in shelves_by_library.items() if issue in shelf)
    return "not on the shelf", f"send borrowers to {holders}" if holders else "no library holds it"


def issues_out(published, shelves, as_of):
    held = set().union(*shelves)
    latest = max(held, default=NO_ISSUE)
    return {issue for issue in published if not as_of or issue.due <= as_of or issue <= latest}


def audit_report(journals, shelves, summarizer, as_of):
    """Returns the lines of the report, and its totals."""
    expected, totals = [], Counter()
    for (name, library), held in shelves.items():
        if not held:
            continue
        pattern, published, never = journals[name]
        volumes, others = by_volume(published), {other: shelves[name, other] for other in LIBRARIES}
        old = summarizer([(issue.series, issue.volume, issue.number()) for issue in sorted(held)])
        listed = set().union(*expand(old, volumes))  # An old statement's ranges may overlap.
        out = issues_out(published, others.values(), as_of)
        totals.update(not_out=len(listed - out))
        listed &= out
        findings = [
            f"  {words[0]}: {range_text(part, volumes)}; {words[1]}"
            for words, issues in groupby(published, lambda issue: advice(issue, listed, held, others))
            if words
            for part in broken_up(list(issues), volumes, never if words[0] == "not on the shelf" else [])
        ]
        if findings:
            expected += [f"{pattern['title']} ({name}) at {library}", f"  old: {old}",
                         f"  new: {statement_text(published, volumes, held)}", *findings, ""]
        totals.update(statements=1, wrong=int(listed != held),
                      not_on_shelf=len(listed - held), not_listed=len(held - listed))

    expected += [
        f"Old statements that misdirect borrowers: {totals['wrong']} of {totals['statements']}",
        f"Issues listed but not on the shelf: {totals['not_on_shelf']}",
        f"Issues on the shelf but not listed: {totals['not_listed']}",
    ]
    return expected, totals


def claim_rows(journals, shelves, subscriptions, as_of):
    """Returns the cells of each row, with the header first."""
    expected = [["journal", "library", "issue", "due", "reason", "held_by"]]
    for (name, library), terms in subscriptions.items():
        pattern, published, _ = journals[name]
        held = shelves.get((name, library), set())
        out = issues_out(published, [shelves[name, other] for other in LIBRARIES], as_of)
        for issue in published:
            if issue in held or not any(start <= issue.due <= (end or issue.due) for start, end in terms):
                continue
            is_skipped = any(other > issue for other in held)
            if is_skipped or months_later(issue.due, pattern.get("claim_after", 2)) <= as_of:
                assert issue in out
                holders = "; ".join(other for other in LIBRARIES if issue in shelves[name, other])
                expected.append([name, library, f"{issue.label()}({issue.year})", month_text(issue.due),
                                 "skipped" if is_skipped else "overdue", holders])
    return expected
