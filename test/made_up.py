"""Draws the journals, shelves and subscriptions of a made-up consortium, for consortium.py.

Each journal's issues are laid out here along with its pattern, and aren't worked out from it. All the
draws come from one seed, in the order of the calls.
"""
import random
import re
from collections import Counter
from itertools import count, takewhile

from model import LIBRARIES, NO_ISSUE, Issue, by_volume, month_text, months_later

FREQUENCIES = [1, 2, 4, 6, 12, 24, 52]
DEFAULTS = {"series": 1, "volumes_per_year": 1, "numbering": "restarts", "first_number": 1, "combined": []}
AS_OF = (1908, 7)  # Some of the journals have ended by then, and some haven't begun their last period.

rng = random.Random(1)
drawn = Counter()


def chance(probability, feature):
    """Decides whether to use a feature of the input. consortium.py checks that each is used often."""
    is_drawn = rng.random() < probability
    drawn[feature] += is_drawn
    return is_drawn


def pieces(items, probability, feature):
    """Cuts a list into single items and a few runs of two or three."""
    at = 0
    while at < len(items):
        size = rng.choice([2, 3]) if at + 1 < len(items) and chance(probability, feature) else 1
        yield items[at:at + size]
        at += size


def make_calendar(size):
    """Returns a period's `months`, if any, and the years to add and the month for each number of a year."""
    if not chance(0.4, "a list of months"):
        return None, [(0, 1 + 12 * k // size) for k in range(size)]
    months = sorted(rng.choices(range(1, 13), k=size))
    if chance(0.6, "months that may go down"):
        next_year = rng.sample(months, rng.randrange(size))
        this_year = sorted((Counter(months) - Counter(next_year)).elements())
        if next_year and min(next_year) < this_year[-1]:
            calendar = [(0, month) for month in this_year] + [(1, month) for month in sorted(next_year)]
            return [month for _, month in calendar], calendar
    return months, [(0, month) for month in months]


def make_period(previous, frequency, volume_count):
    """Returns a period that can follow the issue `previous`, and the issues that it plans.

    With no `volume_count` it's open, and planned for AS_OF.
    """
    series, volume, number, year = previous.series, previous.volume + 1, 1, previous.year + 1
    continuous = chance(0.3, "continuous numbers")
    if continuous:
        number = previous.last + 1
    if chance(0.3, "a new series"):
        series, volume = series + 1, 1
        if chance(0.3, "a series that goes back to earlier years"):
            year -= rng.randint(1, 10)
    elif chance(0.3, "a change partway through a volume"):
        volume, number, year = volume - 1, previous.last + rng.choice([1, 9]), year - rng.choice([0, 1])
    elif chance(0.2, "numbers from 0"):
        number = 0

    volumes_per_year = rng.choice([2, 3]) if chance(0.3, "several volumes a year") else 1
    covers = list(pieces(range(1, frequency + 1), rng.choice([0, 0.2]), "a period's combined issue"))
    combined = [f"{places[0]}/{places[-1]}" for places in covers if len(places) > 1]
    months, calendar = make_calendar(frequency * volumes_per_year)
    period = {
        "series": series, "first_volume": volume, "last_volume": volume_count and volume + volume_count - 1,
        "first_year": year, "volumes_per_year": volumes_per_year, "issues_per_volume": frequency,
        "numbering": "continuous" if continuous else "restarts", "first_number": number,
        "combined": rng.sample(combined, len(combined)), "months": months,
    }

    planned, years = [], (later for later in count(year) for _ in range(volumes_per_year))
    if not volume_count:
        years = [next(years), *takewhile(lambda later: later <= AS_OF[0] + 1, years)]
    dues = ((later + added, month) for later in count(year) for added, month in calendar)
    for volume, year in zip(range(volume, volume + (volume_count or len(years))), years):
        for places in covers:
            due = [next(dues) for _ in places][-1]
            planned.append(Issue(series, volume, number, number + len(places) - 1, year, due))
            number += len(places)
        if not continuous:
            number = period["first_number"]
    needed = ["first_number"] if continuous and series == previous.series and previous != NO_ISSUE else []
    return {key: value for key, value in period.items() if key in needed or DEFAULTS.get(key) != value}, planned


def combine_some(planned):
    """Returns a journal's `combined`, and its issues once those are merged."""
    entries, merged = [], []
    for volume in by_volume(planned).values():
        for parts in pieces(volume, 0.15, "an issue that was combined once"):
            merged.append(parts[0]._replace(last=parts[-1].last, due=parts[-1].due))
            if len(parts) > 1:
                entries.append(merged[-1].label())
    return rng.sample(entries, len(entries)), merged


def one_entry(ranges):
    """Joins ranges, with those of the first series last. After a later one, each volume names its own."""
    ranges = sorted(ranges, key=lambda text: "ser." not in text)
    before, later_series, after = ", ".join(ranges).partition("ser.")
    after, named = re.subn(r"(?<!:)v\.", "ser.1:v.", after)
    drawn["the first series after a later one"] += named
    return before + later_series + after


def drop_some(planned):
    """Returns a journal's `never_published`, whose entries may overlap, and the issues left."""
    entries, dropped, volumes = [], set(), list(by_volume(planned).values())
    for at, volume in enumerate(volumes):
        if chance(0.07, "a volume that never appeared"):
            entries.append(volume[0].volume_text())
            dropped.update(volume)
        if at > 0 and chance(0.03, "a range of volumes that never appeared"):
            entries.append(f"{volumes[at - 1][0].volume_text()}-{volume[0].volume_text()}")
            dropped.update(volumes[at - 1] + volume)
    for at, issue in enumerate(planned):
        run = planned[at:at + rng.randint(2, 4)]
        if chance(0.06, "an issue that never appeared"):
            entries.append(issue.label())
            dropped.add(issue)
        if chance(0.02, "a range of issues that never appeared"):
            end = run[-1].number() if run[-1][:2] == issue[:2] else run[-1].label()
            entries.append(f"{issue.label()}-{end}")
            dropped.update(run)
    rng.shuffle(entries)
    entries = [one_entry(ranges) for ranges in pieces(entries, 0.1, "several ranges in one entry")]
    return entries, [issue for issue in planned if issue not in dropped]


def with_years(entries, planned):
    """Gives every other entry a year at each end, which may be any that the end's volume has.

    The entries and their years are picked by position, and not by a draw. One more draw would change
    all the later ones, and could trip the floors in consortium.py with no fault in the program.
    """
    volumes = by_volume(planned)

    def dated(end):
        issues = volumes[int(end[1] or 1), int(end[2])]
        drawn["a year of a volume that has two"] += issues[0].year != issues[-1].year
        return f"{end[0]}({issues[end.end() % len(issues)].year})"

    ends = re.compile(r"(?:ser\.(\d+):)?v\.(\d+)(?::no\.[\d/]+(?:-[\d/]+)?)?")
    return [ends.sub(dated, entry) if at % 2 else entry for at, entry in enumerate(entries)]


def make_journal(name, frequencies, volumes_per_period, is_open=False):
    """Returns a pattern, the issues that were published and those that never appeared."""
    periods, planned = [], []
    for volume_count in [volumes_per_period, volumes_per_period, None if is_open else volumes_per_period]:
        previous = planned[-1] if planned else NO_ISSUE
        period, issues = make_period(previous, rng.choice(frequencies), volume_count)
        periods.append(period)
        planned += issues
    combined, merged = combine_some(planned)
    never_published, published = drop_some(merged)
    pattern = {"id": name, "title": f"The {name}", "periods": periods, "combined": with_years(combined, planned),
               "never_published": with_years(never_published, planned)}
    if chance(0.5, "a journal's own claim_after"):
        pattern["claim_after"] = rng.choice([0, 1, 3, 14])
    return pattern, published, sorted(set(merged) - set(published))


def make_shelves(journals, arrived):
    """`arrived` picks the issues that a library might have, from those that a journal published."""
    shelves = {}
    for name, (_, published, _) in journals.items():
        for library in LIBRARIES:
            share = rng.choice([0, 0.1, 0.6, 0.95, 0.99, 1])
            shelves[name, library] = {issue for issue in arrived(published) if rng.random() < share}
    return shelves


def arrived_by_now(published):
    """Each library is a few issues behind the calendar, or ahead of it."""
    on_time = sum(issue.due <= AS_OF for issue in published)
    return published[:max(0, on_time + rng.randint(-6, 2))]


def rows_for(library, name, issue):
    series = "" if issue.series == 1 and chance(0.5, "a row with no series") else issue.series
    for _ in range(2 if chance(0.05, "a second copy") else 1):
        number = issue.number()
        if issue.first < issue.last and chance(0.5, "a row with one number of a combined issue"):
            number = rng.randint(issue.first, issue.last)
        yield library, name, series, issue.volume, number


def holdings_rows(shelves):
    rows = [row for (name, library), held in shelves.items() for issue in sorted(held)
            for row in rows_for(library, name, issue)]
    rng.shuffle(rows)
    return rows


def make_subscriptions(journals):
    """Returns the first and last months of each library's, by journal."""
    subscriptions = {}
    for name in journals:
        for library in sorted(LIBRARIES + ["Annex"]):
            starts = [(rng.randint(1899, 1911), rng.randint(1, 12)) for _ in range(rng.choice([0, 1, 2, 5]))]
            subscriptions[name, library] = [
                (start, months_later(start, rng.choice([0, 1, 11, 40])) if chance(0.8, "an end") else None)
                for start in starts
            ]
    return subscriptions


def subscription_rows(subscriptions):
    rows = [(library, name, month_text(start), month_text(end) if end else "")
            for (name, library), terms in subscriptions.items() for start, end in terms]
    rng.shuffle(rows)
    return rows
