#!/usr/bin/env python3
"""Times the built program, $PROGRAM, on large consortia."""
import resource
import sys

sys.dont_write_bytecode = True
from program import output_of, write_holdings, write_journals, write_subscriptions

MAX_SECONDS = 30


def pattern(name, volumes, issues):
    period = {"first_volume": 1, "last_volume": volumes, "first_year": 1850, "issues_per_volume": issues}
    return {"id": name, "title": name, "periods": [period]}


def write_inputs(patterns, rows):
    """Each row is a library, a journal, a volume and a number."""
    write_journals(patterns)
    write_holdings((library, name, "", volume, number) for library, name, volume, number in rows)


def check_a_daily_at_many_libraries():
    """Each branch has two issues every ten years, and its old statement claims the years between."""
    rows = [(f"Branch {branch}", "daily", volume, number)
            for branch in range(800) for volume in range(1, 142, 10) for number in (1, 365)]
    rows += [("Central", "daily", volume, number) for volume in range(1, 142) for number in range(1, 366)]
    write_inputs([pattern("daily", 141, 365)], rows)

    report = output_of("audit", exit_code=1, timeout=MAX_SECONDS)
    assert report.count("; send borrowers to Central\n") == 800 * 14
    assert f"Issues listed but not on the shelf: {800 * 14 * 9 * 365}\n" in report


def check_many_issues_that_never_appeared():
    """Each branch lacks the same whole volumes, in which nearly a million issues never appeared."""
    never_published = [f"v.{volume}:no.2-999" for volume in range(1, 1001)]
    write_inputs([pattern("rare", 1000, 1000) | {"never_published": never_published}],
                 ((f"Branch {branch}", "rare", volume, 1) for branch in range(2000) for volume in (1, 1000)))

    statements = output_of("statements", timeout=MAX_SECONDS)
    assert statements.count(",v.1:no.1000(1850)-v.999(2848)\n") == 2000


def check_many_subscriptions():
    """A library has a subscription for each odd month of 8,000 years, four times over."""
    write_inputs([pattern("long", 8000, 120)], [])
    months = [f"{year}-{month:02}" for year in range(1850, 9850) for month in range(1, 13, 2)]
    write_subscriptions(("Central", "long", month, month) for month in 4 * months)

    claims = output_of("claims", "--as-of", "9999-12", timeout=MAX_SECONDS)
    assert claims.count(",overdue,\n") == 10 * len(months)


WEEKLY = {"journals": 1, "libraries": 50, "volumes": 10, "issues": 52}
DAILY = {"journals": 1, "libraries": 50, "volumes": 41, "issues": 365}

# The sizes to start from, and which issues a branch holds, given the last number of a volume.
SHELVES = {
    "whole": (WEEKLY, lambda volume, number, last: True),
    "scattered": (WEEKLY, lambda volume, number, last: (volume + number) % 5 in (0, 2)),
    "glossed over for years": (DAILY, lambda volume, number, last: volume % 5 == 1 and number in (1, last)),
}


def processor_seconds(holds, journals, libraries, volumes, issues):
    """Times each command. The branches are alike, so the output grows no faster than the input."""
    names = [f"j{n}" for n in range(journals)]
    published = [(volume, number) for volume in range(1, volumes + 1) for number in range(1, issues + 1)]
    held = [issue for issue in published if holds(*issue, issues)]
    shelves = {"Central": published, "Annex": [(1, 1), (1, 3)]} | {f"Branch {n}": held for n in range(libraries)}
    write_inputs([pattern(name, volumes, issues) for name in names],
                 ((library, name, *issue) for name in names for library in shelves for issue in shelves[library]))
    write_subscriptions((library, name, "1850-01", "1850-01") for name in names for library in shelves)

    seconds = {}
    for command, options, exit_code in [("statements", [], 0), ("audit", [], 1), ("claims", ["--as-of", "9999-12"], 0)]:
        before = resource.getrusage(resource.RUSAGE_CHILDREN)
        output_of(command, *options, exit_code=exit_code, timeout=MAX_SECONDS)
        after = resource.getrusage(resource.RUSAGE_CHILDREN)
        seconds[command] = after.ru_utime - before.ru_utime + after.ru_stime - before.ru_stime
    return seconds


def check_time_grows_with_the_input():
    """Sixteen times as much of any one thing should take about 16 times as long, and not 256.

    Three times that is allowed, and a second more, so that a busy machine doesn't fail it.
    """
    for shape, (sizes, holds) in SHELVES.items():
        small = processor_seconds(holds, **sizes)
        for grown, size in sizes.items():
            large = processor_seconds(holds, **sizes | {grown: 16 * size})
            for command in small:
                assert large[command] < 48 * small[command] + 1, (command, shape, grown, small, large)


if __name__ == "__main__":
    check_time_grows_with_the_input()
    check_a_daily_at_many_libraries()
    check_many_issues_that_never_appeared()
    check_many_subscriptions()
