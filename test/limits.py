#!/usr/bin/env python3
"""Runs the built program, $PROGRAM, on journals at the limit of a million numbers, and beyond it."""
import sys

sys.dont_write_bytecode = True
from program import output_of, run, write_holdings, write_journals, write_subscriptions

MILLION = 1_000_000


def period(first_volume, last_volume, issues, **fields):
    return {"first_volume": first_volume, "last_volume": last_volume, "first_year": 1990,
            "volumes_per_year": MILLION, "issues_per_volume": issues} | fields


def write_inputs(periods, held, **exceptions):
    """Central holds each volume and number in `held`. The journal comes after a small one."""
    small = {"id": "small", "title": "Small", "periods": [period(1, 1, 4)]}
    tides = {"id": "tides", "title": "Tides", "periods": periods} | exceptions
    write_journals([small, tides])
    write_holdings(("Central", "tides", "", volume, number) for volume, number in held)


def check_refused(periods, **exceptions):
    write_inputs(periods, [(1, 1)], **exceptions)
    for command in ["statements", "audit"]:
        ran = run(command)
        assert (ran.returncode, ran.stdout) == (2, ""), (periods[0], ran)
        assert ran.stderr.startswith("holdings: journals.json: journal tides: "), (periods[0], ran)


def check_too_large():
    for size in [MILLION + 1, 1200000000000, 2**56, 2**56 + 1, 2**63, 10**30]:
        check_refused([period(1, 1, size)])
        check_refused([period(1, size, 1)])
        check_refused([period(1, size, size)])
    check_refused([period(0, MILLION, 1)])
    check_refused([period(1, 1000, 500), period(1, 1000, 500, series=2), period(1, 1, 1, series=3)])
    check_refused([period(1, 2**56, 2**56, series=series) for series in range(1, 70_000)])
    check_refused([period(1, 1, MILLION + 1, combined=["1/9"])], never_published=["v.1:no.10-99"])


def check_accepted(periods, held, gaps, **exceptions):
    write_inputs(periods, held, **exceptions)
    statements = output_of("statements")
    assert statements.endswith(f",{gaps}\n"), (periods[0], statements[-200:])
    output_of("audit")


def check_exactly_a_million():
    check_accepted([period(1, 1, MILLION)], [(1, 1), (1, 5)], "v.1:no.2-4(1990)")
    check_accepted([period(1, 1000, 500), period(1001, 501_000, 1)], [(1, 1), (501_000, 1)],
                   "v.1:no.2(1990)-v.500999(1990)")

    # Every other volume never appeared, so one run of missing issues breaks into the most gaps.
    gaps = ", ".join(f"v.{volume}(1990)" for volume in range(3, MILLION - 1, 2))
    check_accepted([period(1, MILLION, 1)], [(1, 1), (MILLION - 1, 1)], f'"{gaps}"',
                   never_published=[f"v.{volume}" for volume in range(2, MILLION + 1, 2)])


def check_dated_exceptions():
    """Half a million entries have a year, each in its own volume, or all in one of many periods."""
    never_published = [f"v.{volume}({1989 + volume})" for volume in range(2, MILLION + 1, 2)]
    periods = [period(1, MILLION, 1, volumes_per_year=1)]
    check_accepted(periods, [(1, 1), (5, 1)], "v.3(1992)", never_published=never_published)
    check_refused(periods, never_published=never_published + [f"v.{MILLION}(1990)"])

    periods = [period(1, 1, 10, first_number=10 * n + 1, first_year=1990 + n) for n in range(MILLION // 10)]
    never_published = [f"v.1:no.{number}({1989 + len(periods)})" for number in range(2, MILLION + 1, 2)]
    check_accepted(periods, [(1, 1), (1, 9)], '"v.1:no.3(1990), v.1:no.5(1990), v.1:no.7(1990)"',
                   never_published=never_published)


def check_years():
    """A million volumes have half a million gaps, in one year or in a year each."""
    never_published = [f"v.{volume}" for volume in range(2, MILLION + 1, 2)]
    missing = range(3, MILLION - 1, 2)
    for volumes_per_year, statement, gaps in [
        (MILLION, f"v.1(1990), v.{MILLION - 1}(1990)", (f"v.{volume}(1990)" for volume in missing)),
        (1, f"1990, {1988 + MILLION}", (f"{1989 + volume}" for volume in missing)),
    ]:
        write_inputs([period(1, MILLION, 1, volumes_per_year=volumes_per_year)], [(1, 1), (MILLION - 1, 1)],
                     never_published=never_published)
        public = output_of("statements", "--years")
        assert public.endswith(f'Central,"{statement}","{", ".join(gaps)}"\n'), public[:200]


def check_an_open_period():
    """A thousand years of a thousand numbers are the most that it can plan, and all are claimed."""
    write_inputs([{"first_volume": 1, "first_year": 1990, "issues_per_volume": 1000}], [(1000, 1000)])
    write_subscriptions([("Central", "tides", "1990-01", "")])
    for command in ["statements", "audit", "claims"]:
        ran = run(command, "--as-of", "2989-01")
        assert (ran.returncode, ran.stdout) == (2, ""), ran
        assert ran.stderr.startswith("holdings: journals.json: journal tides: "), ran

        printed = output_of(command, "--as-of", "2988-12")
    assert printed.count(",skipped,\n") == MILLION - 1
    assert printed.endswith("tides,Central,v.1000:no.999(2989),2989-12,skipped,\n")


if __name__ == "__main__":
    check_too_large()
    check_exactly_a_million()
    check_dated_exceptions()
    check_years()
    check_an_open_period()
