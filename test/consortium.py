#!/usr/bin/env python3
"""Runs the built program, $PROGRAM, on a made-up consortium, and checks all that it prints.

made_up.py draws the input, and model.py says what should be printed. They share nothing with the
program but the old summarizer. The floors here, such as 50 of each feature, show that the input is
varied enough. They're close to what the one seed gives, so a change to the draws can trip them.
"""
import csv
import io
import re
import sys
from collections import Counter
from itertools import zip_longest
from pathlib import Path

sys.dont_write_bytecode = True
sys.path.insert(0, str(Path(__file__).parent.parent / "legacy"))
import careless_summarizer
from made_up import (AS_OF, FREQUENCIES, arrived_by_now, chance, drawn, holdings_rows, make_journal, make_shelves,
                     make_subscriptions, rng, subscription_rows)
from model import (audit_report, by_volume, claim_rows, expand, gaps_of, month_text, public_range, range_text, runs,
                   statement_text, still_to_come)
from program import PROGRAM, output_of, with_summarizer, write_holdings, write_journals, write_subscriptions
from summarizer import summarize


def write_inputs(journals, shelves):
    write_journals([pattern for pattern, _, _ in journals.values()])
    write_holdings(holdings_rows(shelves))


def month_option(as_of):
    return ["--as-of", month_text(as_of)] if as_of else []


def check_statement(row, published, volumes, never, held):
    assert expand(row["statement"], volumes) == runs(published, held), row
    gaps = gaps_of(published, volumes, never, held)
    assert expand(row["gaps"], volumes) == gaps, row
    assert row["statement"] == statement_text(published, volumes, held), row
    assert row["gaps"] == ", ".join(range_text(issues, volumes) for issues in gaps), row
    for issues, passed_over in zip(gaps, expand(row["gaps"], by_volume(never))):
        for key in by_volume(passed_over):
            assert key in volumes and set(issues).issuperset(volumes[key]), row
    for series, volume, by_number in re.findall(r"(?:ser\.(\d+):)?v\.(\d+)(:no)?", row["statement"]):
        assert held.issuperset(volumes[int(series or 1), int(volume)]) == (not by_number), row


def check_statements(journals, shelves, as_of=None):
    csv.field_size_limit(sys.maxsize)
    rows = list(csv.DictReader(io.StringIO(output_of("statements", *month_option(as_of)))))
    assert [(row["journal"], row["library"]) for row in rows] == [key for key in shelves if shelves[key]]
    for row in rows:
        _, published, never = journals[row["journal"]]
        check_statement(row, published, by_volume(published), never, shelves[row["journal"], row["library"]])


def check_years(journals, as_of=None):
    """Compares --years with the statements that check_statements has passed, range by range."""
    plain, public = (list(csv.reader(io.StringIO(output_of("statements", *more, *month_option(as_of)))))
                     for more in ([], ["--years"]))
    assert public[0] == plain[0] and [row[:2] for row in public] == [row[:2] for row in plain]
    totals = Counter()
    for (name, _, statement, gaps), row in zip(plain[1:], public[1:]):
        pattern, published, never = journals[name]
        volumes = by_volume(published + still_to_come(pattern, published + never))
        expected = [", ".join(public_range(text, volumes, avoided, totals) for text in filter(None, cell.split(", ")))
                    for cell, avoided in [(statement, {}), (gaps, by_volume(never))]]
        assert row[2:] == expected, (row, expected)
    assert len(totals) == 3 and min(totals.values()) >= 50, totals


def check_audit(program, journals, shelves, summarizer, as_of=None):
    """Compares every line of the report, and returns its totals."""
    expected, totals = audit_report(journals, shelves, summarizer, as_of)
    report = output_of("audit", *month_option(as_of), exit_code=1, program=program)
    for line, wanted in zip_longest(report.splitlines(), expected):
        assert line == wanted, (line, wanted)
    return totals


def check_claims(journals, shelves):
    """Compares every row, and returns how many there are for each reason."""
    subscriptions = make_subscriptions(journals)
    write_subscriptions(subscription_rows(subscriptions))
    expected = claim_rows(journals, shelves, subscriptions, AS_OF)
    printed = output_of("claims", *month_option(AS_OF))
    for row, wanted in zip_longest(csv.reader(io.StringIO(printed)), expected):
        assert row == wanted, (row, wanted)
    return Counter(row[4] for row in expected[1:])


def check_without_a_month(careless):
    journals = {f"j{n}": make_journal(f"j{n}", FREQUENCIES, rng.randint(1, 8)) for n in range(300)}
    journals["daily"] = make_journal("daily", [365], 50)
    shelves = make_shelves(journals, lambda published: published)
    write_inputs(journals, shelves)
    assert min(drawn.values()) >= 50, drawn

    check_statements(journals, shelves)
    check_years(journals)
    assert check_audit(PROGRAM, journals, shelves, summarize)["not_on_shelf"] > 1000

    totals = check_audit(careless, journals, shelves, careless_summarizer.summarize)
    assert min(totals["not_on_shelf"], totals["not_listed"]) > 1000, totals


def check_journals_still_coming_out(careless):
    journals = {f"j{n}": make_journal(f"j{n}", FREQUENCIES, rng.randint(1, 6), chance(0.7, "an open period"))
                for n in range(300)}
    shelves = make_shelves(journals, arrived_by_now)
    write_inputs(journals, shelves)

    check_statements(journals, shelves, AS_OF)
    check_years(journals, AS_OF)
    for more in [[], ["--years"]]:
        months = [AS_OF, (1908, 1), (1909, 1), (1950, 12)]
        assert len({output_of("statements", *more, *month_option(month)) for month in months}) == 1

    check_audit(PROGRAM, journals, shelves, summarize, AS_OF)
    totals = check_audit(careless, journals, shelves, careless_summarizer.summarize, AS_OF)
    assert min(totals["not_on_shelf"], totals["not_listed"], totals["not_out"]) > 1000, totals

    reasons = check_claims(journals, shelves)
    assert min(reasons["skipped"], reasons["overdue"]) > 1000, reasons
    assert min(drawn.values()) >= 50, drawn


def main():
    careless = with_summarizer(Path(careless_summarizer.__file__).read_text())
    check_without_a_month(careless)
    check_journals_still_coming_out(careless)


if __name__ == "__main__":
    main()
