#!/usr/bin/env python3
"""Puts slips in the two steps that load a CSV file, and checks that each stops the step's proofs.

It works on a copy of the project, and needs `stet` on the PATH.
"""
import shutil
import subprocess
import sys
import tempfile
from pathlib import Path

PROJECT = Path(__file__).resolve().parent.parent

SHELVE = '@shelve(Row { library: "Central", journal: "tides", series: none, volume: 1, number: "1" })'
SUBSCRIBE = '@subscribe(Subscription { library: "Central", journal: "tides", from: Month.of(1990, 1), to: none })'

# This keeps the spellings right, so that only the claims about the rows can object.
SPELL = '@libraries.add("Central", :holdings, 1)'


def slips(kind, contents):
    """Each is the lines that take the place of the step's call of the loop."""
    def load(text=contents):
        return f"@add_rows(:{kind}, {text})"

    def also(*calls):
        refusing = [f'  {call} catch _ {{ fail BadInput {{ problems: ["no"] }} }}' for call in calls]
        return [load(), f"if {contents}.has('^') {{", *refusing, "}"]

    return {
        "puts everything back": ["before = copy self", load(), f"if {contents}.has('~') {{ self = before }}"],
        "shelves another issue": also(SPELL, SHELVE),
        "adds another subscription": also(SPELL, SUBSCRIBE),
        "loads another file too": also(load(f"{contents}.replace(\"^\", \"1\")")),
        "leaves out the last byte": [load(f"{contents}.first_items(max({contents}.size - 1, 0))")],
        "accepts a file with bad rows": [f"{load()} catch _ {{}}"],
    }


def passes(copy, *command):
    return subprocess.run(["stet", *command], cwd=copy, capture_output=True).returncode == 0


def slips_that_are_proved(copy, kind):
    step, contents = f"Consortium.add_{kind}", f"{kind}_csv"
    file = copy / "src" / f"{kind}.stet"
    source, call = file.read_text(), f"@add_rows(:{kind}, {contents})"
    assert source.count(call) == 1 and passes(copy, "prove", step), step

    proved = []
    for name, lines in slips(kind, contents).items():
        file.write_text(source.replace(call, "\n  ".join(lines)))
        assert passes(copy, "check"), f"{step} doesn't compile if it {name}"
        if passes(copy, "prove", step):
            proved.append(f"{step} is still proved if it {name}")

    file.write_text(source)
    return proved


if __name__ == "__main__":
    with tempfile.TemporaryDirectory() as folder:
        copy = Path(shutil.copytree(PROJECT, Path(folder, "project"), ignore=shutil.ignore_patterns(".git", "tmp")))
        proved = slips_that_are_proved(copy, "holdings") + slips_that_are_proved(copy, "subscriptions")

    sys.exit("\n".join(proved) or None)
