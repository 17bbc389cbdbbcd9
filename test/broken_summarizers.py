#!/usr/bin/env python3
"""Runs the built program, $PROGRAM, with broken code in the old summarizer's place."""
import os
import subprocess
import sys
from pathlib import Path

sys.dont_write_bytecode = True
from consortium import with_summarizer

SAMPLE = Path(__file__).parent.parent / "sample"


def run(program, command):
    return subprocess.run([program, command, SAMPLE / "journals.json", SAMPLE / "holdings.csv"],
                          capture_output=True, text=True, timeout=60)


def check(source, listing):
    """The audit has to stop at that listing and say so, and the new statements don't depend on it."""
    program = with_summarizer(os.environ["PROGRAM"], source)
    audit = run(program, "audit")
    assert (audit.returncode, audit.stdout) == (3, ""), (source, audit)
    assert audit.stderr.splitlines()[-1].startswith(f"holdings: {listing}: the old summarizer "), (source, audit)

    statements = run(program, "statements")
    assert (statements.returncode, statements.stderr) == (0, ""), (source, statements)
    assert statements.stdout == (SAMPLE / "statements.csv").read_text(), (source, statements)


if __name__ == "__main__":
    check("def summarize(pieces): return None", "estuary at Central")
    check("import catalog_database", "estuary at Central")
