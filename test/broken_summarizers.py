#!/usr/bin/env python3
"""Runs the built program, $PROGRAM, with broken code in the old summarizer's place."""
import os
import subprocess
import sys
from pathlib import Path

sys.dont_write_bytecode = True
from consortium import with_summarizer

SAMPLE = Path(__file__).parent.parent / "sample"

# The ways in which Python can end with no answer: by an exception of either kind, or with its process.
ENDINGS = ["raise ValueError('no')", "import catalog_database", "sys.exit('no')", "sys.exit(0)",
           "raise KeyboardInterrupt", "os._exit(0)", "os.kill(os.getpid(), 9)"]
NOT_TEXT = ["None", "['v.8']", "b'v.8'", "chr(0xdc80)"]

# It answers for both of Estuary's libraries, and then comes to Harbor's volume 8.
FAILS_LATE = """
import os, sys
def summarize(pieces):
    if pieces[0][1] != 8:
        return "v.1"
    {}
"""


def run(program, command):
    return subprocess.run([program, command, SAMPLE / "journals.json", SAMPLE / "holdings.csv"],
                          capture_output=True, text=True, timeout=60)


def check(source, listing):
    """The audit has to stop at that listing and say so, and the new statements don't depend on it."""
    program = with_summarizer(os.environ["PROGRAM"], source)
    audit = run(program, "audit")
    assert (audit.returncode, audit.stdout) == (3, ""), (source, audit)
    assert audit.stderr.splitlines()[-1].startswith(f"holdings: {listing}: the old summarizer "), (source, audit)

    statements = run(program, "statements")
    assert (statements.returncode, statements.stderr) == (0, ""), (source, statements)
    assert statements.stdout == (SAMPLE / "statements.csv").read_text(), (source, statements)


if __name__ == "__main__":
    check("def summarize(pieces): return None", "estuary at Central")
    for source in ["", "print 'Python 2'", *(f"import os, sys\n{ending}" for ending in ENDINGS)]:
        check(source, "estuary at Central")
    for ending in ENDINGS + [f"return {value}" for value in NOT_TEXT]:
        check(FAILS_LATE.format(ending), "harbor at Marine")
