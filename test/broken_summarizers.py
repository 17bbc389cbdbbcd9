#!/usr/bin/env python3
"""Runs the built program, $PROGRAM, with broken code in the old summarizer's place."""
import sys
from pathlib import Path

sys.dont_write_bytecode = True
from program import output_of, run, with_summarizer

SAMPLE = Path(__file__).parent.parent / "sample"

EXCEPTIONS = ["raise ValueError('no')", "import catalog_database", "sys.exit('no')", "sys.exit(0)",
              "raise KeyboardInterrupt"]
DEATHS = ["os._exit(0)", "os.kill(os.getpid(), 9)"]
NOT_TEXT = ["None", "['v.8']", "b'v.8'", "chr(0xdc80)"]

FAILS_ON_IMPORT = "import os, sys\n{}"

# It answers for both of Estuary's libraries, and then comes to Harbor's volume 8.
FAILS_LATE = """
import os, sys
def summarize(pieces):
    if pieces[0][1] != 8:
        return "v.1"
    {}
"""


def failed_audit(source):
    """Returns the audit's exit code and errors. It prints no report, and `statements` still works."""
    program = with_summarizer(source)
    statements = output_of("statements", program=program, folder=SAMPLE)
    assert statements == (SAMPLE / "statements.csv").read_text(), (source, statements)

    audit = run("audit", program=program, folder=SAMPLE)
    assert audit.stdout == "", (source, audit)
    return audit.returncode, audit.stderr


def check_stops_at(listing, source):
    code, errors = failed_audit(source)
    assert code == 3 and errors.startswith(f"holdings: {listing}: the old summarizer failed: "), (source, code, errors)


def check_dies(source):
    code, errors = failed_audit(source)
    assert code == 101 and errors.startswith("The process for src/old_summarizer "), (source, code, errors)


if __name__ == "__main__":
    for source in ["def summarize(pieces): return None", "", "print 'Python 2'"]:
        check_stops_at("estuary at Central", source)
    for ending in EXCEPTIONS:
        check_stops_at("estuary at Central", FAILS_ON_IMPORT.format(ending))
        check_stops_at("harbor at Marine", FAILS_LATE.format(ending))
    for value in NOT_TEXT:
        check_stops_at("harbor at Marine", FAILS_LATE.format(f"return {value}"))
    for ending in DEATHS:
        check_dies(FAILS_ON_IMPORT.format(ending))
        check_dies(FAILS_LATE.format(ending))
