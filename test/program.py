"""Runs the built program, $PROGRAM, on files in the current folder."""
import json
import os
import shutil
import subprocess
from pathlib import Path

PROGRAM = os.environ["PROGRAM"]


def write_journals(patterns):
    Path("journals.json").write_text(json.dumps(patterns))


def write_holdings(rows):
    """Each row is a library, a journal, a series, a volume and a number."""
    lines = (f"{library},{journal},{series},{volume},{number}\n" for library, journal, series, volume, number in rows)
    Path("holdings.csv").write_text("library,journal,series,volume,number\n" + "".join(lines))


def write_subscriptions(rows):
    """Each row is a library, a journal, and its first and last months."""
    Path("subscriptions.csv").write_text("library,journal,from,to\n" + "".join(",".join(row) + "\n" for row in rows))


def run(command, *options, program=PROGRAM, folder=Path(), timeout=60):
    """Runs a command on the files that it needs, and returns how it ended."""
    files = ["journals.json", "holdings.csv"] + ["subscriptions.csv"] * (command == "claims")
    return subprocess.run([program, command, *(folder / file for file in files), *options],
                          capture_output=True, text=True, timeout=timeout)


def output_of(command, *options, exit_code=0, **how):
    """Returns what a command prints. It has to end with this code, and with no error."""
    ran = run(command, *options, **how)
    assert (ran.returncode, ran.stderr) == (exit_code, ""), (command, options, ran.returncode, ran.stderr)
    return ran.stdout


def with_summarizer(source):
    """Returns a copy of the built program that has this source for legacy/summarizer.py."""
    copy = Path("copy", Path(PROGRAM).name).absolute()
    if not copy.exists():
        shutil.copytree(f"{PROGRAM}.foreign", f"{copy}.foreign", symlinks=True)
        shutil.copy(PROGRAM, copy)
    [summarizer] = Path(f"{copy}.foreign").glob("*/project/summarizer.py")
    shutil.rmtree(summarizer.with_name("__pycache__"), ignore_errors=True)
    summarizer.unlink()
    summarizer.write_text(source)
    return copy
