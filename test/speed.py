#!/usr/bin/env python3
"""Times the built program, $PROGRAM, on large consortia."""
import json
import os
import subprocess
from pathlib import Path


def pattern(name, volumes, issues):
    period = {"first_volume": 1, "last_volume": volumes, "first_year": 1850, "issues_per_volume": issues}
    return {"id": name, "title": name, "periods": [period]}


def write_inputs(patterns, rows):
    """Each row is a library, a journal, a volume and a number."""
    Path("journals.json").write_text(json.dumps(patterns))
    lines = (f"{library},{name},,{volume},{number}\n" for library, name, volume, number in rows)
    Path("holdings.csv").write_text("library,journal,series,volume,number\n" + "".join(lines))


def run(command):
    ran = subprocess.run([os.environ["PROGRAM"], command, "journals.json", "holdings.csv"],
                         capture_output=True, text=True, timeout=30)
    assert (ran.returncode, ran.stderr) == (int(command == "audit"), ""), ran.stderr
    return ran.stdout


def check_a_daily_at_many_libraries():
    """Each branch has two issues every ten years, and its old statement claims the years between."""
    rows = [(f"Branch {branch}", "daily", volume, number)
            for branch in range(800) for volume in range(1, 142, 10) for number in (1, 365)]
    rows += [("Central", "daily", volume, number) for volume in range(1, 142) for number in range(1, 366)]
    write_inputs([pattern("daily", 141, 365)], rows)

    report = run("audit")
    assert report.count("; send borrowers to Central\n") == 800 * 14
    assert f"Issues listed but not on the shelf: {800 * 14 * 9 * 365}\n" in report


if __name__ == "__main__":
    check_a_daily_at_many_libraries()
