#!/usr/bin/env python3
"""Runs README.md's example with the built program, $PROGRAM, and compares what it prints."""
import os
import re
import subprocess
from pathlib import Path

if __name__ == "__main__":
    readme = (Path(__file__).parent.parent / "README.md").read_text()
    commands, output = (re.search(f"```{kind}\n(.*?)```", readme, re.DOTALL)[1] for kind in ["sh", "csv"])
    Path("tmp").mkdir()
    Path("tmp/main").symlink_to(os.environ["PROGRAM"])
    ran = subprocess.run(["sh", "-ec", commands], capture_output=True, text=True, timeout=60)
    assert (ran.returncode, ran.stdout, ran.stderr) == (0, output, ""), ran
