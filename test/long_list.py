#!/usr/bin/env python3
"""Lists and converts files that have thousands of interpretations."""
import os
import subprocess
from pathlib import Path

from formats import stored

HINTS = "--grid 2 --range t=180..330 --range p=5e4..11e4 --missing -999"


def field(value):
    marker = (8).to_bytes(4, "big")
    return marker + 2 * stored("ibm32", value) + marker


def run(arguments, exit_code):
    command = [os.environ["PROGRAM"], *arguments.split(), *HINTS.split()]
    done = subprocess.run(command, capture_output=True, text=True, timeout=20)
    assert done.returncode == exit_code, done.stderr
    return done.stdout


def check(temperatures, missing):
    records = temperatures + 1 + missing
    Path("old.dat").write_bytes(field(288) * temperatures + field(100_000) + field(-999) * missing)
    lines = run("identify old.dat", 3).splitlines()
    names = [line.split()[1] for line in lines if line.startswith("Interpretation ")]
    assert len(names) > 1000
    assert lines[-len(names):] == [f"  --choose {name}" for name in names]
    assert len(lines) < 10 * (records + 20) + 3 * len(names), len(lines)

    # The last group is two whole steps that end with the file, so it has no warning.
    printed = run(f"convert old.dat --out new.nc --report new.txt --choose {names[-1]}", 0)
    assert f"Interpretation {names[-1]}\n  byte order" in printed
    assert Path("new.txt").read_text().startswith(printed)


check(600, 900)
check(3000, 3005)
