#!/usr/bin/env python3
"""Converts 120 months with 64 MiB of zeros, wherever those lie among them."""
import os
import subprocess
from pathlib import Path

from formats import stored

GAP = 64 << 20


def record(contents):
    marker = len(contents).to_bytes(4, "big")
    return marker + contents + marker


MONTH = [record(b"lab"), record(2 * stored("ibm32", 288)), record(2 * stored("ibm32", 100_000))]


def check(records_before, group, exit_code):
    records = MONTH * 120
    before, after = b"".join(records[:records_before]), b"".join(records[records_before:])
    Path("old.dat").write_bytes(before + bytes(GAP) + after)
    arguments = "convert old.dat --out new.nc --report new.txt"
    hints = "--grid 2 --range t=180..330 --range p=5e4..11e4"
    command = [os.environ["PROGRAM"], *arguments.split(), *hints.split()]
    done = subprocess.run(command, capture_output=True, text=True, timeout=60)
    assert done.returncode == exit_code, done.stderr

    assert len(done.stdout) < 100_000, len(done.stdout)
    assert done.stdout.endswith(f"Only big-4-ibm32/2/{group} fits.\n")
    (row,) = (line.split() for line in done.stdout.splitlines() if "empty" in line)
    assert (row[0], row[-3]) == (f"unexplained_{records_before + 1}", "8,388,608"), row

    report = Path("new.txt").read_text()
    assert len(report) < 100_000 and f"\n  {len(before)} {GAP} marker\n" in report


check(300, "0+3", 4)
check(0, "8388608+3", 0)
check(60, "8388668+3", 4)
check(180, "0+8388968", 0)
