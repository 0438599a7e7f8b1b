#!/usr/bin/env python3
"""Converts random files in every layout, and checks each value and byte with exact fractions."""
import itertools
import math
import os
import random
import struct
import subprocess
from fractions import Fraction
from pathlib import Path

import netcdf_reader

STEPS, COLUMNS, ROWS = 3, 20, 10
MINUS_999 = {
    "ieee32": "c479c000",
    "ibm32": "c33e7000",
    "ieee64": "c08f380000000000",
    "ibm64": "c33e700000000000",
}
rng = random.Random(1)


def true_value(form, word):
    if form.startswith("ieee"):
        return struct.unpack(">f" if len(word) == 4 else ">d", word)[0]
    fraction = Fraction(int.from_bytes(word[1:], "big"), 256 ** (len(word) - 1))
    return (-1) ** (word[0] >> 7) * fraction * Fraction(16) ** ((word[0] & 127) - 64)


def random_word(form):
    missing = bytes.fromhex(MINUS_999[form])
    word = rng.randbytes(len(missing))
    return word if rng.random() < 0.9 and math.isfinite(true_value(form, word)) else missing


def check(order, marker_width, form, tail):
    source, roles, labels, fields, inexact = bytearray(), [], [], [], []

    def put(raw, role):
        source.extend(raw)
        roles.extend([role] * len(raw))

    def put_record(raw, role):
        marker = len(raw).to_bytes(marker_width, order)
        put(marker, "marker")
        put(raw, role)
        put(marker, "marker")

    put_record(b"RUN 7", "unexplained")
    for step in range(STEPS):
        labels.append(rng.randbytes(6))
        put_record(labels[-1], "unexplained")
        words = [random_word(form) for _ in range(COLUMNS * ROWS)]
        values = [true_value(form, word) for word in words]
        fields.append([math.nan if value == -999 else float(value) for value in values])
        for cell, (word, value) in enumerate(zip(words, values)):
            if float(value) != value:
                offset = len(source) + marker_width + cell * len(word)
                inexact.append((f"{offset} v_3 {step} {cell} {word.hex()}", float(value)))
        put_record(b"".join(word if order == "big" else word[::-1] for word in words), "data")
    put(tail, "unexplained")
    Path("old.dat").write_bytes(source)

    arguments = (
        f"convert old.dat --out new.nc --report new.txt --grid {COLUMNS}x{ROWS} --missing -999"
        f" --range v=-1.7976931348623157e308..1.7976931348623157e308"
        f" --choose {order}-{marker_width}-{form}"
    )
    run = subprocess.run([os.environ["PROGRAM"], *arguments.split()], capture_output=True)
    assert run.returncode == (4 if tail or inexact else 0), run
    assert Path("old.dat").read_bytes() == source

    attributes, variables = netcdf_reader.read(Path("new.nc").read_bytes())
    expected = {"unexplained_1": [b"RUN 7"], "unexplained_2": labels, "v_3": fields}
    if tail:
        expected["unexplained_tail"] = [tail]
    # As text, a NaN equals itself.
    assert repr({name: v["values"] for name, v in variables.items()}) == repr(expected)
    assert variables["v_3"]["shape"] == [0, ROWS, COLUMNS]
    assert math.isnan(variables["v_3"]["attributes"]["_FillValue"][0])
    assert variables["v_3"]["attributes"]["inexact_count"] == [len(inexact)]
    for role in ("marker", "data", "unexplained"):
        assert attributes[f"source_{role}_bytes"] == [roles.count(role)]

    *_, ledger, rounded = (part.splitlines()[1:] for part in Path("new.txt").read_text().split("\n\n"))
    accounted = []
    for offset, length, role in map(str.split, ledger):
        assert int(offset) == len(accounted)
        accounted += [role] * int(length)
    assert accounted == roles
    listed = [line.strip().rsplit(" ", 1) for line in rounded]
    assert [(place, float(value)) for place, value in listed] == inexact


for case in itertools.product(("big", "little"), (2, 4, 8), MINUS_999, (b"", b"a torn record")):
    print(case)
    check(*case)
