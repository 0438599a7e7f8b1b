#!/usr/bin/env python3
"""Converts random files in every layout, and checks each value and byte with exact fractions."""
import itertools
import math
import multiprocessing
import os
import random
import re
import subprocess
from fractions import Fraction
from pathlib import Path

import netcdf_reader
from formats import (
    WIDTHS, kept_numbers, matched_by, near_miss, nearest_double, stored, true_value, words_around,
)

STEPS = 3
ANY_VALUE = "v=-1.7976931348623157e308..1.7976931348623157e308"
rng, fill_rng = random.Random(), random.Random()


class Source:
    """A file that's being made up, with all that its conversion has to say."""

    def __init__(self, layout, codes, ranges=ANY_VALUE):
        self.order, self.marker_width, self.form = layout
        self.codes, self.ranges = codes, ranges.split()
        self.ends = [[float(end) for end in one.split("=")[1].split("..")] for one in self.ranges]
        self.matched = set().union(*(matched_by(self.form, code) for code in codes))
        self.kept = kept_numbers(self.form, codes, self.ends)
        self.missing = self.matched - set(self.kept)
        self.kept_in_fields = set()
        self.bytes, self.roles, self.variables = bytearray(), [], {}
        self.coordinates, self.records = [], []

    def put(self, raw, role):
        self.bytes.extend(raw)
        self.roles.extend([role] * len(raw))

    def put_record(self, raw, role):
        marker = len(raw).to_bytes(self.marker_width, self.order)
        self.put(marker, "marker")
        self.put(raw, role)
        self.put(marker, "marker")
        self.records.append(raw)

    def words_on(self, grids, form):
        """Returns each field's words, as they'd be under any number format."""
        width, direction = WIDTHS[form], 1 if self.order == "big" else -1
        return [
            [raw[at : at + width][::direction] for at in range(0, len(raw), width)]
            for raw in self.records
            if any(len(raw) == width * math.prod(map(int, grid.split("x"))) for grid in grids)
        ]

    def variable(self, name, shape):
        """A shape begins with 0 if the variable has a value for each step."""
        return self.variables.setdefault(name, dict(shape=shape, values=[], inexact=[], texts={}))

    def coordinate(self, name, shape, values, **texts):
        self.coordinates.append(name)
        self.variable(name, shape).update(values=values, axes=[name], texts=texts)

    def label(self, name, shape):
        raw = rng.randbytes(shape[-1])
        self.variable(name, shape)["values"].append(raw)
        self.put_record(raw, "unexplained")

    def field(self, name, shape, draw_word, level=0, levels=1):
        variable = self.variable(name, shape)
        cells = math.prod(length for length in shape if length) // levels
        words = [draw_word() for _ in range(cells)]
        if level == 0:
            variable["values"].append([])
        step, doubles = len(variable["values"]) - 1, variable["values"][-1]
        for position, word in enumerate(words):
            cell = len(doubles)
            value, double = true_value(self.form, word), nearest_double(self.form, word)
            doubles.append(math.nan if value in self.missing else double)
            if value in self.kept:
                self.kept_in_fields.add(value)
            if value not in self.missing and value != double:
                offset = len(self.bytes) + self.marker_width + position * len(word)
                variable["inexact"].append((f"{offset} {name} {step} {cell} {word.hex()}", double))
        self.put_record(b"".join(w if self.order == "big" else w[::-1] for w in words), "data")

    def tail(self, raw, name="unexplained_tail"):
        if raw:
            self.variable(name, [len(raw)])["values"].append(raw)
            self.put(raw, "unexplained")

    def is_field(self, name):
        first = self.variables[name]["values"][0]
        return name not in self.coordinates and not isinstance(first, bytes)

    def missing_word(self):
        return stored(self.form, rng.choice(sorted(self.missing)))

    def any_word(self):
        word = rng.randbytes(WIDTHS[self.form])
        is_kept = rng.random() < 0.9 and math.isfinite(true_value(self.form, word))
        return word if is_kept else self.missing_word()

    def between(self, low, high):
        def draw_word():
            value = low + (high - low) * Fraction(rng.getrandbits(64), 1 << 64)
            return stored(self.form, value) if rng.random() < 0.9 else self.missing_word()

        return draw_word


def run_program(arguments):
    print(arguments)
    return subprocess.run([os.environ["PROGRAM"], *arguments.split()], capture_output=True)


def check(source, hints, choice="", has_left_overs=False):
    Path("old.dat").write_bytes(source.bytes)
    arguments = (
        f"convert old.dat --out new.nc --report new.txt {hints}"
        + "".join(f" --range {one}" for one in source.ranges)
        + "".join(f" --missing {code}" for code in source.codes)
        + f" --choose {source.order}-{source.marker_width}-{source.form}{choice}"
    )
    run = run_program(arguments)
    inexact = [line for variable in source.variables.values() for line in variable["inexact"]]
    has_warning = inexact or has_left_overs or "unexplained_tail" in source.variables
    lines = run.stderr.decode().splitlines()
    earlier = check_near_misses(source, re.findall(r"--grid (\S+)", hints), lines)
    has_warning = has_warning or source.kept_in_fields or len(earlier) < len(lines)
    assert run.returncode == (4 if has_warning else 0), run
    check_kept_warnings(source, earlier)
    assert Path("old.dat").read_bytes() == source.bytes
    check_netcdf(source)
    check_report(source, inexact)
    if fill_rng.random() < 0.25:
        check_fill(source, arguments, run)


def check_fill(source, arguments, plain):
    """Converts again, with a fill that's zero, a code, a real value or the double beside one."""
    real = {
        name: real_values(variable)
        for name, variable in source.variables.items()
        if source.is_field(name)
    }
    near = [fill_rng.choice(values) for values in real.values() if values]
    fill = fill_rng.choice(
        [0.0, -0.0, *map(float, source.codes), *near, *(math.nextafter(one, 0) for one in near)]
    )
    report = Path("new.txt").read_bytes()
    Path("new.txt").unlink()
    Path("new.nc").unlink()

    run = run_program(f"{arguments} --fill {fill}")
    clashes = [name for name, values in real.items() if fill in values]
    assert run.stdout == plain.stdout
    if clashes:
        assert run.returncode == 2, run
        assert re.fullmatch(f"oldmodel: --fill .* in {clashes[0]}\n", run.stderr.decode()), run
        assert not Path("new.txt").exists() and not Path("new.nc").exists()
    else:
        assert (run.returncode, run.stderr) == (plain.returncode, plain.stderr), run
        assert Path("new.txt").read_bytes() == report
        check_netcdf(source, fill)


def split_last_warnings(lines, wording, count):
    """Checks that just the last lines have this wording. Returns the others, and their parts."""
    found = [re.fullmatch(f"oldmodel: warning: {wording}", line) for line in lines]
    others = len(lines) - count
    assert others >= 0 and not any(found[:others]) and all(found[others:]), (lines, wording, count)
    return lines[:others], [match.groups() for match in found[others:]]


def check_near_misses(source, grids, lines):
    """Returns the lines before those about layouts that one number rejects."""
    expected = []
    for form in WIDTHS:
        number = near_miss(form, source.words_on(grids, form), source.codes, source.ends)
        if number is not None:
            expected.append((f"{source.order}-{source.marker_width}-{form}", repr(number)))
    wording = r"(\S+) would fit if (\S+) were missing"
    earlier, found = split_last_warnings(lines, wording, len(expected))
    assert [(layout, repr(float(number))) for layout, number in found] == expected, lines
    return earlier


def check_kept_warnings(source, lines):
    expected = [(number, float(source.kept[number])) for number in sorted(source.kept_in_fields)]
    wording = r"(-?\d+) is kept as a value, but may be the code (\S+)"
    _, found = split_last_warnings(lines, wording, len(expected))
    assert [(int(number), float(code)) for number, code in found] == expected, lines


def check_netcdf(source, fill=math.nan):
    attributes, variables = netcdf_reader.read(Path("new.nc").read_bytes(), source.coordinates)
    for role in ("marker", "data", "unexplained"):
        assert attributes[f"source_{role}_bytes"] == [source.roles.count(role)]
    assert attributes["source_missing_codes"] == [float(code) for code in source.codes]

    assert list(variables) == list(source.variables)
    for name, expected in source.variables.items():
        values = expected["values"]
        if source.is_field(name):
            values = [[fill if math.isnan(value) else value for value in step] for step in values]
            check_field_attributes(variables[name]["attributes"], expected, fill)
        else:
            assert not variables[name]["attributes"].keys() & {"_FillValue", "missing_value"}, name

        # As text, a NaN equals itself.
        assert repr(variables[name]["values"]) == repr(values), name
        assert variables[name]["shape"] == expected["shape"], name
        if "axes" in expected:
            assert variables[name]["axes"] == expected["axes"], name
        for attribute, text in expected["texts"].items():
            assert variables[name]["attributes"][attribute] == text.encode(), name


def real_values(variable):
    return [value for step in variable["values"] for value in step if not math.isnan(value)]


def check_field_attributes(attributes, expected, fill):
    real = real_values(expected)
    assert repr(attributes["_FillValue"]) == repr([fill])
    assert repr(attributes.get("missing_value")) == repr(None if math.isnan(fill) else [fill])
    assert attributes["missing_count"] == [sum(map(len, expected["values"])) - len(real)]
    assert attributes["inexact_count"] == [len(expected["inexact"])]
    assert attributes.get("actual_range") == ([min(real), max(real)] if real else None)


def check_report(source, inexact):
    sections = Path("new.txt").read_text().split("\n\n")
    *_, ledger, rounded = (section.splitlines()[1:] for section in sections)
    accounted = []
    for offset, length, role in map(str.split, ledger):
        assert int(offset) == len(accounted)
        accounted += [role] * int(length)
    assert accounted == source.roles
    listed = [line.strip().rsplit(" ", 1) for line in rounded]
    assert [(place, float(value)) for place, value in listed] == inexact


def check_any_bits(layout, tail):
    source = Source(layout, ["-999"])
    source.label("unexplained_1", [5])
    for _ in range(STEPS):
        source.label("unexplained_2", [0, 6])
        source.field("v_3", [0, 10, 20], source.any_word)
    source.tail(tail)
    check(source, "--grid 20x10")


def check_model_run(layout, is_cut_short):
    """A title, an empty record and a land mask come before steps that use two grids."""
    source = Source(layout, ["1e20", "-999.9"], "mask=0..1 t=180..330 p=5e4..11e4")
    source.label("unexplained_1", [5])
    source.put_record(b"", "unexplained")
    source.field("mask_3", [3, 5], source.between(0, 1))
    for step in range(STEPS):
        pressure = source.missing_word if step == 1 else source.between(60_000, 100_000)
        source.label("unexplained_4", [0, 7])
        source.field("t_5", [0, 3, 5], source.between(200, 300))
        source.field("t_6", [0, 3, 5], source.between(200, 300))
        source.field("p_7", [0, 3, 5], pressure)
        source.field("t_8", [0, 2, 3, 4], source.between(200, 300))
    if is_cut_short:
        source.label("unexplained_19", [7])
        source.field("t_20", [3, 5], source.between(200, 300))
        source.tail(b"a torn record")

    # Neither of the chosen grids is the first of its size.
    grids = "--grid 3x5 --grid 5x3 --grid 6x4 --grid 4x3x2"
    check(source, grids, "/5x3/4x3x2", has_left_overs=is_cut_short)


def check_code(layout, code):
    """The field has each number that the code matches, and the 16 on either side of it."""
    source = Source(layout, [code])
    words = [w for number in sorted(source.matched) for w in words_around(source.form, number, 16)]
    source.field("v_1", [0, len(words)], iter(words).__next__)
    check(source, f"--grid {len(words)}")


def check_codes_near_whole_numbers(layout):
    """Some of the numbers that the codes match are in the header, a step or a left-over record."""
    wholes = [rng.choice([-1, 1]) * 10 ** rng.randrange(11) for _ in range(2)]
    codes = [
        repr(rng.choice(wholes) * (1 + rng.choice([0, -1e-9, 1e-9, -1e-8, -1e-7, -1e-6, 1e-3])))
        for _ in range(rng.randrange(1, 5))
    ]
    low, high = sorted(float(end) for end in rng.sample(codes + ["-2e10", "2e10", "0.5"], 2))
    source = Source(layout, codes, f"v={low}..{high}")
    numbers = sorted(source.matched)

    def draw_word():
        return stored(source.form, rng.choice(numbers))

    source.field("v_1", [2], draw_word)
    source.label("unexplained_2", [0, 3])
    source.field("v_3", [0, 2], draw_word)
    source.field("v_4", [2], draw_word)
    source.label("unexplained_5", [5])
    check(source, "--grid 2 --group 1+2", has_left_overs=True)


def check_name(layout, name):
    """The records have each number that's also the length of an axis or a label."""
    source = Source(layout, ["-999"], f"{name}=0..1")
    for number in (1, 2, 3):
        source.field(f"{name}_{number}", [0, 3, 2, 1], source.between(0, 1))
    source.label("unexplained_4", [0, 3])
    check(source, "--grid 1x2x3 --group 0+4")


def check_range_ends(layout, end):
    """The field has all that a program could have stored for a range's only value."""
    source = Source(layout, ["1e-30"], f"v={end}..{end}")
    words = [
        stored(source.form, true_value(form, stored(form, Fraction(end), rounding)))
        for form in (source.form, source.form.replace("64", "32"))
        for rounding in ([round] if form == "ieee64" else [math.floor, math.ceil])
    ]
    source.field("v_1", [0, len(words)], iter(words).__next__)
    check(source, f"--grid {len(words)}")


def check_described_run(layout, has_times):
    """Variables come whole or by levels, among labels. Some have names that the program makes."""
    source = Source(layout, ["-999"], "t=180..330 p=5e4..11e4")
    limits = {"t": (200, 300), "p": (60_000, 100_000)}
    tricky = "x_3 x_3_ y_2 bytes_5 unexplained_1 unexplained_1_ unexplained_2 unexplained_tail a b"
    x, y, z, unused, *quantities = mine = rng.sample(tricky.split(), 9)
    levels = [850.0, 500.0, 0.1, -7.0][: rng.randint(1, 4)]
    axes = {z: levels, unused: [1.0], x: [0.0, 120.0, 240.0], y: [45.5, -45.5]}
    lines = [f"axis, {name}, {name} unit, {' '.join(map(str, axes[name]))}" for name in axes]

    plans = {"once": [], "step": []}
    for name, kind in zip(quantities, ["step"] + rng.choices(list(plans), k=4)):
        used, holder = [x, y, z][: rng.randint(1, 3)], rng.choice("tp")
        count = len(axes[used[-1]]) if len(used) > 1 and rng.random() < 0.7 else 1
        plans[kind].append((name, used, holder, count, [rng.random() < 0.3 for _ in range(count)]))
        lines.append(f"{kind}, {name}, °{name}, {holder}, {' '.join(used)}")

    for name, values in axes.items():
        if any(name in plan[1] for plan in plans["once"] + plans["step"]):
            source.coordinate(name, [len(values)], [values], units=f"{name} unit")
    if has_times:
        lines.append("time, days since 1979-01-01, 360_day, -0.1, 30.4")
        times = [[-0.1 + step * 30.4] for step in range(STEPS)]
        source.coordinate("time", [0], times, units="days since 1979-01-01", calendar="360_day")

    def made(name):
        return made(name + "_") if name in mine else name

    def put_records(kind, number, outer):
        """Writes the header or a step, numbered from `number`, and returns the next number."""
        for name, used, holder, count, labels in plans[kind]:
            shape = [0] * len(outer) + [len(axes[axis]) for axis in reversed(used)]
            for level, has_label in enumerate(labels):
                if has_label:
                    label = made(f"unexplained_{number}")
                    source.label(label, [0] * len(outer) + [5])
                    source.variables[label]["axes"] = outer + [made("bytes_5")]
                source.field(name, shape, source.between(*limits[holder]), level, count)
                number += 1 + has_label
            source.variables[name].update(axes=outer + used[::-1], texts={"units": f"°{name}"})
        return number

    header = put_records("once", 1, []) - 1
    for _ in range(STEPS):
        period = put_records("step", header + 1, ["time" if has_times else "step"]) - header - 1

    # This label isn't the size of a step's, so the field after it is left over.
    end = header + STEPS * period
    source.label(f"unexplained_{end + 1}", [7])
    source.field(f"t_{end + 2}", [2, 3], lambda: stored(source.form, 288))
    source.variables[f"t_{end + 2}"]["axes"] = [made("y_2"), made("x_3")]
    source.tail(b"a torn record", made("unexplained_tail"))

    Path("run.txt").write_text("\n".join(lines), encoding="utf-8")
    grids = "--grid 3 --grid 3x2 --grid 3x2x2 --grid 3x2x3 --grid 3x2x4"
    check(source, f"{grids} --group {header}+{period} --describe run.txt", has_left_overs=True)


def random_code():
    digits = rng.randrange(10 ** rng.randrange(1, 22))
    return f"{rng.choice('+-')}{rng.randrange(1, 10)}.{digits}e{rng.randrange(-15, 35)}"


CODES = ["-999", "1e20", "-999.9", "0.9", "0.99999999", "-9.99e33", "9.96921e36"]


def check_layout(top, layout):
    """Layouts run side by side, so each has its own folder and seeds."""
    folder = top / "-".join(map(str, layout))
    folder.mkdir(exist_ok=True)
    os.chdir(folder)
    rng.seed(folder.name)
    fill_rng.seed(f"{folder.name} fill")

    for tail in (b"", b"a torn record"):
        check_any_bits(layout, tail)
    for is_cut_short in (False, True):
        check_model_run(layout, is_cut_short)
    for code in CODES + [random_code() for _ in range(8)]:
        check_code(layout, code)
        check_range_ends(layout, code)
    for _ in range(20):
        check_codes_near_whole_numbers(layout)
    for name in ("x", "y", "z", "bytes", "step"):
        check_name(layout, name)
    for has_times in (False, True) * 8:
        check_described_run(layout, has_times)


if __name__ == "__main__":
    layouts = itertools.product(("big", "little"), (2, 4, 8), WIDTHS)
    with multiprocessing.Pool(4) as pool:
        pool.starmap(check_layout, [(Path.cwd(), layout) for layout in layouts])
