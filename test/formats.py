"""The four number formats and the rule for missing-value codes, in exact fractions.

A word is a number's bytes in big-endian order.
"""
import math
import struct
from fractions import Fraction

WIDTHS = {"ieee32": 4, "ibm32": 4, "ieee64": 8, "ibm64": 8}


def true_value(form, word):
    """Returns a Fraction, or a float for an infinity or a NaN."""
    if form.startswith("ieee"):
        value = struct.unpack(">f" if len(word) == 4 else ">d", word)[0]
        return Fraction(value) if math.isfinite(value) else value
    fraction = Fraction(int.from_bytes(word[1:], "big"), 256 ** (len(word) - 1))
    return (-1) ** (word[0] >> 7) * fraction * Fraction(16) ** ((word[0] & 127) - 64)


def nearest_double(form, word):
    return math.copysign(float(true_value(form, word)), -1 if word[0] >> 7 else 1)


def stored(form, value, rounding=round):
    """Returns the word for a number in the format's normal range. `rounding` gets its magnitude."""
    width, magnitude = WIDTHS[form], abs(Fraction(value))
    base, digits = {"ieee32": (2, 24), "ieee64": (2, 53), "ibm32": (16, 6), "ibm64": (16, 14)}[form]
    exponent = next(e for e in range(-64, 128) if magnitude < Fraction(base) ** e)
    last_place = Fraction(base) ** (exponent - digits)
    places = rounding(magnitude / last_place)
    if base == 2:
        return struct.pack(">f" if width == 4 else ">d", math.copysign(places * last_place, value))
    if places == base**digits:
        places, exponent = places // base, exponent + 1
    return bytes([128 * (value < 0) + 64 + exponent]) + places.to_bytes(width - 1, "big")


def words_around(form, value, reach):
    middle = int.from_bytes(stored(form, value), "big")
    return [(middle + step).to_bytes(WIDTHS[form], "big") for step in range(-reach, reach + 1)]


def matched_by(form, code):
    """Returns the numbers that a finite code matches, by the rules in NOTES.md."""
    roundings = [round] if form.startswith("ieee") else [math.floor, math.ceil]
    by_way_of_double = true_value(form, stored(form, float(code), roundings[0]))
    return {by_way_of_double} | {
        true_value(each, stored(each, Fraction(code), rounding))
        for each in (form, form.replace("64", "32"))
        for rounding in roundings
    }
