"""The four number formats and the rule for missing-value codes, in exact fractions.

A word is a number's bytes in big-endian order.
"""
import math
import struct
from fractions import Fraction

WIDTHS = {"ieee32": 4, "ibm32": 4, "ieee64": 8, "ibm64": 8}


def true_value(form, word):
    """Returns a Fraction, or a float for an infinity or a NaN."""
    if form.startswith("ieee"):
        value = struct.unpack(">f" if len(word) == 4 else ">d", word)[0]
        return Fraction(value) if math.isfinite(value) else value
    fraction = Fraction(int.from_bytes(word[1:], "big"), 256 ** (len(word) - 1))
    return (-1) ** (word[0] >> 7) * fraction * Fraction(16) ** ((word[0] & 127) - 64)


def nearest_double(form, word):
    return math.copysign(float(true_value(form, word)), -1 if word[0] >> 7 else 1)


def stored(form, value, rounding=round):
    """Returns the word for a number in the format's normal range. `rounding` gets its magnitude."""
    width, magnitude = WIDTHS[form], abs(Fraction(value))
    base, digits = {"ieee32": (2, 24), "ieee64": (2, 53), "ibm32": (16, 6), "ibm64": (16, 14)}[form]
    exponent = next(e for e in range(-64, 128) if magnitude < Fraction(base) ** e)
    last_place = Fraction(base) ** (exponent - digits)
    places = rounding(magnitude / last_place)
    if base == 2:
        return struct.pack(">f" if width == 4 else ">d", math.copysign(places * last_place, value))
    if places == base**digits:
        places, exponent = places // base, exponent + 1
    return bytes([128 * (value < 0) + 64 + exponent]) + places.to_bytes(width - 1, "big")


def words_around(form, value, reach):
    middle = int.from_bytes(stored(form, value), "big")
    return [(middle + step).to_bytes(WIDTHS[form], "big") for step in range(-reach, reach + 1)]


def stored_forms(form, code):
    """Returns the numbers that a program could have stored for a finite code, at full width."""
    roundings = [round] if form.startswith("ieee") else [math.floor, math.ceil]
    by_way_of_double = true_value(form, stored(form, float(code), roundings[0]))
    return {by_way_of_double} | forms_of_constant(form, code)


def forms_of_constant(form, code):
    roundings = [round] if form.startswith("ieee") else [math.floor, math.ceil]
    return {true_value(form, stored(form, Fraction(code), rounding)) for rounding in roundings}


def matched_by(form, code):
    """Returns the numbers that a finite code matches, by the rules in NOTES.md."""
    return stored_forms(form, code) | forms_of_constant(form.replace("64", "32"), code)


def widened(form, end, direction):
    """Moves a range's end down for a direction of -1, or up for 1. An extreme one stays."""
    if not 1e-37 < abs(end) < 1e38:
        return end
    short = form.replace("64", "32")
    return true_value(short, stored(short, end, math.ceil if end * direction > 0 else math.floor))


def kept_numbers(form, codes, ranges):
    """Maps each number that's real, although a code matches it, to the first such code."""
    certain = set().union(*(stored_forms(form, code) for code in codes))
    return {
        number: code
        for code in reversed(codes)
        for number in matched_by(form, code) - certain
        if WIDTHS[form] == 8 and number.denominator == 1 and len(str(abs(number))) <= 9
        if any(widened(form, low, -1) <= number <= widened(form, high, 1) for low, high in ranges)
    }


def near_miss(form, fields, codes, ranges):
    """Returns the lowest number that alone keeps these lists of words from fitting."""
    missing = set().union(*(matched_by(form, code) for code in codes))
    missing -= set(kept_numbers(form, codes, ranges))
    ends = [(widened(form, low, -1), widened(form, high, 1)) for low, high in ranges]

    # A set only recognizes a NaN that's the very same object.
    values = [(true_value(form, word) for word in field) for field in fields]
    numbers = [{one if one == one else math.nan for one in field} - missing for field in values]
    outside = [
        [{one for one in field if not low <= float(one) <= high} for low, high in ends]
        for field in numbers
    ]

    def fits_without(omitted):
        return all(any(strays <= omitted for strays in field) for field in outside)

    every = set().union(*numbers)
    if fits_without(set()) or len(every) < 2:
        return None
    return min((float(one) for one in every if fits_without({one})), default=None)
