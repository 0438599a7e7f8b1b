"""A strict reader of CDF-2 files, written from the format's grammar."""
import io
import math
import struct

WIDTHS = {1: 1, 2: 1, 6: 8}


def unpack(kind, raw):
    return list(struct.unpack(f">{len(raw) // 8}d", raw)) if kind == 6 else raw


def read(data, coordinates=()):
    """Returns the attributes and the variables. A variable's "values" has an item for each step."""
    stream = io.BytesIO(data)

    def number(width=4):
        return int.from_bytes(stream.read(width), "big")

    def padded(size):
        raw = stream.read(size)
        assert not any(stream.read(-size % 4))
        return raw

    def named_list(tag, item):
        found, count = number(), number()
        assert found == (tag if count else 0)
        items = {padded(number()).decode(): item() for _ in range(count)}
        assert len(items) == count, "a name is used twice"
        return items

    def attribute():
        kind = number()
        return unpack(kind, padded(number() * WIDTHS[kind]))

    def variable():
        axes = [names[number()] for _ in range(number())]
        shape = [dimensions[axis] for axis in axes]
        attributes = named_list(12, attribute)
        kind, size, at = number(), number(), number(8)
        return dict(axes=axes, shape=shape, attributes=attributes, kind=kind, size=size, at=at)

    assert stream.read(4) == b"CDF\x02"
    steps = number()
    dimensions = named_list(10, number)
    names = list(dimensions)
    attributes = named_list(12, attribute)
    variables = named_list(11, variable)
    assert dimensions.keys() & variables.keys() == set(coordinates), "these are taken for coordinates"
    stride = sum(v["size"] for v in variables.values() if v["shape"][0] == 0)
    fixed = sum(v["size"] for v in variables.values() if v["shape"][0] != 0)
    assert stream.tell() + fixed + steps * stride == len(data)

    for v in variables.values():
        size = math.prod(length for length in v["shape"] if length) * WIDTHS[v["kind"]]
        assert v["size"] == size + -size % 4
        starts = [v["at"] + step * stride for step in range(1 if v["shape"][0] else steps)]
        v["values"] = [unpack(v["kind"], data[start : start + size]) for start in starts]
    return attributes, variables
