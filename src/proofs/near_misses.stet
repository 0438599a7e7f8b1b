part of near_misses

// Numbers can be the same and yet have different bits, as 0 and -0 do, or two NaNs.
proof fn same_numbers_fit_alike(a: Number, b: Number, source: [u8], layout: Layout, hints: Hints) {
  claim if a.is_same_as(b) and would_fit(b, source, layout, hints) {
    would_fit(a, source, layout, hints)
  }

  if a.is_same_as(b) and would_fit(b, source, layout, hints) {
    reader = reader_for(layout, hints)
    ranges = hints.wide_ranges(layout.format)
    prove every other: Number { a.is_same_as(other) == b.is_same_as(other) }
    prove every record in layout.framing.scan(source) {
      bytes = record.bytes_in(source)
      has_rest(a, reader, bytes) == has_rest(b, reader, bytes)
    }

    prove every record in layout.framing.scan(source) {
      bytes = record.bytes_in(source)
      if one_holds_rest(ranges, b, reader, bytes) { one_holds_rest(ranges, a, reader, bytes) }
    }
  }
}
