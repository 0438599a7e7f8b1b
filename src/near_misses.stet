// Finds the layouts that were rejected over just one number, which may be an undeclared code.
import ./cells { CellReader }
import ./hints { Hints, WideRange }
import ./layouts { Layout }
import ./numbers { Number }
import ./trials { Trial, has_grid, is_plausible, is_true_rejection, is_within, reader_for }

part proofs/near_misses

pub data NearMiss { layout: Layout, number: Number }

// With this number missing too, one range would hold each field, and some value would be left.
spec fn would_fit(number: Number, source: [u8], layout: Layout, hints: Hints) -> Bool {
  opaque
  records = layout.framing.scan(source)
  reader = reader_for(layout, hints)
  (any record in records {
    has_grid(record, layout, hints) and has_rest(number, reader, record.bytes_in(source))
  })
    and every record in records {
      if has_grid(record, layout, hints) {
        one_holds_rest(hints.wide_ranges(layout.format), number, reader, record.bytes_in(source))
      }
    }
}

spec fn has_rest(number: Number, reader: CellReader, bytes: [u8]) -> Bool {
  opaque
  any index in 0..reader.count(bytes) {
    reader.cell_at(bytes, index) is not :missing
      and not number.is_same_as(reader.number_at(bytes, index))
  }
}

spec fn one_holds_rest(
  ranges: [WideRange],
  number: Number,
  reader: CellReader,
  bytes: [u8],
) -> Bool {
  opaque
  any range in ranges { holds_rest(range, number, reader, bytes) }
}

spec fn holds_rest(range: WideRange, number: Number, reader: CellReader, bytes: [u8]) -> Bool {
  opaque
  every index in 0..reader.count(bytes) {
    if reader.cell_at(bytes, index).value() is some(value) {
      range.interval.has(value) or number.is_same_as(reader.number_at(bytes, index))
    }
  }
}

// If several numbers would each save the layout, this gives the lowest.
pub fn find_near_miss(source: [u8], trial: Trial, hints: Hints) -> NearMiss? {
  claim if result is some(found) {
    found.layout == trial.layout
      and trial.verdict is :implausible(_, _)
      and would_fit(found.number, source, trial.layout, hints)
  }

  // No number that would save a layout is overlooked.
  claim if is_true_rejection(trial.verdict, source, trial.layout, hints) and result is none {
    every number: Number { not would_fit(number, source, trial.layout, hints) }
  }

  :implausible(_, finding) = trial.verdict else return none
  layout = trial.layout
  ranges = hints.wide_ranges(layout.format)
  reader = reader_for(layout, hints)
  rejected = finding.record.bytes_in(source)
  suspects = lone_strays(ranges, reader, rejected)
  prove every number: Number {
    if is_true_rejection(trial.verdict, source, layout, hints)
        and would_fit(number, source, layout, hints) {
      any one in suspects { would_fit(one, source, layout, hints) }
    }
  } by {
    if is_true_rejection(trial.verdict, source, layout, hints)
        and would_fit(number, source, layout, hints) {
      prove one_holds_rest(ranges, number, reader, rejected)
      prove any one in suspects { one.is_same_as(number) }
      prove every one in suspects {
        if one.is_same_as(number) { would_fit(one, source, layout, hints) }
      } by {
        same_numbers_fit_alike(one, number, source, layout, hints)
      }
    }
  }

  saving = suspects.filter(number => fits_without(number, source, layout, hints))
  NearMiss { layout, number: try saving.min_by(number => number.value()) }
}

// Lists the numbers that are a field's only one outside some range.
fn lone_strays(ranges: [WideRange], reader: CellReader, bytes: [u8]) -> List<Number> {
  claim if not is_plausible(reader, bytes, ranges) {
    every number: Number {
      if one_holds_rest(ranges, number, reader, bytes) {
        any one in result { one.is_same_as(number) }
      }
    }
  }

  var strays = List<Number>()
  for range in ranges {
    first = first_outside(range, reader, bytes, none) else continue
    if first_outside(range, reader, bytes, first) is none { strays.push_unique(first) }
  }

  strays
}

fn fits_without(number: Number, source: [u8], layout: Layout, hints: Hints) -> Bool {
  claim result == would_fit(number, source, layout, hints)

  ranges = hints.wide_ranges(layout.format)
  reader = reader_for(layout, hints)
  var has_value = false
  for record in layout.framing.scan(source) {
    if not has_grid(record, layout, hints) { continue }

    bytes = record.bytes_in(source)
    if not is_plausible_without(number, ranges, reader, bytes) { return false }
    has_value = has_value or has_value_besides(number, reader, bytes)
  }

  has_value
}

fn is_plausible_without(
  number: Number,
  ranges: [WideRange],
  reader: CellReader,
  bytes: [u8],
) -> Bool {
  claim result == one_holds_rest(ranges, number, reader, bytes)

  ranges.any(range => first_outside(range, reader, bytes, number) is none)
}

fn first_outside(range: WideRange, reader: CellReader, bytes: [u8], omitted: Number?) -> Number? {
  claim if omitted is some(number) { (result is none) == holds_rest(range, number, reader, bytes) }
  claim if omitted is none and result is none {
    is_within(reader, bytes, reader.count(bytes), range.interval)
  }

  claim if omitted is none and result is some(first) {
    every number: Number {
      if holds_rest(range, number, reader, bytes) {
        first.is_same_as(number) and holds_rest(range, first, reader, bytes)
      }
    }
  }

  for index in 0..reader.count(bytes) {
    value = reader.cell_at(bytes, index).value() else continue
    if range.interval.has(value) { continue }

    number = reader.number_at(bytes, index)
    if not (omitted is some(other) and are_same(other, number)) { return number }
  }

  none
}

fn has_value_besides(number: Number, reader: CellReader, bytes: [u8]) -> Bool {
  claim result == has_rest(number, reader, bytes)

  for index in 0..reader.count(bytes) {
    if reader.cell_at(bytes, index) is :missing { continue }
    if not are_same(number, reader.number_at(bytes, index)) { return true }
  }

  false
}

fn are_same(a: Number, b: Number) -> Bool {
  claim result == a.is_same_as(b)

  a == b or (a.value().is_nan() and b.value().is_nan())
}
