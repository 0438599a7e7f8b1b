// Turns cells into the doubles that the converted file stores.
import ./cells { Cell, CellReader }
import ./fills { Fill }
import ./hints { Range }
import ./stacks { Stack }

// No range holds a NaN, so only the user's fill can clash with a real value.
pub fn fill_value(fill: Fill?) -> F64 { fill?.value else F64.nan() }

pub fn output_value(cell: Cell, fill: Fill?) -> F64 {
  claim if cell is :missing {
    if fill is some(given) { identical(result, given.value) } else { result.is_nan() }
  }

  claim if cell.value() is some(value) { identical(result, value) }

  // A plausible value never comes out as NaN.
  claim every range: Range {
    if cell.value() is some(value) and range.interval.has(value) { not result.is_nan() }
  }

  cell.value() else fill_value(fill)
}

fn convert_field(reader: CellReader, bytes: [u8], fill: Fill?) -> List<u8> {
  claim result.size == 8 * reader.count(bytes)
  claim every index in 0..reader.count(bytes) {
    result.be64(8 * index) == output_value(reader.cell_at(bytes, index), fill).bits()
  }

  // Unless the fill clashes, comparing with it finds the missing cells and no others.
  claim if fill is some(given) and not given.clashes_with_field(bytes, reader) {
    every index in 0..reader.count(bytes) {
      cell = reader.cell_at(bytes, index)
      (output_value(cell, fill) == given.value) == (cell is :missing)
    }
  }

  var doubles = List<u8>()
  for index in 0..reader.count(bytes) {
    doubles.put_be64(output_value(reader.cell_at(bytes, index), fill).bits())
  }

  doubles
}

pub fn stack_values(
  stack: Stack,
  step: Size,
  source: [u8],
  reader: CellReader,
  fill: Fill?,
) -> List<u8> {
  claim if stack.is_unexplained() {
    result == stack.first().records[step].bytes_in(source)
  } else {
    result == stack.levels.flat_map(
      series => convert_field(reader, series.records[step].bytes_in(source), fill)
    )
  }

  first = stack.first().records[step].bytes_in(source)
  if stack.is_unexplained() { return first }

  var values = convert_field(reader, first, fill)
  for series in stack.levels[1..] {
    values.extend(convert_field(reader, series.records[step].bytes_in(source), fill))
  }

  values
}

pub fn stored_doubles(values: [F64]) -> List<u8> {
  var bytes = List<u8>()
  for value in values { bytes.put_be64(value.bits()) }
  bytes
}
