// Shorthand that several modules' tests share.
import ./codes { MissingCode }
import ./hints { Grid, Hints, Range }
import ./layouts { Layout }

pub fn code_of(text: Str) -> MissingCode { MissingCode.read(text) else panic("it's a code") }
pub fn grid_of(text: Str) -> Grid { Grid.read(text) else panic("it's a grid") }
pub fn layout_of(text: Str) -> Layout { Layout.read(text) else panic("it's a layout") }

pub fn ranges_of(text: Str) -> List<Range> {
  text.words().map(word => Range.read(word) else panic("it's a range"))
}

pub fn hints_of(grids: Str, ranges: Str) -> Hints {
  Hints { grids: grids.words().map(word => grid_of(word)), ranges: ranges_of(ranges) }
}

// Returns one record of numbers, with its markers.
pub fn field_of(layout: Layout, values: [F64]) -> List<u8> {
  var bytes = List<u8>(), record = List<u8>()
  for value in values {
    word = layout.format.encode(value) else panic("the format holds it")
    layout.framing.order.put(edit bytes, word, layout.format.width)
  }

  layout.framing.put_record(edit record, bytes)
  record
}
