// Finds the layouts that were rejected over just one number, which may be an undeclared code.
import ./cells { CellReader }
import ./hints { Hints, WideRange }
import ./layouts { Layout }
import ./numbers { Number }
import ./records { Record }
import ./trials { Trial, has_grid, reader_for }

pub data NearMiss { layout: Layout, number: Number }

pub fn NearMiss.warning(self) -> Text { "{@layout} would fit if {@number.value()} were missing" }

pub fn find_near_miss(source: [u8], trial: Trial, hints: Hints) -> NearMiss? {
  :implausible(_, finding) = trial.verdict else return none
  layout = trial.layout
  search = Search {
    source,
    fields: layout.framing.scan(source).filter(record => has_grid(record, layout, hints)),
    reader: reader_for(layout, hints),
    ranges: hints.wide_ranges(layout.format),
  }

  NearMiss { layout, number: try search.lowest_number(finding.record) }
}

type Search { source: [u8], fields: List<Record>, reader: CellReader, ranges: List<WideRange> }

// Some range has to hold the rest of the rejected field, so the number is its first that's outside
// that range. That leaves one number to try for each range.
fn Search.lowest_number(self, rejected: Record) -> Number? {
  var suspects = List<Number>()
  for range in @ranges {
    if @first_outside(range, rejected, @reader) is some(number) { suspects.push_unique(number) }
  }

  suspects.filter(number => @fits_without(number, rejected)).min_by(number => number.value())
}

fn Search.fits_without(self, number: Number, rejected: Record) -> Bool {
  reader = @reader.with_missing(number)

  // Most numbers fail at the rejected field, which may be far into the file.
  @is_plausible(rejected, reader)
    and @fields.all(field => @is_plausible(field, reader))
    and @fields.any(field => @has_a_value(field, reader))
}

fn Search.is_plausible(self, field: Record, reader: CellReader) -> Bool {
  @ranges.any(range => @first_outside(range, field, reader) is none)
}

fn Search.first_outside(self, range: WideRange, field: Record, reader: CellReader) -> Number? {
  bytes = field.bytes_in(@source)
  for index in 0..reader.count(bytes) {
    value = reader.cell_at(bytes, index).value() else continue
    if not range.interval.has(value) { return reader.number_at(bytes, index) }
  }

  none
}

fn Search.has_a_value(self, field: Record, reader: CellReader) -> Bool {
  bytes = field.bytes_in(@source)
  for index in 0..reader.count(bytes) {
    if reader.cell_at(bytes, index) is not :missing { return true }
  }

  false
}
