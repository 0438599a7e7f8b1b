// Sorts a file's records into series, each of which becomes a variable.
import ./hints { Grid, Range }
import ./interpretations { Interpretation }
import ./records { Record }
import ./trials { Field }

// The records at one position in every time step, or a single record that's outside the steps.
pub data Series {
  first_number: Int,  // A file's records are numbered from 1.
  records: List<Record>,
  is_in_steps: Bool,
  grid: Grid?,  // This is none if the records are unexplained.
  values: Field,
  ranges: List<Range>,  // These are the ones that hold all of its values.
}

pub fn Series.record_size(self) -> Size { @records[0].size() }

// A series is only named for a range if no other holds it. The number keeps names apart.
pub fn Series.name(self) -> Text {
  if @grid is none { return "unexplained_{@first_number}" }
  if @ranges is [range] { "{range.name}_{@first_number}" } else { "field_{@first_number}" }
}

pub fn list_series(interpretation: Interpretation, ranges: [Range]) -> List<Series> {
  grouping = interpretation.grouping
  second_step = grouping.pattern.header + grouping.pattern.period
  var series = List<Series>()
  for first in 0..interpretation.findings.size {
    if second_step <= first < grouping.end() { continue }
    series.push(series_from(first, interpretation, ranges))
  }

  series
}

fn series_from(first: Size, interpretation: Interpretation, ranges: [Range]) -> Series {
  grouping = interpretation.grouping
  is_in_steps = grouping.pattern.header <= first < grouping.end()
  count = if is_in_steps { grouping.steps } else { 1 }
  var records = List<Record>(), values = Field {}
  for step in 0..count {
    finding = interpretation.findings[first + step * grouping.pattern.period]
    records.push(finding.record)
    if finding.field is some(field) { values.include(field) }
  }

  grid = interpretation.grid_of(records[0])
  Series {
    first_number: first + 1,
    records,
    is_in_steps,
    grid,
    values,
    ranges: ranges.filter(range => grid is not none and range.holds(values.extent)),
  }
}
