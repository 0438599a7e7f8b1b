// Sorts a file's records into series, each of which becomes a variable or a level of one.
import ./hints { Grid, Range }
import ./interpretations { Interpretation }
import ./records { Record }
import ./steps { Grouping, Pattern }
import ./trials { Field, continues_gap }

part proofs/series

// The records at one position in every time step, or a single record that's outside the steps.
// A gap can be millions of empty records, so one series stands for all of its positions, and
// `records` has only those at the first.
pub data Series {
  first_number: Int,  // A file's records are numbered from 1.
  records: List<Record>,
  positions: Size = 1,  // How many consecutive ones it stands for. Only a gap has more than one.
  is_in_steps: Bool,
  grid: Grid?,  // This is none if the records are unexplained.
  values: Field,
  ranges: List<Range>,  // These are the ones that hold all of its values, once widened.
}

// Its records aren't on any grid, so their bytes are copied, and aren't read as numbers.
pub fn Series.is_unexplained(self) -> Bool { @grid is none }

pub fn Series.record_size(self) -> Size { @records[0].size() }

// A series is only named for a range if no other holds it. The number keeps names apart.
pub fn Series.name(self) -> Text {
  if @is_unexplained() { return "unexplained_{@first_number}" }
  if @ranges is [range] { "{range.name}_{@first_number}" } else { "field_{@first_number}" }
}

// Returns the number of the first record in a record's series, and the record's time step.
spec fn place_of(index: Int, grouping: Grouping) -> (Int, Int) {
  offset = index - grouping.pattern.header
  period = grouping.pattern.period
  if not (0 <= offset < grouping.steps * period) { return (index + 1, 0) }
  (grouping.pattern.header + offset % period + 1, offset / period)
}

// A series has one record from outside the steps, or one from each step, a period apart.
pub spec fn is_series_of(series: Series, interpretation: Interpretation) -> Bool {
  grouping = interpretation.grouping
  first = series.first_number - 1
  offset = first - grouping.pattern.header
  period = grouping.pattern.period
  series.is_in_steps == (0 <= offset < period)
    and not (period <= offset < grouping.steps * period)
    and series.records.size == (if series.is_in_steps { grouping.steps } else { 1 })
    and every step, record in series.records {
      interpretation.findings.get(first + step * period) is some(finding)
        and finding.record == record
        and series.values.rounded >= (finding.field?.rounded else 0)
    }
}

spec fn holds_in_place(series: Series, index: Int, interpretation: Interpretation) -> Bool {
  (number, step) = place_of(index, interpretation.grouping)
  series.first_number == number
    and series.records.get(step) == interpretation.findings.get(index)?.record
}

// A record is in its own series, at its own step, unless that series would be of empty records.
spec fn is_placed(index: Int, all: [Series], interpretation: Interpretation) -> Bool {
  (number, _) = place_of(index, interpretation.grouping)
  interpretation.findings.get(number - 1)?.record.size() == 0
    or any series in all { holds_in_place(series, index, interpretation) }
}

// A gap is split where the header, the first step or the last whole step ends, since the records on
// either side don't occur alike.
fn shares_previous_series(index: Size, interpretation: Interpretation) -> Bool {
  Pattern { header, period } = interpretation.grouping.pattern
  continues_gap(index, interpretation.findings)
    and not [header, header + period, interpretation.grouping.end()].has(index)
}

pub fn list_series(interpretation: Interpretation) -> List<Series> {
  claim if interpretation.grouping.steps >= 1 {
    every index in 0..interpretation.findings.size { is_placed(index, result, interpretation) }
  }

  // No series has any other record, and none is listed twice.
  claim if interpretation.grouping.steps >= 1 {
    every series in result { is_series_of(series, interpretation) }
  }

  claim every i in 1..result.size { result[i - 1].first_number < result[i].first_number }
  claim every series in result {
    series.records.first() is some(record) and series.grid == interpretation.grid_of(record)
  }

  grouping = interpretation.grouping
  second_step = grouping.pattern.header + grouping.pattern.period
  var series = List<Series>()
  for first in 0..interpretation.findings.size {
    invariant every one in series { one.first_number <= first }
    invariant every done in 0..first {
      second_step <= done < grouping.end()
        or interpretation.findings[done].record.size() == 0
        or any one in series { one.first_number == done + 1 }
    }

    if second_step <= first < grouping.end() { continue }

    if shares_previous_series(first, interpretation) {
      series[series.size - 1].positions += 1
    } else {
      series.push(series_from(first, interpretation))
    }
  }

  prove every index in 0..interpretation.findings.size {
    if grouping.steps >= 1 { is_placed(index, series, interpretation) }
  } by {
    has_a_place(series, index, interpretation)
  }

  series
}

pub fn series_from(first: Size, interpretation: Interpretation) -> Series {
  spec pattern = interpretation.grouping.pattern
  claim result.first_number == first + 1
  claim result.is_in_steps
    == (0 <= first - pattern.header < interpretation.grouping.steps * pattern.period)
  claim result.records.size == if result.is_in_steps { interpretation.grouping.steps } else { 1 }
  claim every step, record in result.records {
    interpretation.findings.get(first + step * pattern.period)?.record == record
  }

  claim result.records.first() is some(record) and result.grid == interpretation.grid_of(record)
  claim every step in 0..result.records.size {
    result.values.rounded
      >= (interpretation.findings.get(first + step * pattern.period)?.field?.rounded else 0)
  }

  grouping = interpretation.grouping
  is_in_steps = grouping.pattern.header <= first < grouping.end()
  count = if is_in_steps { grouping.steps } else { 1 }
  var records = List<Record>(), values = Field {}
  for step in 0..count {
    finding = interpretation.findings[first + step * grouping.pattern.period]
    records.push(finding.record)
    if finding.field is some(field) { values.include(field) }
  }

  grid = interpretation.grid_of(records[0])
  ranges = interpretation.ranges.filter_map(range => {
    if grid is not none and range.holds(values.extent) { range.given } else { none }
  })

  Series { first_number: first + 1, records, is_in_steps, grid, values, ranges }
}
