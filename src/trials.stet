// Tests each layout against a file's markers, and against the user's grids and ranges.
import ./cells { CellReader }
import ./hints { Hints, Interval, WideRange }
import ./layouts { Layout, all_layouts }
import ./records { Record }

// What a record holds, when it's read as the numbers on a grid.
pub data Field {
  extent: Interval? = none,  // This is none if every value is missing.
  missing: Size = 0,
  rounded: Size = 0,
}

pub fn Field.include(edit self, other: Field) {
  if other.extent is some(values) { @extent = @extent?.joined(values) else values }
  @missing += other.missing
  @rounded += other.rounded
}

// A record has no field if its size isn't that of any candidate grid.
pub data Finding { record: Record, field: Field? }

pub fn Finding.extent(self) -> Interval? { (try @field).extent }

// A gap is consecutive empty records, which is what a stretch of zeros reads as. Returns true if
// this record and the one before it are in the same gap.
pub fn continues_gap(index: Int, findings: [Finding]) -> Bool {
  0 < index < findings.size
    and findings[index].record.size() == 0
    and findings[index - 1].record.size() == 0
}

pub type Verdict =
  | no_records
  | no_grid
  | implausible(index: Size, finding: Finding)  // This is the first field that no range holds.
  | fits(List<Finding>)

pub data Trial { layout: Layout, verdict: Verdict }

pub fn reader_for(layout: Layout, hints: Hints) -> CellReader {
  claim result.is_for(
    layout.framing.order,
    layout.format,
    hints.missing,
    hints.wide_ranges(layout.format),
  )

  CellReader(layout.framing.order, layout.format, hints.missing, hints.wide_ranges(layout.format))
}

pub spec fn is_within(reader: CellReader, bytes: [u8], count: Int, interval: Interval) -> Bool {
  every index in 0..min(count, reader.count(bytes)) {
    if reader.cell_at(bytes, index).value() is some(value) { interval.has(value) }
  }
}

pub spec fn has_rounded_cell(reader: CellReader, bytes: [u8], count: Int) -> Bool {
  any index in 0..min(count, reader.count(bytes)) { reader.cell_at(bytes, index) is :rounded(_) }
}

// An undeclared NaN spreads to the extent, and then no range holds it.
fn measure(reader: CellReader, bytes: [u8]) -> Field {
  claim every range: WideRange {
    range.holds(result.extent) == is_within(reader, bytes, reader.count(bytes), range.interval)
  }

  claim (result.rounded > 0) == has_rounded_cell(reader, bytes, reader.count(bytes))

  var field = Field {}
  for index in 0..reader.count(bytes) {
    invariant every range: WideRange {
      range.holds(field.extent) == is_within(reader, bytes, index, range.interval)
    }

    cell = reader.cell_at(bytes, index)
    if cell is :rounded(_) { field.rounded += 1 }
    if cell.value() is some(value) {
      point = Interval { low: value, high: value }
      field.extent = field.extent?.joined(point) else point
    } else {
      field.missing += 1
    }
  }

  field
}

pub fn has_grid(record: Record, layout: Layout, hints: Hints) -> Bool {
  hints.grids.any(grid => layout.fills(grid, record))
}

pub spec fn is_plausible(reader: CellReader, bytes: [u8], ranges: [WideRange]) -> Bool {
  any range in ranges {
    is_within(reader, bytes, reader.count(bytes), range.interval)
  }
}

// The findings are the source's records. Those on a grid are its fields, and are all plausible.
pub spec fn are_findings_of(
  findings: [Finding],
  source: [u8],
  layout: Layout,
  hints: Hints,
) -> Bool {
  opaque
  findings.map(finding => finding.record) == layout.framing.scan(source)
    and every finding in findings { is_sound(finding, source, layout, hints) }
}

spec fn is_sound(finding: Finding, source: [u8], layout: Layout, hints: Hints) -> Bool {
  opaque
  (finding.field is not none) == has_grid(finding.record, layout, hints)
    and not is_implausible_field(finding.record, source, layout, hints)
    and notes_rounding(finding, source, reader_for(layout, hints))
}

spec fn notes_rounding(finding: Finding, source: [u8], reader: CellReader) -> Bool {
  field = finding.field else return true
  bytes = finding.record.bytes_in(source)
  (field.rounded > 0) == has_rounded_cell(reader, bytes, reader.count(bytes))
}

spec fn is_implausible_field(record: Record, source: [u8], layout: Layout, hints: Hints) -> Bool {
  has_grid(record, layout, hints)
    and not is_plausible(
      reader_for(layout, hints),
      record.bytes_in(source),
      hints.wide_ranges(layout.format),
    )
}

// The verdict names one of the source's fields, and no range holds that field.
pub spec fn is_true_rejection(
  verdict: Verdict,
  source: [u8],
  layout: Layout,
  hints: Hints,
) -> Bool {
  verdict is :implausible(index, finding)
    and layout.framing.scan(source).get(index) == finding.record
    and is_implausible_field(finding.record, source, layout, hints)
}

fn judge(source: [u8], layout: Layout, hints: Hints) -> Verdict {
  spec found = layout.framing.scan(source)
  claim if result is :fits(findings) { are_findings_of(findings, source, layout, hints) }
  claim if result is :fits(_) { found.any(record => has_grid(record, layout, hints)) }

  // A layout is only rejected for a reason that's true.
  claim if result is :no_records { found.is_empty() }
  claim if result is :no_grid { not found.any(record => has_grid(record, layout, hints)) }
  claim if result is :implausible(_, _) { is_true_rejection(result, source, layout, hints) }

  records = layout.framing.scan(source)
  if records.is_empty() { return :no_records }
  if not records.any(record => has_grid(record, layout, hints)) { return :no_grid }

  reader = reader_for(layout, hints)
  ranges = hints.wide_ranges(layout.format)
  var findings = List<Finding>()
  for index, record in records {
    invariant findings.map(finding => finding.record) == records[..index]
    invariant every finding in findings { is_sound(finding, source, layout, hints) }

    if not has_grid(record, layout, hints) {
      findings.push(Finding { record, field: none })
      continue
    }

    field = measure(reader, record.bytes_in(source))
    finding = Finding { record, field }
    if not ranges.any(range => range.holds(field.extent)) { return :implausible(index, finding) }

    prove notes_rounding(finding, source, reader)
    prove not is_implausible_field(record, source, layout, hints)
    prove is_sound(finding, source, layout, hints)
    findings.push(finding)
  }

  :fits(findings)
}

pub fn try_layouts(source: [u8], hints: Hints) -> List<Trial> {
  claim result.map(trial => trial.layout) == all_layouts
  claim every trial in result { identical(trial.verdict, judge(source, trial.layout, hints)) }
  claim every trial in result {
    if trial.verdict is :fits(findings) { are_findings_of(findings, source, trial.layout, hints) }
  }

  all_layouts.map(layout => Trial { layout, verdict: judge(source, layout, hints) })
}
