// The long parts of a conversion's report. They can be larger than the source, so they're streamed.
import ./interpretations { Interpretation }
import ./series { list_series }
import ./surveys { Survey }
import ./trials { reader_for }

pub fn write_ledger<E>(survey: Survey, interpretation: Interpretation, add: fn([u8]) fails E) {
  add("\nEvery source byte (offset, length, role)\n")
  for span in survey.ledger(interpretation).spans {
    add("  {span.start} {span.end - span.start} {span.role.name}\n")
  }
}

pub fn write_inexact_values<E>(
  survey: Survey,
  interpretation: Interpretation,
  add: fn([u8]) fails E,
) {
  affected =
    list_series(interpretation, survey.hints.ranges).filter(series => series.values.rounded > 0)
  if affected.is_empty() { return add("\nEvery value converts exactly.\n") }

  add("\nEvery inexact value (offset, variable, step, cell, source bits, value written)\n")
  reader = reader_for(interpretation.layout, survey.hints)
  width = interpretation.layout.format.width
  for series in affected {
    name = series.name()
    for step, record in series.records {
      bytes = record.bytes_in(survey.source)
      for cell in 0..reader.count(bytes) {
        :rounded(value) = reader.cell_at(bytes, cell) else continue
        offset = record.start + cell * width
        word = interpretation.layout.framing.order.load(survey.source, offset, width)
        add("  {offset} {name} {step} {cell} {word.hex(2 * width)} {value}\n")
      }
    }
  }
}
