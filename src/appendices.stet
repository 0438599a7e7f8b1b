// The long parts of a conversion's report. They can be larger than the source, so they're streamed.
import ./cells { CellReader }
import ./interpretations { Interpretation }
import ./records { Record }
import ./series { Series, is_series_of, list_series }
import ./surveys { Survey }
import ./trials { has_rounded_cell, reader_for }

part proofs/appendices

pub fn write_ledger<E>(survey: Survey, interpretation: Interpretation, add: fn([u8]) fails E) {
  add("\nEvery source byte (offset, length, role)\n")
  for span in survey.ledger(interpretation).spans {
    add("  {span.start} {span.end - span.start} {span.role.name}\n")
  }
}

spec fn is_all_exact(series: Series, survey: Survey, interpretation: Interpretation) -> Bool {
  opaque
  series.grid is none
    or every record in series.records { is_exact_record(record, survey, interpretation) }
}

spec fn is_exact_record(record: Record, survey: Survey, interpretation: Interpretation) -> Bool {
  opaque
  reader = reader_for(interpretation.layout, survey.hints)
  bytes = record.bytes_in(survey.source)
  not has_rounded_cell(reader, bytes, reader.count(bytes))
}

fn inexact_series(survey: Survey, interpretation: Interpretation) -> List<Series> {
  // The report passes over a series only if none of its values is rounded.
  claim if survey.supports(interpretation) {
    every series in list_series(interpretation, survey.hints.ranges) {
      is_all_exact(series, survey, interpretation) or any one in result { identical(one, series) }
    }
  }

  all = list_series(interpretation, survey.hints.ranges)
  prove every series in all {
    if survey.supports(interpretation) and series.values.rounded == 0 {
      is_all_exact(series, survey, interpretation)
    }
  } by {
    no_rounding_is_uncounted(series, survey, interpretation)
  }

  all.filter(series => series.values.rounded > 0)
}

pub fn write_inexact_values<E>(
  survey: Survey,
  interpretation: Interpretation,
  add: fn([u8]) fails E,
) {
  claim if succeeds {
    every series in inexact_series(survey, interpretation) {
      write_inexact_lines(series, survey, interpretation, _) returned _
    }
  }

  affected = inexact_series(survey, interpretation)
  if affected.is_empty() { return add("\nEvery value converts exactly.\n") }

  add("\nEvery inexact value (offset, variable, step, cell, source bits, value written)\n")
  for series in affected { write_inexact_lines(series, survey, interpretation, add) }
}

fn write_inexact_lines<E>(
  series: Series,
  survey: Survey,
  interpretation: Interpretation,
  add: fn([u8]) fails E,
) {
  // Each rounded value gets a line, with its variable, step and cell.
  claim if succeeds {
    every step, record in series.records {
      has_lines(
        series.name(),
        step,
        record,
        survey.source,
        reader_for(interpretation.layout, survey.hints),
      )
    }
  }

  reader = reader_for(interpretation.layout, survey.hints)
  width = interpretation.layout.format.width
  name = series.name()
  for step, record in series.records {
    bytes = record.bytes_in(survey.source)
    for cell in 0..reader.count(bytes) {
      invariant every done in 0..cell {
        reader.cell_at(bytes, done) is not :rounded(_) or has_line(name, step, done)
      }

      :rounded(value) = reader.cell_at(bytes, cell) else continue
      offset = record.start + cell * width
      word = interpretation.layout.framing.order.load(survey.source, offset, width)
      add(inexact_line(offset, name, step, cell, word.hex(2 * width), value))
    }
  }
}

fn inexact_line(offset: Int, name: Str, step: Int, cell: Int, bits: Str, value: F64) -> Text {
  "  {offset} {name} {step} {cell} {bits} {value}\n"
}

spec fn has_line(name: Str, step: Int, cell: Int) -> Bool {
  any inexact_line(_, n, s, c, _, _) returned _ { n == name and s == step and c == cell }
}

spec fn has_lines(name: Str, step: Int, record: Record, source: [u8], reader: CellReader) -> Bool {
  record.end <= source.size and every cell in 0..reader.count(source[record.start..record.end]) {
    reader.cell_at(source[record.start..record.end], cell) is not :rounded(_)
      or has_line(name, step, cell)
  }
}
