// The long parts of a conversion's report. They can be larger than the source, so they're streamed.
import ./cells { CellReader }
import ./fits { Fit }
import ./interpretations { Interpretation }
import ./records { Record }
import ./series { Series, is_series_of }
import ./stacks { Stack, list_stacks }
import ./surveys { Survey }
import ./trials { has_rounded_cell, reader_for }

part proofs/appendices

pub fn write_ledger<E>(survey: Survey, interpretation: Interpretation, add: fn([u8]) fails E) {
  add("\nEvery source byte (offset, length, role)\n")
  for span in survey.ledger(interpretation).spans {
    add("  {span.start} {span.end - span.start} {span.role.name}\n")
  }
}

spec fn is_all_exact(series: Series, survey: Survey, interpretation: Interpretation) -> Bool {
  opaque
  series.is_unexplained()
    or every record in series.records { is_exact_record(record, survey, interpretation) }
}

spec fn is_exact_record(record: Record, survey: Survey, interpretation: Interpretation) -> Bool {
  opaque
  reader = reader_for(interpretation.layout, survey.hints)
  bytes = record.bytes_in(survey.source)
  not has_rounded_cell(reader, bytes, reader.count(bytes))
}

fn inexact_stacks(survey: Survey, fit: Fit) -> List<Stack> {
  // The report passes over a stack only if none of its values is rounded.
  claim if survey.supports(fit.interpretation) {
    every stack in list_stacks(survey, fit) {
      every series in stack.levels {
        is_all_exact(series, survey, fit.interpretation)
          or any one in result { identical(one, stack) }
      }
    }
  }

  all = list_stacks(survey, fit)
  prove every stack in all {
    every series in stack.levels {
      if survey.supports(fit.interpretation) and series.values.rounded == 0 {
        is_all_exact(series, survey, fit.interpretation)
      }
    }
  } by {
    no_rounding_is_uncounted(series, survey, fit.interpretation)
  }

  all.filter(stack => stack.levels.any(series => series.values.rounded > 0))
}

pub fn write_inexact_values<E>(survey: Survey, fit: Fit, add: fn([u8]) fails E) {
  claim if succeeds {
    every stack in inexact_stacks(survey, fit) {
      write_inexact_lines(stack, survey, fit.interpretation, _) returned _
    }
  }

  affected = inexact_stacks(survey, fit)
  if affected.is_empty() { return add("\nEvery value converts exactly.\n") }

  add("\nEvery inexact value (offset, variable, step, cell, source bits, value written)\n")
  for stack in affected { write_inexact_lines(stack, survey, fit.interpretation, add) }
}

fn write_inexact_lines<E>(
  stack: Stack,
  survey: Survey,
  interpretation: Interpretation,
  add: fn([u8]) fails E,
) {
  // Each rounded value gets a line, with its variable, step and cell.
  claim if succeeds {
    every step in 0..stack.first().records.size {
      every level, series in stack.levels {
        series.records.get(step) is some(record)
          and has_lines(
            stack.name,
            step,
            level,
            record,
            survey.source,
            reader_for(interpretation.layout, survey.hints),
          )
      }
    }
  }

  reader = reader_for(interpretation.layout, survey.hints)
  width = interpretation.layout.format.width
  for step in 0..stack.first().records.size {
    for level, series in stack.levels {
      record = series.records[step]
      bytes = record.bytes_in(survey.source)
      first_cell = level * reader.count(bytes)
      for cell in 0..reader.count(bytes) {
        invariant every done in 0..cell {
          reader.cell_at(bytes, done) is not :rounded(_)
            or has_line(stack.name, step, first_cell + done)
        }

        :rounded(value) = reader.cell_at(bytes, cell) else continue
        offset = record.start + cell * width
        word = interpretation.layout.framing.order.load(survey.source, offset, width)
        add(inexact_line(offset, stack.name, step, first_cell + cell, word.hex(2 * width), value))
      }
    }
  }
}

fn inexact_line(offset: Int, name: Str, step: Int, cell: Int, bits: Str, value: F64) -> Text {
  "  {offset} {name} {step} {cell} {bits} {value}\n"
}

spec fn has_line(name: Str, step: Int, cell: Int) -> Bool {
  any inexact_line(_, n, s, c, _, _) returned _ { n == name and s == step and c == cell }
}

// Cells are counted on through the levels.
spec fn has_lines(
  name: Str,
  step: Int,
  level: Int,
  record: Record,
  source: [u8],
  reader: CellReader,
) -> Bool {
  record.end <= source.size and every cell in 0..reader.count(source[record.start..record.end]) {
    bytes = source[record.start..record.end]
    reader.cell_at(bytes, cell) is not :rounded(_)
      or has_line(name, step, level * reader.count(bytes) + cell)
  }
}
