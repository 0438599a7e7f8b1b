// The number that the user wants in missing cells, and the search for a real value that equals it.
import ./cells { CellReader }
import ./fits { Fit }
import ./layouts { Layout }
import ./series { Series }
import ./stacks { Stack, list_stacks }
import ./surveys { Survey }
import ./trials { reader_for }

pub type Fill { pub readonly value: F64 } where value.is_finite()

pub Fill is Shown {
  fn text(self) -> Text { "{@value}" }
}

pub Fill is FromText {
  misfit = "has to be a finite number, such as 1e20 or -999"

  fn read(text: Str) -> Fill? { Fill { value: try text.to_float() } }
}

// A reader of the converted file compares doubles, so a rounded value counts, and 0 equals -0.
pub spec fn Fill.clashes_with_field(self, bytes: [u8], reader: CellReader) -> Bool {
  any index in 0..reader.count(bytes) {
    reader.cell_at(bytes, index) is :exact(value) | :rounded(value) and value == @value
  }
}

pub spec fn Fill.clashes_with(self, stack: Stack, survey: Survey, layout: Layout) -> Bool {
  any series in stack.levels {
    not series.is_unexplained() and any record in series.records {
      @clashes_with_field(record.bytes_in(survey.source), reader_for(layout, survey.hints))
    }
  }
}

// Unlike `CellReader.has_exact_value`, this counts a rounded value, since it would be written as
// the very same double as the fill.
fn Fill.is_in_field(self, bytes: [u8], reader: CellReader) -> Bool {
  claim result == @clashes_with_field(bytes, reader)

  reader.any_cell(bytes, cell => cell.value() == @value)
}

fn Fill.is_in_series(self, series: Series, source: [u8], reader: CellReader) -> Bool {
  not series.is_unexplained()
    and series.records.any(record => @is_in_field(record.bytes_in(source), reader))
}

// Returns the name of the first variable in which a real value would be taken for a missing one.
pub fn Fill.find_clash(self, survey: Survey, fit: Fit) -> Text? {
  spec all = list_stacks(survey, fit)
  claim if result is some(name) {
    any stack in all {
      stack.name == name and @clashes_with(stack, survey, fit.interpretation.layout)
    }
  } else {
    every stack in all { not @clashes_with(stack, survey, fit.interpretation.layout) }
  }

  reader = reader_for(fit.interpretation.layout, survey.hints)
  for stack in list_stacks(survey, fit) {
    if stack.levels.any(series => @is_in_series(series, survey.source, reader)) {
      return stack.name
    }
  }

  none
}
