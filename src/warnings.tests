import ./helpers { hints_of, only_fit_in, survey_of, words_of }
import ./layouts { Layout }
import ./numbers { NumberFormat }
import ./steps { Pattern }

// An integer is written as its own bits, and the rest in the layout's format.
type Written = integer(u16) | missing | small | minus_small | limit | minus_limit

fn Written.word(self, format: NumberFormat) -> u64 {
  value = match self {
    :integer(number) => return u64(number)
    :missing => -999.0
    :small => 0.99e-37
    :minus_small => -0.99e-37
    :limit => if format is :ieee64 { 1e-37 } else { 1.01e-37 }
    :minus_limit => if format is :ieee64 { -1e-37 } else { -1.01e-37 }
  }

  format.encode(value) else panic("every format holds it")
}

test "each variable of integers or other tiny numbers brings a warning, and no other does" (
  layout: Layout,
  fields: [[Written; 2]; 6],
) {
  hints = hints_of("2", "v=-1..1", "-999")
  source = fields.flat_map(field => words_of(layout, field.map(cell => cell.word(layout.format))))

  // One field is the header, two steps have two each, and one is left over.
  variables: List<List<Int>> = [[0], [1, 3], [2, 4], [5]]
  expected = variables.filter_map(indexes => {
    cells = indexes.flat_map(index => fields[index]).filter(cell => cell is not :missing)
    is_tiny = cells.all(cell => cell is not :limit | :minus_limit)
    if not is_tiny or cells.all(cell => cell is :integer(0)) { return none }
    "v_{indexes[0] + 1} may hold integers"
  })

  survey = survey_of(source, hints)
  fit = only_fit_in(layout, survey, Pattern { header: 1, period: 2 })
  expect list_warnings(survey, fit).filter(warning => warning.contains("integers")) == expected
}
