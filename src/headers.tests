import ./helpers { all_fits, field_of, fits_in, hints_of, ibm32, only_fit_in, survey_of }
import ./steps { Pattern }
import ./warnings { list_warnings }

// `holders` has a bit for each range that holds the values. A label isn't the size of the grid.
table Kind | values: List<F64> | holders: u8 {
  label    | [1.0, 1.0, 1.0]   | 0
  warm     | [288.0]           | 0b0001
  wind     | [-20.0]           | 0b0010
  cloud    | [0.5]             | 0b0110
  missing  | [-999.0]          | 0b1111
  pressure | [1e5]             | 0b1000
}

const weather = hints_of("1", "t=180..330 wind=-90..90 cloud=0..1 p=5e4..11e4", "-999")

fn file_of(kinds: [Kind]) -> List<u8> { kinds.flat_map(kind => field_of(ibm32, kind.values)) }

// The rule as NOTES.md words it, by trying each stretch of the header in full.
fn plain_likely_step(kinds: [Kind], header: Int, period: Int, steps: Int) -> Int? {
  wanted = List.filled_by(period, position => {
    var holders: u8 = 0b1111
    for step in 0..steps { holders &= kinds[header + step * period + position].holders }
    holders
  })

  for start in 0..=header - period {
    is_alike = List.filled_by(period, position => {
      kind = kinds[start + position]
      kind.holders == wanted[position] or (kind is :missing and wanted[position] != 0)
    })

    if not is_alike.has(false) { return start + 1 }
  }

  none
}

type Kinds = List<Kind> where it.size <= 6

test "under any group, the first warning gives the header's earliest likely step" (
  opening: List<Kind>,
  step: Kinds,
  closing: Kinds,
) {
  kinds = opening.first_items(12) + step + closing + step + step + closing
  source = file_of(kinds)
  survey = survey_of(source, weather)
  for header in 0..kinds.size {
    for period in 1..=6 {
      for fit in fits_in(ibm32, survey, Pattern { header, period }) {
        warnings = list_warnings(survey, fit)
        if plain_likely_step(kinds, header, period, fit.interpretation.grouping.steps)
            is some(number) {
          expect warnings.first() == "the header has a likely step at record {number}"
        } else {
          expect not warnings.any(warning => warning.contains("header"))
        }
      }
    }
  }
}

type Fields = List<Kind> where 1 <= it.size <= 4 and it.all(kind => kind is not :label)

test "wherever a record is lost, whole steps that are left out bring a warning" (fields: Fields) {
  step = [Kind.label] + fields
  whole = List.filled(7, step).join([])
  for lost in step.size..whole.size - step.size {
    source = file_of(whole[..lost] + whole[lost + 1..])
    survey = survey_of(source, weather)
    for fit in fits_in(ibm32, survey) {
      // The search may settle on other groups too, but these are the file's true steps.
      Pattern { header, period } = fit.interpretation.grouping.pattern
      if period == step.size and fit.interpretation.findings[header].field is none {
        expect (lost, list_warnings(survey, fit).is_empty()) == (lost, false)
      }
    }
  }
}

fn repeated(kinds: [Kind], times: Int) -> List<Kind> { List.filled(times, copy kinds).join([]) }

// The time limit is what catches a slow search.
test "a long header that's nearly a long step doesn't take quadratic time" {
  unit: List<Kind> = each([Kind.warm], [Kind.warm, :wind, :missing])
  long = repeated(unit, 30_000 / unit.size)
  (header, step) =
    each((long + long, long + [Kind.pressure]), (repeated(long[1..] + [Kind.label], 2), long))
  source = file_of(header + step)
  survey = survey_of(source, weather)
  fit = only_fit_in(ibm32, survey, Pattern { header: header.size, period: step.size })
  expect list_warnings(survey, fit) == []
}

test "a likely step is judged by the widened ranges" {
  hints = hints_of("1", "ice=0.2..2 fraction=0..0.5")
  source = [0.2, 0.25, 0.25].flat_map(value => field_of(ibm32, [value]))
  survey = survey_of(source, hints)
  [fit] = all_fits(survey, Pattern { header: 1, period: 1 }) else panic("one fits")
  expect list_warnings(survey, fit) == ["the header has a likely step at record 1"]
}
