import ./helpers { field_of, hints_of, ibm32, only_fit_in, survey_of }
import ./hints { Interval }
import ./steps { Pattern }

test "a stack's ranges and counts cover every level, whichever is the odd one" {
  hints = hints_of("2", "t=180..330 z=200..9000", "-999")
  lines = "axis, x, m, 0 1\naxis, p, hPa, 3 2 1\nstep, ta, K, t, x p"
  var levels = [[190.0, 250.0], [-999.0, -999.0], [-999.0, 300.0]]
  levels.swap(0, each(0..3))

  source = levels.flat_map(values => field_of(ibm32, values))
  survey = survey_of(source, hints, lines)
  fit = only_fit_in(ibm32, survey, Pattern { header: 0, period: 3 })
  [stack] = list_stacks(survey, fit) else panic("there's one variable")
  expect stack.levels.map(series => series.first_number) == [1, 2, 3]
  expect stack.ranges() == [hints.ranges[0]]
  expect stack.values() == Field { extent: Interval { low: 190.0, high: 300.0 }, missing: 3 }
}
