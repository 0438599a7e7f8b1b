import ./helpers { field_of, hints_of, layout_of }
import ./interpretations { decide, interpret }

// All of these have 12 cells, so each is an interpretation of its own.
const rival_grids =
  "12 1x12 12x1 2x6 6x2 3x4 4x3 2x2x3 2x3x2 3x2x2 1x1x12 1x12x1 12x1x1 1x3x4 1x4x3"

test "every name is listed in order, with the first ten and the chosen one described" {
  grids = rival_grids.words().list()[..each(1..=15)].join(" ")
  source = field_of(layout_of("big-4-ibm32"), [288.0; 12])
  survey = Survey("a.dat", source, hints_of(grids, "t=180..330"))
  fitting = interpret(survey.trials, survey.hints, none)
  names = fitting.map(one => one.name())

  // The last two choices leave all of them, and none.
  for choice in names + ["big-4-ibm32", "little-4-ibm32"] {
    decision = decide(fitting, choice)
    var expected = ""
    for index, name in names {
      is_described = index < 10 or name == choice
      expected += if is_described {
        interpretation_evidence(survey, fitting[index])
      } else {
        "Interpretation {name}\n"
      }

      expected += "\n"
    }

    printed = summary(survey, fitting, fitting, decision)
    first = printed.find_bytes("Interpretation ") else panic("one fits")
    expect printed[first..] == expected + conclusion(survey, fitting, decision)
  }
}
