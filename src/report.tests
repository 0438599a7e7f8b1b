import ./fits { decide }
import ./helpers { all_files, all_fits, candidates_of, field_of, hints_of, ibm32, survey_of }
import ./steps { Pattern }

// All of these have 12 cells, so each is an interpretation of its own.
const rival_grids =
  "12 1x12 12x1 2x6 6x2 3x4 4x3 2x2x3 2x3x2 3x2x2 1x1x12 1x12x1 12x1x1 1x3x4 1x4x3"

test "every name is listed in order, with the first ten and the chosen one described" {
  grids = rival_grids.words().list()[..each(1..=15)].join(" ")
  source = field_of(ibm32, [288.0; 12])
  survey = survey_of(source, hints_of(grids, "t=180..330"))
  fitting = all_fits(survey)
  names = fitting.map(fit => fit.interpretation.name())

  // The last two choices leave all of them, and none.
  for choice in names + ["big-4-ibm32", "little-4-ibm32"] {
    decision = decide(fitting, choice)
    var expected = ""
    for index, name in names {
      is_described = index < 10 or name == choice
      expected += if is_described {
        interpretation_evidence(survey, fitting[index])
      } else {
        "Interpretation {name}\n"
      }

      expected += "\n"
    }

    printed = summary(survey, candidates_of(survey), fitting, decision)
    first = printed.find_bytes("Interpretation ") else panic("one fits")
    expect printed[first..] == expected + conclusion(survey, fitting, decision)
  }
}

// Returns the rows of variables, without the columns between their names and their contents.
fn rows_for(survey: Survey, fit: Fit) -> List<Text> {
  evidence = interpretation_evidence(survey, fit)
  rows = evidence.cut_text(" contents\n").1 else panic("there's a heading")
  rows.lines().map(row => {
    columns = row.trim().split_text("  ").filter(column => not column.is_empty())
    "{columns[0]} {columns[columns.size - 1].trim()}"
  })
}

test "under any group, a row is shared just by consecutive empty records that occur alike" {
  set_time_limit(120s)
  for letters in all_files("et", each(0..8)).map(opening => opening + "t") {
    source = letters.bytes.flat_map(
      letter => field_of(ibm32, [288.0][..if letter == 't' { 1 } else { 0 }])
    )
    survey = survey_of(source, hints_of("1", "t=180..330"))
    for header in 0..letters.size {
      for period in 1..=letters.size - header {
        for fit in all_fits(survey, Pattern { header, period }) {
          var expected = List<Text>()
          for (start, end) in [
            (0, header),
            (header, header + period),
            (fit.interpretation.grouping.end(), letters.size),
          ] {
            var number = start + 1
            for run in letters.bytes[start..end].chunks_by(letter => letter) {
              if run[0] == 't' {
                for later in 0..run.size { expected.push("t_{number + later} 288..288") }
              } else {
                contents = if run.size == 1 { "\"\"" } else { "{run.size} empty records" }
                expected.push("unexplained_{number} {contents}")
              }

              number += run.size
            }
          }

          name = fit.interpretation.name()
          expect (name, letters, rows_for(survey, fit)) == (name, letters, expected)
        }
      }
    }
  }
}
