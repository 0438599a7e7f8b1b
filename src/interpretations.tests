import ./helpers { field_of, grid_of, hints_of, ibm32 }
import ./samples { Sample }
import ./trials { try_layouts }

type Part = label | empty | temperature
type Parts = List<Part> where it.size <= 4

// A made-up file. Pressure comes just once in a step, so a step never repeats a shorter one.
type History { layout: Layout, before: Parts, after: Parts, steps: Int where 2 <= it <= 4 }

fn records_for(parts: [Part], layout: Layout) -> List<u8> {
  var file = List<u8>()
  for part in parts {
    match part {
      :label => layout.framing.put_record(edit file, "LABEL")
      :empty => layout.framing.put_record(edit file, "")
      :temperature => file.extend(field_of(layout, [288.0; 3]))
    }
  }

  file
}

// Lets the tests of joinings see the whole list, with the groups that the search found.
pub fn listed_groupings(findings: [Finding], ranges: [WideRange]) -> List<Grouping> {
  groupings_for(findings, ranges, none)
}

fn names_for(source: [u8], hints: Hints, given: Pattern? = none) -> List<Text> {
  trials = try_layouts(source, hints)
  interpret(trials, hints, given).map(interpretation => interpretation.name())
}

test "a sample in any layout is identified" (layout: Layout, has_labels: Bool) {
  hints = hints_of("4x4 8x4 8x8", "t=180..330 p=5e4..11e4")
  sample = Sample { layout, grid: grid_of("8x4"), ranges: hints.ranges, steps: 3, has_labels }
  pattern = if has_labels { "1+3" } else { "0+2" }
  var expected: List<Text> = ["{layout}/8x4/{pattern}"]

  // Two short IBM numbers read as a long one that's close to one of them, on a grid half the size.
  if layout.format is :ibm32 { expected.push("{layout.framing.name()}-ibm64/4x4/{pattern}") }
  expect names_for(sample.generate(), hints) == expected
}

test "every format and grid that fits is listed once" {
  expect names_for(field_of(ibm32, [288.0; 6]), hints_of("3x2 2x3 3x2 5", "t=100..400")) == [
    "big-4-ieee32/3x2/0+1",
    "big-4-ieee32/2x3/0+1",
    "big-4-ibm32/3x2/0+1",
    "big-4-ibm32/2x3/0+1",
  ]
}

test "a marker that reads the same both ways leaves the byte order open" {
  source = field_of(ibm32, List.filled(0x0404 / 4 * 256, 0.0))
  expect names_for(source, hints_of("257x256", "ice=0..1")).map(name => Text(name.cut('/').0))
    == ["big-4-ieee32", "big-4-ibm32", "little-4-ieee32", "little-4-ibm32"]
}

test "a file may use several grids" {
  step = field_of(ibm32, [288.0; 6]) + field_of(ibm32, [288.0; 30])
  expect names_for(step + step, hints_of("3x2 3x2x5", "t=180..330"))
    == ["big-4-ibm32/3x2/3x2x5/0+2"]
}

test "rival grids for two sizes of field are listed in every combination" {
  step = field_of(ibm32, [288.0; 6]) + field_of(ibm32, [288.0; 30])
  expect names_for(step + step, hints_of("3x2 3x2x5 2x3 6x5", "t=180..330"))
    == ["3x2/3x2x5", "3x2/6x5", "2x3/3x2x5", "2x3/6x5"].map(grids => "big-4-ibm32/{grids}/0+2")
}

test "every step that was written is found, whatever pads the file" (history: History, zeros: u8) {
  History { layout, before, after, steps } = history
  step = records_for(before, layout) + field_of(layout, [1e5; 3]) + records_for(after, layout)
  source = List.filled(steps, step).join([]) + List.filled(each(0, Int(zeros)), u8(0))
  hints = hints_of("3", "t=180..330 p=5e4..11e4")
  trials = try_layouts(source, hints)
  first = interpret(trials, hints, none).first_where(one => one.layout == layout)
  expect first?.grouping
    == Grouping { pattern: Pattern { header: 0, period: before.size + 1 + after.size }, steps }
}

test "a given pattern replaces the search" {
  field = field_of(ibm32, [288.0])
  hints = hints_of("1", "t=180..330")
  expect names_for(field + field, hints, Pattern { header: 0, period: 2 }) == ["big-4-ibm32/1/0+2"]
  expect names_for(field + field, hints, Pattern { header: 0, period: 3 }) == []
}
