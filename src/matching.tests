import ./helpers { field_of, hints_of, ibm32 }
import ./hints { Hints }
import ./interpretations { interpret }
import ./steps { Pattern }
import ./trials { try_layouts }

// `holders` names the ranges that hold the values. A label isn't the size of a grid.
table Kind | values: List<F64>            | grid: List<Int> | holders: List<Text> {
  label    | [1.0]                        | []              | []
  warm     | [288.0, 289.0]               | [2]             | ["t", "z"]
  high     | [288.0, 5000.0]              | [2]             | ["z"]
  missing  | [-999.0, -999.0]             | [2]             | ["t", "z"]
  deep     | [288.0, 289.0, 250.0, 251.0] | [2, 2]          | ["t", "z"]
  tall     | [288.0, 289.0, 250.0, 900.0] | [2, 2]          | ["z"]
}

table Line  | range: Str | axes: Str | shape: List<Int> {
  surface   | "t"        | "x"       | [2]
  terrain   | "z"        | "x"       | [2]
  one_level | "t"        | "x one"   | [2, 1]
  levels    | "t"        | "x p"     | [2, 2]
  members   | "z"        | "x p m"   | [2, 2, 2]
}

const weather = hints_of("2 2x2", "t=180..330 z=200..9000", "-999")
const axis_lines = "axis, x, m, 0 1\naxis, p, m, 0 1\naxis, m, m, 0 1\naxis, one, m, 0\n"

fn trouble_with(text: Str, source: [u8], hints: Hints, pattern: Pattern) -> Trouble? {
  trials = try_layouts(source, hints)
  fitting = interpret(trials, hints, pattern)
  interpretation = fitting.first_where(one => one.layout == ibm32) else panic("the layout fits")
  match match_description(Description.parse("", axis_lines + text, hints.ranges), interpretation) {
    :matches(_) => none
    :ruled_out(trouble) => trouble
  }
}

// The rule as README.md words it, a record at a time, for the header or for any one step.
fn plain_trouble(kinds: [Kind], start: Int, end: Int, lines: [Line], prefix: Str) -> Trouble? {
  var done = 0, level = 0
  for index in start..end {
    kind = kinds[index]
    if kind is :label { continue }

    line = lines.get(done) else return :not_described(index)
    is_whole = level == 0 and kind.grid == line.shape
    is_level = kind.grid == line.shape[..line.shape.size - 1]
    if not (is_whole or is_level) { return :off_axes(index, "{prefix}{done}") }
    if not kind.holders.has(line.range) { return :out_of_range(index, "{prefix}{done}") }

    level += 1
    if is_whole or level == line.shape.last() {
      done += 1
      level = 0
    }
  }

  if done < lines.size { :no_field_left("{prefix}{done}") } else { none }
}

fn text_of(lines: [Line], prefix: Str) -> Text {
  var text = ""
  for index, line in lines {
    text += "{prefix}, {prefix}{index}, m, {line.range}, {line.axes}\n"
  }

  text
}

fn lists_of<T: Copy>(items: [T], longest: Int) -> List<List<T>> {
  var lists: List<List<T>> = [[]]
  if longest == 0 { return lists }
  lists + lists_of(items, longest - 1).flat_map(list => items.map(item => list + [item]))
}

test "every short header has the trouble that a plain version finds" {
  header = each(lists_of(Kind.all, 3))
  source = (header + [Kind.warm]).flat_map(kind => field_of(ibm32, kind.values))
  for lines in lists_of(Line.all, 2) {
    text = text_of(lines, "once") + text_of([:surface], "step")
    expect trouble_with(text, source, weather, Pattern { header: header.size, period: 1 })
      == plain_trouble(header, 0, header.size, lines, "once")
  }
}

test "so do three short steps, with any later fields outside the narrower range" (raised: u8) {
  step = each(lists_of([Kind.label, :warm, :deep], 3))
  if step.all(kind => kind is :label) { return }

  var kinds = step + step + step
  for index in 0..2 * step.size {
    edit kind = kinds[step.size + index]
    if ((raised >> index) & 1) == 0 { continue }
    if kind is :warm { kind = :high } else if kind is :deep { kind = :tall }
  }

  source = kinds.flat_map(kind => field_of(ibm32, kind.values))
  for lines in lists_of(Line.all, 2) {
    troubles = [0, 1, 2].filter_map(
      n => plain_trouble(kinds, n * step.size, (n + 1) * step.size, lines, "step")
    )
    expect trouble_with(text_of(lines, "step"), source, weather, Pattern {
      header: 0,
      period: step.size,
    }) == troubles.first()
  }
}

const no_header = Pattern { header: 0, period: 1 }

test "a quantity's range is widened" {
  hints = hints_of("2", "ice=0.2..1 any=0..9")
  line = "step, ice, m, ice, x"
  expect trouble_with(line, field_of(ibm32, [0.2, 1.0]), hints, no_header) is none
  expect trouble_with(line, field_of(ibm32, [0.19999992847442627, 1.0]), hints, no_header)
    == :out_of_range(0, "ice")
}

test "any range with the name may hold a field" {
  source = field_of(ibm32, [each(1.0, 8.0); 2])
  expect trouble_with("step, v, m, v, x", source, hints_of("2", "v=0..2 v=7..9"), no_header) is none
}

test "fields after the last whole step needn't be described" {
  source = [Kind.warm, :warm, :tall, :high].flat_map(kind => field_of(ibm32, kind.values))
  expect trouble_with("step, v, K, t, x", source, weather, no_header) is none
}
