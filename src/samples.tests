import ./helpers { code_of, grid_of, layout_of, ranges_of }
import ./hints { Hints, Interval }
import ./trials { try_layouts }

fn sample_of(layout: Str, grid: Str, ranges: Str) -> Sample {
  Sample { layout: layout_of(layout), grid: grid_of(grid), ranges: ranges_of(ranges), steps: 1 }
}

expect Sample { ..sample_of("big-4-ibm32", "1", "t=0..2"), has_labels: false }.generate()
  == [0, 0, 0, 4, 0x41, 0x10, 0, 0, 0, 0, 0, 4]

test "a title comes first, and then each step has a label and its fields" (layout: Layout) {
  file = Sample { ..sample_of("{layout}", "5x2", "t=180..330 u=-90..90"), steps: 2 }.generate()
  field = 10 * layout.format.width
  expect layout.framing.scan(file).map(record => Int(record.size()))
    == [19, 15, field, field, 15, field, field]
}

test "a sample that its layout can't hold is refused" {
  expect sample_of("big-2-ieee32", "128x128", "t=0..1").generate() fails :record_too_long
  expect sample_of("big-4-ieee32", "4", each("t=1e50..1e51", "t=0.1..0.1"))
    .generate() fails :range_not_storable(_)

  missing = code_of("nan")
  expect Sample {
    ..sample_of("big-4-ibm32", "9", "t=0..1"),
    missing,
  }.generate() fails :code_not_storable
}

test "a range that the format holds isn't refused" {
  (layout, range) = each(("big-4-ibm64", "mask=1..1"), ("big-4-ieee32", "t=-1e-30..1e-30"))
  expect sample_of(layout, "4", range).generate() succeeds
}

test "any range between stored numbers gets a sample that fits" (layout: Layout, a: u64, b: u64) {
  format = layout.format
  first = format.decode(a >> (64 - 8 * format.width)).value
  second = each(first, -first, format.decode(b >> (64 - 8 * format.width)).value)

  // A range can't end in a NaN or an infinity, and IBM machines didn't store numbers below 16^-65.
  if [first, second].any(end => not end.is_finite() or format.encode(end) is none) { return }

  interval = Interval { low: min(first, second), high: max(first, second) }
  hints = Hints { grids: [grid_of("8")], ranges: [Range { name: "t", interval }] }
  file = Sample { layout, grid: hints.grids[0], ranges: hints.ranges, steps: 2 }.generate()
  expect try_layouts(file, hints).any(trial => trial.layout == layout and trial.verdict is :fits(_))
}
