// Gives each quantity in a description its fields, or finds the first trouble with that.
import ./descriptions { Description, Quantity }
import ./interpretations { Interpretation }
import ./steps { Pattern }

// An index is a record's position in the file, and a name is a quantity's.
pub type Trouble =
  | off_axes(index: Int, name: Text)
  | out_of_range(index: Int, name: Text)
  | not_described(index: Int)
  | no_field_left(name: Text)

pub Trouble is Shown {
  fn text(self) -> Text {
    match self {
      :off_axes(index, name) => "record {index + 1} isn't on the axes of {name}"
      :out_of_range(index, name) => "record {index + 1} is outside the range of {name}"
      :not_described(index) => "record {index + 1} isn't described"
      :no_field_left(name) => "no field is left for {name}"
    }
  }
}

// The indexes of the fields that a quantity takes, from the header or from the first step.
pub data Assignment { quantity: Quantity, fields: List<Int> }

pub type Matching = matches(List<Assignment>) | ruled_out(Trouble)

spec fn field_indexes(start: Int, end: Int, interpretation: Interpretation) -> [Int] {
  range_list(start, end).filter(index => interpretation.findings.get(index)?.field is not none)
}

spec fn is_on_grid(index: Int, sizes: [Size], interpretation: Interpretation) -> Bool {
  interpretation.findings.get(index) is some(finding)
    and interpretation.grid_of(finding.record) is some(grid)
    and grid.sizes == sizes
}

// There's one field with all of the axes, or one without the last for each of its values.
spec fn are_on_axes(fields: [Int], quantity: Quantity, interpretation: Interpretation) -> Bool {
  opaque
  lengths = quantity.axes.map(axis => axis.length)
  last = lengths.size - 1
  (fields.size == 1 and is_on_grid(fields[0], lengths, interpretation))
    or (fields.size == lengths[last]
      and every index in fields { is_on_grid(index, lengths[..last], interpretation) })
}

spec fn is_held(quantity: Quantity, index: Int, interpretation: Interpretation) -> Bool {
  opaque
  interpretation.findings.get(index) is some(finding) and any range in interpretation.ranges {
    range.given.name == quantity.range_name and range.holds(finding.extent())
  }
}

// In order, the quantities take each of the fields once, on their own axes.
spec fn share_out(
  assignments: [Assignment],
  quantities: [Quantity],
  fields: [Int],
  interpretation: Interpretation,
) -> Bool {
  opaque
  assignments.size == quantities.size
    and assignments.flat_map(one => one.fields) == fields
    and every i, one in assignments {
      identical(one.quantity, quantities[i])
        and are_on_axes(one.fields, one.quantity, interpretation)
    }
}

// Each quantity's range holds the records that are `offset` after its fields.
spec fn are_held(assignments: [Assignment], offset: Int, interpretation: Interpretation) -> Bool {
  every one in assignments {
    every index in one.fields { is_held(one.quantity, index + offset, interpretation) }
  }
}

spec fn agrees(
  all: [Assignment],
  description: Description,
  interpretation: Interpretation,
) -> Bool {
  Pattern { header, period } = interpretation.grouping.pattern
  if description.once.size > all.size { return false }

  once = all[..description.once.size]
  each_step = all[description.once.size..]
  share_out(once, description.once, field_indexes(0, header, interpretation), interpretation)
    and share_out(
      each_step,
      description.each_step,
      field_indexes(header, header + period, interpretation),
      interpretation,
    )
    and are_held(once, 0, interpretation)
    and every step in 0..interpretation.grouping.steps {
      are_held(each_step, step * period, interpretation)
    }
}

pub spec fn end_by_first_step(all: [Assignment], pattern: Pattern) -> Bool {
  every one in all {
    every index in one.fields { 0 <= index < pattern.header + pattern.period }
  }
}

pub fn match_description(description: Description, interpretation: Interpretation) -> Matching {
  claim if result is :matches(all) {
    agrees(all, description, interpretation)
      and end_by_first_step(all, interpretation.grouping.pattern)
  }

  :matches(assign_all(description, interpretation) catch trouble { return :ruled_out(trouble) })
}

fn assign_all(description: Description, interpretation: Interpretation) -> List<Assignment> {
  claim if succeeds { agrees(result, description, interpretation) }
  claim if succeeds { end_by_first_step(result, interpretation.grouping.pattern) }

  pattern = interpretation.grouping.pattern
  header = fields_between(0, pattern.header, interpretation)
  first_step = fields_between(pattern.header, pattern.header + pattern.period, interpretation)
  once = assign(description.once, header, interpretation)
  each_step = assign(description.each_step, first_step, interpretation)

  // Later steps have records of the same sizes as the first, so only their values can be wrong.
  for step in 1..interpretation.grouping.steps {
    invariant every done in 0..step { are_held(each_step, done * pattern.period, interpretation) }

    check_ranges(each_step, step * pattern.period, interpretation)
  }

  once + each_step
}

fn check_ranges(assignments: [Assignment], offset: Int, interpretation: Interpretation) {
  claim if succeeds { are_held(assignments, offset, interpretation) }

  for assignment in assignments {
    for index in assignment.fields {
      check_range(assignment.quantity, index + offset, interpretation)
    }
  }
}

fn fields_between(start: Int, end: Int, interpretation: Interpretation) -> List<Int> {
  claim result == field_indexes(start, end, interpretation)
  claim every index in result { start <= index < end }

  var fields = List<Int>()
  for index in start..end {
    if interpretation.findings[index].field is not none { fields.push(index) }
  }

  fields
}

fn assign(
  quantities: [Quantity],
  fields: [Int],
  interpretation: Interpretation,
) -> List<Assignment> {
  claim if succeeds { share_out(result, quantities, fields, interpretation) }
  claim if succeeds { are_held(result, 0, interpretation) }
  claim if succeeds {
    every one in result {
      every index in one.fields { fields.has(index) }
    }
  }

  var assignments = List<Assignment>(), next = 0
  for quantity in quantities {
    invariant 0 <= next <= fields.size and assignments.flat_map(one => one.fields) == fields[..next]

    taken = take_fields(quantity, fields[next..], interpretation)
    next += taken.size
    assignments.push(Assignment { quantity, fields: taken })
  }

  if fields.get(next) is some(index) { fail Trouble.not_described(index) }
  assignments
}

// Takes the first of the fields that are left, or else one for each level.
fn take_fields(quantity: Quantity, left: [Int], interpretation: Interpretation) -> List<Int> {
  claim if succeeds { result.size <= left.size and result == left[..result.size] }
  claim if succeeds { are_on_axes(result, quantity, interpretation) }
  claim if succeeds {
    every index in result { is_held(quantity, index, interpretation) }
  }

  shape = quantity.shape()
  is_whole = left.first() is some(first) and has_shape(first, shape, interpretation)
  count = if is_whole { 1 } else { shape[shape.size - 1] }
  field_shape = if is_whole { shape[..] } else { shape[..shape.size - 1] }
  for level in 0..count {
    index = left.get(level) else fail Trouble.no_field_left(quantity.name)
    if not has_shape(index, field_shape, interpretation) {
      fail Trouble.off_axes(index, quantity.name)
    }

    check_range(quantity, index, interpretation)
  }

  left[..count]
}

fn has_shape(index: Int, shape: [Size], interpretation: Interpretation) -> Bool {
  interpretation.grid_of(interpretation.findings[index].record) is some(grid)
    and grid.sizes == shape
}

fn check_range(quantity: Quantity, index: Int, interpretation: Interpretation) {
  claim succeeds == is_held(quantity, index, interpretation)

  extent = interpretation.findings[index].extent()
  is_in_range = interpretation.ranges.any(
    range => range.holds(extent) and range.given.name == quantity.range_name
  )
  if not is_in_range { fail Trouble.out_of_range(index, quantity.name) }
}
