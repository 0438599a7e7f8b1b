// Gives each quantity in a description its fields, or finds the first trouble with that.
import ./descriptions { Description, Quantity }
import ./interpretations { Interpretation }

// An index is a record's position in the file, and a name is a quantity's.
pub type Trouble =
  | off_axes(index: Int, name: Text)
  | out_of_range(index: Int, name: Text)
  | not_described(index: Int)
  | no_field_left(name: Text)

pub Trouble is Shown {
  fn text(self) -> Text {
    match self {
      :off_axes(index, name) => "record {index + 1} isn't on the axes of {name}"
      :out_of_range(index, name) => "record {index + 1} is outside the range of {name}"
      :not_described(index) => "record {index + 1} isn't described"
      :no_field_left(name) => "no field is left for {name}"
    }
  }
}

// The indexes of the fields that a quantity takes, from the header or from the first step.
pub data Assignment { quantity: Quantity, fields: List<Int> }

pub type Matching = matches(List<Assignment>) | ruled_out(Trouble)

pub fn match_description(description: Description, interpretation: Interpretation) -> Matching {
  :matches(assign_all(description, interpretation) catch trouble { return :ruled_out(trouble) })
}

fn assign_all(description: Description, interpretation: Interpretation) -> List<Assignment> {
  pattern = interpretation.grouping.pattern
  header = fields_between(0, pattern.header, interpretation)
  first_step = fields_between(pattern.header, pattern.header + pattern.period, interpretation)
  once = assign(description.once, header, interpretation)
  each_step = assign(description.each_step, first_step, interpretation)

  // Later steps have records of the same sizes as the first, so only their values can be wrong.
  for step in 1..interpretation.grouping.steps {
    for assignment in each_step {
      for index in assignment.fields {
        check_range(assignment.quantity, index + step * pattern.period, interpretation)
      }
    }
  }

  once + each_step
}

fn fields_between(start: Int, end: Int, interpretation: Interpretation) -> List<Int> {
  var fields = List<Int>()
  for index in start..end {
    if interpretation.findings[index].field is not none { fields.push(index) }
  }

  fields
}

fn assign(
  quantities: [Quantity],
  fields: [Int],
  interpretation: Interpretation,
) -> List<Assignment> {
  var assignments = List<Assignment>(), next = 0
  for quantity in quantities {
    taken = take_fields(quantity, fields[next..], interpretation)
    next += taken.size
    assignments.push(Assignment { quantity, fields: taken })
  }

  if fields.get(next) is some(index) { fail Trouble.not_described(index) }
  assignments
}

// Takes the first of the fields that are left, or else one for each level.
fn take_fields(quantity: Quantity, left: [Int], interpretation: Interpretation) -> List<Int> {
  shape = quantity.shape()
  is_whole = left.first() is some(first) and has_shape(first, shape, interpretation)
  count = if is_whole { 1 } else { shape[shape.size - 1] }
  field_shape = if is_whole { shape[..] } else { shape[..shape.size - 1] }
  for level in 0..count {
    index = left.get(level) else fail Trouble.no_field_left(quantity.name)
    if not has_shape(index, field_shape, interpretation) {
      fail Trouble.off_axes(index, quantity.name)
    }

    check_range(quantity, index, interpretation)
  }

  left[..count]
}

fn has_shape(index: Int, shape: [Size], interpretation: Interpretation) -> Bool {
  interpretation.grid_of(interpretation.findings[index].record) is some(grid)
    and grid.sizes == shape
}

fn is_in_range(quantity: Quantity, index: Int, interpretation: Interpretation) -> Bool {
  extent = interpretation.findings[index].extent()
  quantity.ranges.any(range => range.widened(interpretation.layout.format).holds(extent))
}

fn check_range(quantity: Quantity, index: Int, interpretation: Interpretation) {
  if not is_in_range(quantity, index, interpretation) {
    fail Trouble.out_of_range(index, quantity.name)
  }
}
