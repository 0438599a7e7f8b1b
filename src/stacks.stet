// Stacks the series that a description gives to one quantity. Each stack becomes a variable.
import ./descriptions { Quantity }
import ./hints { Range }
import ./interpretations { Interpretation }
import ./matching { Assignment }
import ./names { unique_name }
import ./series { Series, list_series, series_from }
import ./surveys { Survey }
import ./trials { Field }

// A series that isn't described is a stack by itself, with no quantity.
pub data Stack { name: Text, levels: List<Series>, quantity: Quantity? } where levels.size >= 1

pub fn Stack.first(self) -> read Series { @levels[0] }

pub fn Stack.values(self) -> Field {
  var values = Field {}
  for level in @levels { values.include(level.values) }
  values
}

// Returns the ranges that hold every level.
pub fn Stack.ranges(self) -> List<Range> {
  @first().ranges.filter(range => @levels.all(level => level.ranges.has(range)))
}

pub fn list_stacks(survey: Survey, interpretation: Interpretation) -> List<Stack> {
  ranges = survey.hints.ranges
  assignments = survey.assignments(interpretation)
  taken = Set.of(assignments.flat_map(assignment => assignment.fields))
  given = survey.given_names()
  var stacks = assignments.map(assignment => described_stack(assignment, interpretation, ranges))
  for series in list_series(interpretation, ranges) {
    if taken.has(series.first_number - 1) { continue }
    stacks.push(Stack { name: unique_name(series.name(), given), levels: [series], quantity: none })
  }

  stacks.sort_by_int(stack => stack.first().first_number)
  stacks
}

fn described_stack(
  assignment: Assignment,
  interpretation: Interpretation,
  ranges: [Range],
) -> Stack {
  levels = assignment.fields.map(index => series_from(index, interpretation, ranges))
  Stack { name: assignment.quantity.name, levels, quantity: assignment.quantity }
}
