// Stacks the series that a description gives to one quantity. Each stack becomes a variable.
import ./descriptions { Quantity }
import ./fits { Fit }
import ./hints { Range }
import ./interpretations { Interpretation }
import ./matching { Assignment }
import ./names { unique_name }
import ./series { Series, is_series_of, list_series, series_from }
import ./surveys { Survey }
import ./trials { Field }

// A series that isn't described is a stack by itself, with no quantity.
pub data Stack { name: Text, levels: List<Series>, quantity: Quantity? } where levels.size >= 1

pub fn Stack.first(self) -> read Series { @levels[0] }

// A description only takes fields, so an unexplained stack has just one level.
pub fn Stack.is_unexplained(self) -> Bool {
  claim result == (@levels[0].grid is none)

  @first().is_unexplained()
}

pub fn Stack.values(self) -> Field {
  var values = Field {}
  for level in @levels { values.include(level.values) }
  values
}

// Returns the ranges that hold every level.
pub fn Stack.ranges(self) -> List<Range> {
  @first().ranges.filter(range => @levels.all(level => level.ranges.has(range)))
}

// An integer's bits, read as floating point, are a number that's nearly zero.
const integer_limit = 1e-37

pub fn Stack.may_hold_integers(self) -> Bool {
  extent = @values().extent else return false
  0.0 < max(extent.low.abs(), extent.high.abs()) < integer_limit
}

// It has the quantity's name, and its levels begin with the quantity's fields, in order.
spec fn is_stack_of(stack: Stack, assignment: Assignment) -> Bool {
  stack.name == assignment.quantity.name
    and stack.levels.size == assignment.fields.size
    and every level, series in stack.levels { series.first_number == assignment.fields[level] + 1 }
}

spec fn has_level(stacks: [Stack], first_number: Int) -> Bool {
  any stack in stacks {
    any series in stack.levels { series.first_number == first_number }
  }
}

spec fn is_well_named(stack: Stack, assignments: [Assignment], given: Set<Text>) -> Bool {
  if assignments.any(one => is_stack_of(stack, one)) { return true }

  stack.levels is [series]
    and stack.name == unique_name(series.name(), given)
    and every one in assignments { not one.fields.has(series.first_number - 1) }
}

pub spec fn has_true_levels(stack: Stack, interpretation: Interpretation) -> Bool {
  every series in stack.levels {
    is_series_of(series, interpretation)
      and series.records.first() is some(record)
      and series.grid == interpretation.grid_of(record)
      and series.is_unexplained() == (interpretation.grid_of(record) is none)
  }
}

pub fn list_stacks(survey: Survey, fit: Fit) -> List<Stack> {
  spec all_series = list_series(fit.interpretation)

  // Each quantity has a stack, and no series is left out.
  claim every one in fit.assignments {
    any stack in result { is_stack_of(stack, one) }
  }

  claim every series in all_series { has_level(result, series.first_number) }

  // A field that a quantity took is never under a name that the program made.
  claim every stack in result { is_well_named(stack, fit.assignments, survey.given_names()) }

  claim if fit.interpretation.grouping.steps >= 1 {
    every stack in result { has_true_levels(stack, fit.interpretation) }
  }

  assignments = fit.assignments
  taken = Set.of(assignments.flat_map(assignment => assignment.fields))
  given = survey.given_names()
  var stacks = assignments.map(assignment => described_stack(assignment, fit.interpretation))
  prove every index in taken { has_level(stacks, index + 1) } by {
    prove any one in assignments { one.fields.has(index) }
  }

  prove every one in assignments {
    every index in one.fields { taken.has(index) }
  }

  for done, series in take list_series(fit.interpretation) {
    invariant every index in taken { has_level(stacks, index + 1) }
    invariant every one in all_series[..done] { has_level(stacks, one.first_number) }
    invariant every stack in stacks { is_well_named(stack, assignments, given) }

    if taken.has(series.first_number - 1) { continue }
    stacks.push(Stack { name: unique_name(series.name(), given), levels: [series], quantity: none })
  }

  stacks.sort_by_int(stack => stack.first().first_number)
  stacks
}

fn described_stack(assignment: Assignment, interpretation: Interpretation) -> Stack {
  claim is_stack_of(result, assignment)
  claim if interpretation.grouping.steps >= 1 and every index in assignment.fields {
    index < interpretation.grouping.pattern.header + interpretation.grouping.pattern.period
  } {
    has_true_levels(result, interpretation)
  }

  levels = assignment.fields.map(index => series_from(index, interpretation))
  Stack { name: assignment.quantity.name, levels, quantity: assignment.quantity }
}
