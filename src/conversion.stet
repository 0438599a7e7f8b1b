// Lists what the converted file holds under one interpretation, and has it written as NetCDF.
import ./cells { CellReader }
import ./declarations {
  axis_variable, declares_fill, provenance, stack_variable, time_variable, unexplained_variable,
}
import ./descriptions { Axis, Times }
import ./doubles { stack_values, stored_doubles }
import ./fills { Fill }
import ./fits { Fit }
import ./interpretations { Interpretation }
import ./names { TakenNames, unique_name }
import ./netcdf { Dataset, Variable }
import ./stacks { Stack, list_stacks }
import ./surveys { Survey }
import ./trials { reader_for }

// What one variable of the converted file holds.
type Content = axis(Axis) | times(Times) | stack(Stack) | tail

fn list_contents(survey: Survey, fit: Fit) -> List<Content> {
  // No stack is left out unless it's empty, and no other is added.
  claim every stack in list_stacks(survey, fit) {
    stack.first().record_size() == 0
      or any content in result { content is :stack(one) and identical(one, stack) }
  }

  claim every content in result {
    if content is :stack(one) {
      any stack in list_stacks(survey, fit) { identical(one, stack) }
    }
  }

  var contents = List<Content>()
  if survey.description is some(description) {
    for axis in description.axes_in_use() { contents.push(:axis(axis)) }
    if description.times is some(times) { contents.push(:times(times)) }
  }

  // NetCDF has no empty arrays, and an empty record has nothing to keep.
  for stack in list_stacks(survey, fit) {
    if stack.first().record_size() > 0 { contents.push(:stack(stack)) }
  }

  if not survey.tail(fit.interpretation).is_empty() { contents.push(:tail) }
  contents
}

fn Content.name(self, survey: Survey) -> Text {
  match self {
    :axis(axis) => axis.name
    :times(_) => "time"
    :stack(stack) => stack.name
    :tail => unique_name("unexplained_tail", survey.given_names())
  }
}

spec fn Content.is_from_fields(self) -> Bool {
  self is :stack(stack) and not stack.is_unexplained()
}

fn Content.variable(
  self,
  survey: Survey,
  interpretation: Interpretation,
  names: TakenNames,
  fill: Fill?,
) -> Variable {
  claim result.name == @name(survey)
  claim if self is :stack(stack) { result.is_per_step == stack.first().is_in_steps }
  claim declares_fill(result, fill, @is_from_fields())

  name = @name(survey)
  match self {
    :axis(axis) => axis_variable(name, axis)
    :times(times) => time_variable(name, times)
    :stack(stack) => stack_variable(stack, names, fill)
    :tail => unexplained_variable(name, survey.tail(interpretation).size, names, is_per_step: false)
  }
}

fn Content.values(
  self,
  step: Size,
  survey: Survey,
  interpretation: Interpretation,
  reader: CellReader,
  fill: Fill?,
) -> List<u8> {
  claim if self is :stack(stack) {
    result == stack_values(stack, step, survey.source, reader, fill)
  }

  claim if self is :tail { result == survey.tail(interpretation) }

  match self {
    :axis(axis) => stored_doubles(axis.values)
    :times(times) => stored_doubles([times.at(step)])
    :stack(stack) => stack_values(stack, step, survey.source, reader, fill)
    :tail => survey.tail(interpretation)
  }
}

pub fn write_netcdf<E>(survey: Survey, fit: Fit, fill: Fill?, add: fn([u8]) fails E) {
  spec listed = list_contents(survey, fit)

  // A variable's values for a step are its own content's for that step.
  claim before netcdf.Dataset.stored(dataset, index, step, values, _) {
    variable = dataset.variables[index]
    listed.get(index) is some(content)
      and variable.name == content.name(survey)
      and declares_fill(variable, fill, content.is_from_fields())
      and values == content.values(
        step,
        survey,
        fit.interpretation,
        reader_for(fit.interpretation.layout, survey.hints),
        fill,
      )
      and if content is :stack(stack) { variable.is_per_step == stack.first().is_in_steps }
  }

  // No step or variable is left out.
  claim if succeeds { netcdf.Dataset.write returned _ }
  claim before netcdf.Dataset.write(dataset, _, _) {
    dataset.steps == fit.interpretation.grouping.steps and dataset.variables.size == listed.size
  }

  contents = list_contents(survey, fit)
  names = TakenNames(survey.given_names(), contents.map(content => content.name(survey)))
  dataset = Dataset {
    steps: fit.interpretation.grouping.steps,
    variables: contents.map(content => content.variable(survey, fit.interpretation, names, fill)),
    attributes: provenance(survey, fit),
    step_dimension: if survey.description?.times is none { "step" } else { "time" },
  }

  reader = reader_for(fit.interpretation.layout, survey.hints)
  dataset.write(
    (index, step) => contents[index].values(step, survey, fit.interpretation, reader, fill),
    add,
  )
}
