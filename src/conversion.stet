// Rewrites a file as NetCDF, under one interpretation of it.
import ./cells { Cell, CellReader }
import ./descriptions { Axis, Times }
import ./fills { Fill }
import ./fits { Fit }
import ./hints { Grid, Range, axis_names }
import ./interpretations { Interpretation }
import ./ledger { Role }
import ./names { TakenNames, unique_name }
import ./netcdf { Attributes, Dataset, Dimension, Variable }
import ./stacks { Stack, list_stacks }
import ./surveys { Survey }
import ./trials { reader_for }
import ./warnings { list_warnings }

// No range holds a NaN, so only the user's fill can clash with a real value.
fn fill_value(fill: Fill?) -> F64 { fill?.value else F64.nan() }

fn output_value(cell: Cell, fill: Fill?) -> F64 {
  claim if cell is :missing {
    if fill is some(given) { identical(result, given.value) } else { result.is_nan() }
  }

  claim if cell.value() is some(value) { identical(result, value) }

  // A plausible value never comes out as NaN.
  claim every range: Range {
    if cell.value() is some(value) and range.interval.has(value) { not result.is_nan() }
  }

  cell.value() else fill_value(fill)
}

fn convert_field(reader: CellReader, bytes: [u8], fill: Fill?) -> List<u8> {
  claim result.size == 8 * reader.count(bytes)
  claim every index in 0..reader.count(bytes) {
    result.be64(8 * index) == output_value(reader.cell_at(bytes, index), fill).bits()
  }

  // Unless the fill clashes, comparing with it finds the missing cells and no others.
  claim if fill is some(given) and not given.clashes_with_field(bytes, reader) {
    every index in 0..reader.count(bytes) {
      cell = reader.cell_at(bytes, index)
      (output_value(cell, fill) == given.value) == (cell is :missing)
    }
  }

  var doubles = List<u8>()
  for index in 0..reader.count(bytes) {
    doubles.put_be64(output_value(reader.cell_at(bytes, index), fill).bits())
  }

  doubles
}

fn stack_values(
  stack: Stack,
  step: Size,
  source: [u8],
  reader: CellReader,
  fill: Fill?,
) -> List<u8> {
  claim if stack.is_unexplained() {
    result == stack.first().records[step].bytes_in(source)
  } else {
    result == stack.levels.flat_map(
      series => convert_field(reader, series.records[step].bytes_in(source), fill)
    )
  }

  first = stack.first().records[step].bytes_in(source)
  if stack.is_unexplained() { return first }

  var values = convert_field(reader, first, fill)
  for series in stack.levels[1..] {
    values.extend(convert_field(reader, series.records[step].bytes_in(source), fill))
  }

  values
}

// What one variable of the converted file holds.
type Content = axis(Axis) | times(Times) | stack(Stack) | tail

fn list_contents(survey: Survey, fit: Fit) -> List<Content> {
  // No stack is left out unless it's empty, and no other is added.
  claim every stack in list_stacks(survey, fit) {
    stack.first().record_size() == 0
      or any content in result { content is :stack(one) and identical(one, stack) }
  }

  claim every content in result {
    if content is :stack(one) {
      any stack in list_stacks(survey, fit) { identical(one, stack) }
    }
  }

  var contents = List<Content>()
  if survey.description is some(description) {
    for axis in description.axes_in_use() { contents.push(:axis(axis)) }
    if description.times is some(times) { contents.push(:times(times)) }
  }

  // NetCDF has no empty arrays, and an empty record has nothing to keep.
  for stack in list_stacks(survey, fit) {
    if stack.first().record_size() > 0 { contents.push(:stack(stack)) }
  }

  if not survey.tail(fit.interpretation).is_empty() { contents.push(:tail) }
  contents
}

fn Content.name(self, survey: Survey) -> Text {
  match self {
    :axis(axis) => axis.name
    :times(_) => "time"
    :stack(stack) => stack.name
    :tail => unique_name("unexplained_tail", survey.given_names())
  }
}

spec fn Content.is_from_fields(self) -> Bool {
  self is :stack(stack) and not stack.is_unexplained()
}

// A variable that's made from fields says what its missing cells hold, and no other does.
spec fn declares_fill(variable: Variable, fill: Fill?, is_from_fields: Bool) -> Bool {
  attributes = variable.attributes
  if not is_from_fields {
    return not attributes.has("_FillValue") and not attributes.has("missing_value")
  }

  written = output_value(:missing, fill)
  has_double(attributes, "_FillValue", written)
    and if fill is none {
      not attributes.has("missing_value")
    } else {
      has_double(attributes, "missing_value", written)
    }
}

spec fn has_double(attributes: Attributes, name: Str, value: F64) -> Bool {
  attributes.get(name) is some(:doubles([only])) and identical(only, value)
}

fn Content.variable(
  self,
  survey: Survey,
  interpretation: Interpretation,
  names: TakenNames,
  fill: Fill?,
) -> Variable {
  claim result.name == @name(survey)
  claim if self is :stack(stack) { result.is_per_step == stack.first().is_in_steps }
  claim declares_fill(result, fill, @is_from_fields())

  name = @name(survey)
  match self {
    :axis(axis) => Variable {
      name,
      element: :double,
      is_per_step: false,
      dimensions: [axis.dimension()],
      attributes: Map.of_pairs([("units", :text(axis.units))]),
    }
    :times(times) => Variable {
      name,
      element: :double,
      is_per_step: true,
      dimensions: [],
      attributes: Map.of_pairs([
        ("units", :text(times.units)),
        ("calendar", :text(times.calendar)),
      ]),
    }
    :stack(stack) => variable_for(stack, names, fill)
    :tail => unexplained_variable(name, survey.tail(interpretation).size, names, is_per_step: false)
  }
}

fn Content.values(
  self,
  step: Size,
  survey: Survey,
  interpretation: Interpretation,
  reader: CellReader,
  fill: Fill?,
) -> List<u8> {
  claim if self is :stack(stack) {
    result == stack_values(stack, step, survey.source, reader, fill)
  }

  claim if self is :tail { result == survey.tail(interpretation) }

  match self {
    :axis(axis) => stored_doubles(axis.values)
    :times(times) => stored_doubles([times.at(step)])
    :stack(stack) => stack_values(stack, step, survey.source, reader, fill)
    :tail => survey.tail(interpretation)
  }
}

fn stored_doubles(values: [F64]) -> List<u8> {
  var bytes = List<u8>()
  for value in values { bytes.put_be64(value.bits()) }
  bytes
}

pub fn write_netcdf<E>(survey: Survey, fit: Fit, fill: Fill?, add: fn([u8]) fails E) {
  spec listed = list_contents(survey, fit)

  // A variable's values for a step are its own content's for that step.
  claim before netcdf.Dataset.stored(dataset, index, step, values, _) {
    variable = dataset.variables[index]
    listed.get(index) is some(content)
      and variable.name == content.name(survey)
      and declares_fill(variable, fill, content.is_from_fields())
      and values == content.values(
        step,
        survey,
        fit.interpretation,
        reader_for(fit.interpretation.layout, survey.hints),
        fill,
      )
      and if content is :stack(stack) { variable.is_per_step == stack.first().is_in_steps }
  }

  // No step or variable is left out.
  claim if succeeds { netcdf.Dataset.write returned _ }
  claim before netcdf.Dataset.write(dataset, _, _) {
    dataset.steps == fit.interpretation.grouping.steps and dataset.variables.size == listed.size
  }

  contents = list_contents(survey, fit)
  names = TakenNames(survey.given_names(), contents.map(content => content.name(survey)))
  dataset = Dataset {
    steps: fit.interpretation.grouping.steps,
    variables: contents.map(content => content.variable(survey, fit.interpretation, names, fill)),
    attributes: provenance(survey, fit),
    step_dimension: if survey.description?.times is none { "step" } else { "time" },
  }

  reader = reader_for(fit.interpretation.layout, survey.hints)
  dataset.write(
    (index, step) => contents[index].values(step, survey, fit.interpretation, reader, fill),
    add,
  )
}

// This version of NetCDF has no 64-bit integers, so a count is a double.
fn count_value(count: Int) -> netcdf.Value { :doubles([F64(count)]) }

fn provenance(survey: Survey, fit: Fit) -> Attributes {
  interpretation = fit.interpretation
  layout = interpretation.layout
  var attributes: Attributes = Map()
  attributes["source_file"] = :text(survey.file_name)
  attributes["source_sha256"] = :text(survey.sha256)
  attributes["source_interpretation"] = :text(interpretation.name())
  attributes["source_byte_order"] = :text("{layout.framing.order.name}-endian")
  attributes["source_marker_width"] = count_value(layout.framing.marker_width)
  attributes["source_number_format"] = :text(layout.format.description)
  attributes["source_header_records"] = count_value(interpretation.grouping.pattern.header)
  attributes["source_records_per_step"] = count_value(interpretation.grouping.pattern.period)

  ledger = survey.ledger(interpretation)
  for role in Role.all {
    attributes["source_{role.name}_bytes"] = count_value(ledger.total(role))
  }

  codes = survey.hints.missing.map(code => code.value)
  if not codes.is_empty() { attributes["source_missing_codes"] = :doubles(codes) }

  warnings = list_warnings(survey, fit)
  if not warnings.is_empty() { attributes["warnings"] = :text(warnings.join("; ")) }
  attributes
}

fn variable_for(stack: Stack, names: TakenNames, fill: Fill?) -> Variable {
  claim result.name == stack.name and result.is_per_step == stack.first().is_in_steps
  claim declares_fill(result, fill, not stack.is_unexplained())

  series = stack.first()
  var variable = if series.grid is some(grid) {
    field_variable(stack, stack.quantity?.axes else axes_of(grid, names), fill)
  } else {
    unexplained_variable(stack.name, series.record_size(), names, series.is_in_steps)
  }

  variable.attributes["source_first_record"] = count_value(series.first_number)
  variable
}

fn axes_of(grid: Grid, names: TakenNames) -> List<Dimension> {
  var axes = List<Dimension>()
  for axis, length in grid.sizes {
    axes.push(Dimension { name: names.dimension_name("{axis_names[axis]}_{length}"), length })
  }

  axes
}

// The first axis varies fastest.
fn field_variable(stack: Stack, axes: [Dimension], fill: Fill?) -> Variable {
  values = stack.values()
  var attributes: Attributes = Map()
  if stack.quantity is some(quantity) { attributes["units"] = :text(quantity.units) }
  attributes["_FillValue"] = :doubles([fill_value(fill)])
  if fill is some(given) { attributes["missing_value"] = :doubles([given.value]) }
  attributes["matching_ranges"] = :text(stack.ranges().map(range => range.text()).join(" "))
  attributes["missing_count"] = count_value(values.missing)
  attributes["inexact_count"] = count_value(values.rounded)
  if values.extent is some(extent) {
    attributes["actual_range"] = :doubles([extent.low, extent.high])
  }

  Variable {
    name: stack.name,
    element: :double,
    is_per_step: stack.first().is_in_steps,
    dimensions: axes.reversed(),
    attributes,
  }
}

fn unexplained_variable(name: Str, length: Size, names: TakenNames, is_per_step: Bool) -> Variable {
  var attributes: Attributes = Map()
  attributes["long_name"] = :text("unexplained bytes, copied from the source")
  attributes["_Unsigned"] = :text("true")
  dimension = Dimension { name: names.dimension_name("bytes_{length}"), length }
  Variable { name, element: :byte, is_per_step, dimensions: [dimension], attributes }
}
