// Rewrites a file as NetCDF, under one interpretation of it.
import ./cells { Cell, CellReader }
import ./hints { Grid, Range, axis_names }
import ./interpretations { Interpretation }
import ./ledger { Role }
import ./names { TakenNames, unique_name }
import ./netcdf { Attributes, Dataset, Dimension, Variable }
import ./stacks { Stack, list_stacks }
import ./surveys { Survey }
import ./trials { reader_for }

// No range holds a NaN, so this can't collide with a real value.
const fill_value = F64.nan()

fn output_value(cell: Cell) -> F64 {
  claim if cell is :missing { result.is_nan() }
  claim if cell.value() is some(value) { identical(result, value) }

  // A plausible value never comes out looking like a missing one.
  claim every range: Range {
    if cell.value() is some(value) and range.interval.has(value) { not result.is_nan() }
  }

  cell.value() else fill_value
}

fn convert_field(reader: CellReader, bytes: [u8]) -> List<u8> {
  claim result.size == 8 * reader.count(bytes)
  claim every index in 0..reader.count(bytes) {
    result.be64(8 * index) == output_value(reader.cell_at(bytes, index)).bits()
  }

  var doubles = List<u8>()
  for index in 0..reader.count(bytes) {
    doubles.put_be64(output_value(reader.cell_at(bytes, index)).bits())
  }

  doubles
}

fn stack_values(stack: Stack, step: Size, source: [u8], reader: CellReader) -> List<u8> {
  claim if stack.first().grid is none {
    result == stack.first().records[step].bytes_in(source)
  } else {
    result == stack.levels.flat_map(
      series => convert_field(reader, series.records[step].bytes_in(source))
    )
  }

  first = stack.first().records[step].bytes_in(source)
  if stack.first().grid is none { return first }

  var values = convert_field(reader, first)
  for series in stack.levels[1..] {
    values.extend(convert_field(reader, series.records[step].bytes_in(source)))
  }

  values
}

pub fn write_netcdf<E>(survey: Survey, interpretation: Interpretation, add: fn([u8]) fails E) {
  spec stacks = list_stacks(survey, interpretation)

  // A variable's values for a step come from its own stack's records for that step.
  claim before netcdf.Dataset.stored(dataset, index, step, values, _) {
    variable = dataset.variables[index]
    (variable.name == tail_name(survey) and values == survey.tail(interpretation))
      or any stack in stacks {
        variable.name == stack.name
          and variable.is_per_step == stack.first().is_in_steps
          and values == stack_values(
            stack,
            step,
            survey.source,
            reader_for(interpretation.layout, survey.hints),
          )
      }
  }

  // No step is left out, and no stack unless it's empty.
  claim if succeeds { netcdf.Dataset.write returned _ }
  claim before netcdf.Dataset.write(dataset, _, _) {
    dataset.steps == interpretation.grouping.steps and every stack in stacks {
      stack.first().record_size() == 0
        or any variable in dataset.variables { variable.name == stack.name }
    }
  }

  // NetCDF has no empty arrays, and an empty record has nothing to keep.
  var kept = list_stacks(survey, interpretation)
  kept.retain(stack => stack.first().record_size() > 0)
  names = TakenNames(survey.given_names(), kept.map(stack => stack.name))
  var variables = kept.map(stack => variable_for(stack, names))
  tail = survey.tail(interpretation)
  if not tail.is_empty() {
    variables.push(unexplained_variable(tail_name(survey), tail.size, names, is_per_step: false))
  }

  dataset = Dataset {
    steps: interpretation.grouping.steps,
    variables,
    attributes: provenance(survey, interpretation),
  }

  reader = reader_for(interpretation.layout, survey.hints)
  dataset.write((index, step) => {
    if index == kept.size { tail } else { stack_values(kept[index], step, survey.source, reader) }
  }, add)
}

fn tail_name(survey: Survey) -> Text { unique_name("unexplained_tail", survey.given_names()) }

// This version of NetCDF has no 64-bit integers, so a count is a double.
fn count_value(count: Int) -> netcdf.Value { :doubles([F64(count)]) }

fn provenance(survey: Survey, interpretation: Interpretation) -> Attributes {
  layout = interpretation.layout
  var attributes: Attributes = Map()
  attributes["source_file"] = :text(survey.file_name)
  attributes["source_sha256"] = :text(survey.sha256)
  attributes["source_interpretation"] = :text(interpretation.name())
  attributes["source_byte_order"] = :text("{layout.framing.order.name}-endian")
  attributes["source_marker_width"] = count_value(layout.framing.marker_width)
  attributes["source_number_format"] = :text(layout.format.description)
  attributes["source_header_records"] = count_value(interpretation.grouping.pattern.header)
  attributes["source_records_per_step"] = count_value(interpretation.grouping.pattern.period)

  ledger = survey.ledger(interpretation)
  for role in Role.all {
    attributes["source_{role.name}_bytes"] = count_value(ledger.total(role))
  }

  codes = survey.hints.missing.map(code => code.value)
  if not codes.is_empty() { attributes["source_missing_codes"] = :doubles(codes) }

  warnings = survey.warnings(interpretation)
  if not warnings.is_empty() { attributes["warnings"] = :text(warnings.join("; ")) }
  attributes
}

fn variable_for(stack: Stack, names: TakenNames) -> Variable {
  claim result.name == stack.name and result.is_per_step == stack.first().is_in_steps

  series = stack.first()
  var variable = if series.grid is some(grid) {
    field_variable(stack, stack.quantity?.axes else axes_of(grid, names))
  } else {
    unexplained_variable(stack.name, series.record_size(), names, series.is_in_steps)
  }

  variable.attributes["source_first_record"] = count_value(series.first_number)
  variable
}

fn axes_of(grid: Grid, names: TakenNames) -> List<Dimension> {
  var axes = List<Dimension>()
  for axis, length in grid.sizes {
    axes.push(Dimension { name: names.dimension_name("{axis_names[axis]}_{length}"), length })
  }

  axes
}

// The first axis varies fastest.
fn field_variable(stack: Stack, axes: [Dimension]) -> Variable {
  values = stack.values()
  var attributes: Attributes = Map()
  if stack.quantity is some(quantity) { attributes["units"] = :text(quantity.units) }
  attributes["_FillValue"] = :doubles([fill_value])
  attributes["matching_ranges"] = :text(stack.ranges().map(range => range.text()).join(" "))
  attributes["missing_count"] = count_value(values.missing)
  attributes["inexact_count"] = count_value(values.rounded)
  if values.extent is some(extent) {
    attributes["actual_range"] = :doubles([extent.low, extent.high])
  }

  Variable {
    name: stack.name,
    element: :double,
    is_per_step: stack.first().is_in_steps,
    dimensions: axes.reversed(),
    attributes,
  }
}

fn unexplained_variable(name: Str, length: Size, names: TakenNames, is_per_step: Bool) -> Variable {
  var attributes: Attributes = Map()
  attributes["long_name"] = :text("unexplained bytes, copied from the source")
  attributes["_Unsigned"] = :text("true")
  dimension = Dimension { name: names.dimension_name("bytes_{length}"), length }
  Variable { name, element: :byte, is_per_step, dimensions: [dimension], attributes }
}
