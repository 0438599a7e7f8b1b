// Words what the converted file says about itself and its variables: their shapes and attributes.
import ./descriptions { Axis, Times }
import ./doubles { fill_value, output_value }
import ./fills { Fill }
import ./fits { Fit }
import ./hints { Grid, axis_names }
import ./ledger { Role }
import ./names { TakenNames }
import ./netcdf { Attributes, Dimension, Variable }
import ./stacks { Stack }
import ./surveys { Survey }
import ./warnings { list_warnings }

// This version of NetCDF has no 64-bit integers, so a count is a double.
fn count_value(count: Int) -> netcdf.Value { :doubles([F64(count)]) }

pub fn provenance(survey: Survey, fit: Fit) -> Attributes {
  interpretation = fit.interpretation
  layout = interpretation.layout
  var attributes: Attributes = Map()
  attributes["source_file"] = :text(survey.file_name)
  attributes["source_sha256"] = :text(survey.sha256)
  attributes["source_interpretation"] = :text(interpretation.name())
  attributes["source_byte_order"] = :text("{layout.framing.order.name}-endian")
  attributes["source_marker_width"] = count_value(layout.framing.marker_width)
  attributes["source_number_format"] = :text(layout.format.description)
  attributes["source_header_records"] = count_value(interpretation.grouping.pattern.header)
  attributes["source_records_per_step"] = count_value(interpretation.grouping.pattern.period)

  ledger = survey.ledger(interpretation)
  for role in Role.all {
    attributes["source_{role.name}_bytes"] = count_value(ledger.total(role))
  }

  codes = survey.hints.missing.map(code => code.value)
  if not codes.is_empty() { attributes["source_missing_codes"] = :doubles(codes) }

  warnings = list_warnings(survey, fit)
  if not warnings.is_empty() { attributes["warnings"] = :text(warnings.join("; ")) }
  attributes
}

// A variable that's made from fields says what its missing cells hold, and no other does.
pub spec fn declares_fill(variable: Variable, fill: Fill?, is_from_fields: Bool) -> Bool {
  attributes = variable.attributes
  if not is_from_fields {
    return not attributes.has("_FillValue") and not attributes.has("missing_value")
  }

  written = output_value(:missing, fill)
  has_double(attributes, "_FillValue", written)
    and if fill is none {
      not attributes.has("missing_value")
    } else {
      has_double(attributes, "missing_value", written)
    }
}

spec fn has_double(attributes: Attributes, name: Str, value: F64) -> Bool {
  attributes.get(name) is some(:doubles([only])) and identical(only, value)
}

pub fn axis_variable(name: Str, axis: Axis) -> Variable {
  attributes: Attributes = Map.of_pairs([("units", :text(axis.units))])
  Variable {
    name,
    element: :double,
    is_per_step: false,
    dimensions: [axis.dimension()],
    attributes,
  }
}

pub fn time_variable(name: Str, times: Times) -> Variable {
  attributes: Attributes =
    Map.of_pairs([("units", :text(times.units)), ("calendar", :text(times.calendar))])
  Variable { name, element: :double, is_per_step: true, dimensions: [], attributes }
}

pub fn stack_variable(stack: Stack, names: TakenNames, fill: Fill?) -> Variable {
  claim result.name == stack.name and result.is_per_step == stack.first().is_in_steps
  claim declares_fill(result, fill, not stack.is_unexplained())

  series = stack.first()
  var variable = if series.grid is some(grid) {
    field_variable(stack, stack.quantity?.axes else axes_of(grid, names), fill)
  } else {
    unexplained_variable(stack.name, series.record_size(), names, series.is_in_steps)
  }

  variable.attributes["source_first_record"] = count_value(series.first_number)
  variable
}

fn axes_of(grid: Grid, names: TakenNames) -> List<Dimension> {
  var axes = List<Dimension>()
  for axis, length in grid.sizes {
    axes.push(Dimension { name: names.dimension_name("{axis_names[axis]}_{length}"), length })
  }

  axes
}

// The first axis varies fastest.
fn field_variable(stack: Stack, axes: [Dimension], fill: Fill?) -> Variable {
  values = stack.values()
  var attributes: Attributes = Map()
  if stack.quantity is some(quantity) { attributes["units"] = :text(quantity.units) }
  attributes["_FillValue"] = :doubles([fill_value(fill)])
  if fill is some(given) { attributes["missing_value"] = :doubles([given.value]) }
  attributes["matching_ranges"] = :text(stack.ranges().map(range => range.text()).join(" "))
  attributes["missing_count"] = count_value(values.missing)
  attributes["inexact_count"] = count_value(values.rounded)
  if values.extent is some(extent) {
    attributes["actual_range"] = :doubles([extent.low, extent.high])
  }

  Variable {
    name: stack.name,
    element: :double,
    is_per_step: stack.first().is_in_steps,
    dimensions: axes.reversed(),
    attributes,
  }
}

pub fn unexplained_variable(
  name: Str,
  length: Size,
  names: TakenNames,
  is_per_step: Bool,
) -> Variable {
  var attributes: Attributes = Map()
  attributes["long_name"] = :text("unexplained bytes, copied from the source")
  attributes["_Unsigned"] = :text("true")
  dimension = Dimension { name: names.dimension_name("bytes_{length}"), length }
  Variable { name, element: :byte, is_per_step, dimensions: [dimension], attributes }
}
