// Rewrites a file as NetCDF, under one interpretation of it.
import ./cells { Cell, CellReader }
import ./hints { Grid, Range, axis_names }
import ./interpretations { Interpretation }
import ./ledger { Role }
import ./netcdf { Attributes, Dataset, Dimension, Variable }
import ./series { Series, list_series }
import ./surveys { Survey }
import ./trials { reader_for }

// No range holds a NaN, so this can't collide with a real value.
const fill_value = F64.nan()

fn output_value(cell: Cell) -> F64 {
  claim if cell is :missing { result.is_nan() }
  claim if cell.value() is some(value) { identical(result, value) }

  // A plausible value never comes out looking like a missing one.
  claim every range: Range {
    if cell.value() is some(value) and range.interval.has(value) { not result.is_nan() }
  }

  cell.value() else fill_value
}

fn convert_field(reader: CellReader, bytes: [u8]) -> List<u8> {
  claim result.size == 8 * reader.count(bytes)
  claim every index in 0..reader.count(bytes) {
    result.be64(8 * index) == output_value(reader.cell_at(bytes, index)).bits()
  }

  var doubles = List<u8>()
  for index in 0..reader.count(bytes) {
    doubles.put_be64(output_value(reader.cell_at(bytes, index)).bits())
  }

  doubles
}

pub fn write_netcdf<E>(survey: Survey, interpretation: Interpretation, add: fn([u8]) fails E) {
  spec all_series = list_series(interpretation, survey.hints.ranges)

  // A variable's values for a step come from its own series' record for that step.
  claim before netcdf.Dataset.stored(dataset, index, step, values, _) {
    variable = dataset.variables[index]
    (variable.name == "unexplained_tail" and values == survey.tail(interpretation))
      or any series in all_series {
        variable.name == series.name()
          and variable.is_per_step == series.is_in_steps
          and series.records.get(step) is some(record)
          and if series.grid is none {
            values == record.bytes_in(survey.source)
          } else {
            values == convert_field(
              reader_for(interpretation.layout, survey.hints),
              record.bytes_in(survey.source),
            )
          }
      }
  }

  // No step is left out, and no series unless it's empty.
  claim if succeeds { netcdf.Dataset.write returned _ }
  claim before netcdf.Dataset.write(dataset, _, _) {
    dataset.steps == interpretation.grouping.steps and every series in all_series {
      series.record_size() == 0
        or any variable in dataset.variables { variable.name == series.name() }
    }
  }

  // NetCDF has no empty arrays, and an empty record has nothing to keep.
  kept = list_series(interpretation, survey.hints.ranges).filter(series => series.record_size() > 0)
  var variables = kept.map(series => variable_for(series))
  tail = survey.tail(interpretation)
  if not tail.is_empty() {
    variables.push(unexplained_variable("unexplained_tail", tail.size, is_per_step: false))
  }

  dataset = Dataset {
    steps: interpretation.grouping.steps,
    variables,
    attributes: provenance(survey, interpretation),
  }

  reader = reader_for(interpretation.layout, survey.hints)
  dataset.write((index, step) => {
    if index == kept.size { return tail }

    bytes = kept[index].records[step].bytes_in(survey.source)
    if kept[index].grid is none { bytes } else { convert_field(reader, bytes) }
  }, add)
}

// This version of NetCDF has no 64-bit integers, so a count is a double.
fn count_value(count: Int) -> netcdf.Value { :doubles([F64(count)]) }

fn provenance(survey: Survey, interpretation: Interpretation) -> Attributes {
  layout = interpretation.layout
  var attributes: Attributes = Map()
  attributes["source_file"] = :text(survey.file_name)
  attributes["source_sha256"] = :text(survey.sha256)
  attributes["source_interpretation"] = :text(interpretation.name())
  attributes["source_byte_order"] = :text("{layout.framing.order.name}-endian")
  attributes["source_marker_width"] = count_value(layout.framing.marker_width)
  attributes["source_number_format"] = :text(layout.format.description)
  attributes["source_header_records"] = count_value(interpretation.grouping.pattern.header)
  attributes["source_records_per_step"] = count_value(interpretation.grouping.pattern.period)

  ledger = survey.ledger(interpretation)
  for role in Role.all {
    attributes["source_{role.name}_bytes"] = count_value(ledger.total(role))
  }

  codes = survey.hints.missing.map(code => code.value)
  if not codes.is_empty() { attributes["source_missing_codes"] = :doubles(codes) }

  warnings = survey.warnings(interpretation)
  if not warnings.is_empty() { attributes["warnings"] = :text(warnings.join("; ")) }
  attributes
}

fn variable_for(series: Series) -> Variable {
  claim result.name == series.name() and result.is_per_step == series.is_in_steps

  var variable = if series.grid is some(grid) {
    field_variable(series, grid)
  } else {
    unexplained_variable(series.name(), series.record_size(), series.is_in_steps)
  }

  variable.attributes["source_first_record"] = count_value(series.first_number)
  variable
}

fn field_variable(series: Series, grid: Grid) -> Variable {
  var dimensions = List<Dimension>()
  for axis, length in reverse grid.sizes {
    dimensions.push(Dimension { name: "{axis_names[axis]}_{length}", length })
  }

  var attributes: Attributes = Map()
  attributes["_FillValue"] = :doubles([fill_value])
  attributes["matching_ranges"] = :text(series.ranges.map(range => range.text()).join(" "))
  attributes["missing_count"] = count_value(series.values.missing)
  attributes["inexact_count"] = count_value(series.values.rounded)
  if series.values.extent is some(extent) {
    attributes["actual_range"] = :doubles([extent.low, extent.high])
  }

  Variable {
    name: series.name(),
    element: :double,
    is_per_step: series.is_in_steps,
    dimensions,
    attributes,
  }
}

fn unexplained_variable(name: Str, length: Size, is_per_step: Bool) -> Variable {
  var attributes: Attributes = Map()
  attributes["long_name"] = :text("unexplained bytes, copied from the source")
  attributes["_Unsigned"] = :text("true")
  dimension = Dimension { name: "bytes_{length}", length }
  Variable { name, element: :byte, is_per_step, dimensions: [dimension], attributes }
}
