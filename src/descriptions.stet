// Reads the user's description of a run: its variables, their axes and its times.
import ./hints { Range, axis_names, is_name }
import ./netcdf { Dimension }

pub data Axis { name: Text, units: Text, values: List<F64> } where values.size >= 1

pub fn Axis.dimension(self) -> Dimension { Dimension { name: @name, length: @values.size } }

pub data Times { units: Text, calendar: Text, first: F64, interval: F64 }

pub fn Times.at(self, step: Size) -> F64 { @first + F64(step) * @interval }

// What a `once` or `step` line says about a variable.
pub data Quantity {
  name: Text,
  units: Text,
  range_name: Text,       // The command line may give several ranges one name.
  axes: List<Dimension>,  // The first varies fastest.
} where axes.size >= 1

pub fn Quantity.shape(self) -> List<Size> { @axes.map(axis => axis.length) }

pub data Description {
  file_name: Text,
  axes: List<Axis> = [],
  times: Times? = none,
  once: List<Quantity> = [],
  each_step: List<Quantity> = [],
  names: Set<Text> = Set(),  // These are the axes' and the quantities'.
}

pub fn Description.axes_in_use(self) -> List<Axis> {
  used = Set.of((@once + @each_step).flat_map(quantity => quantity.axes))
  @axes.filter(axis => used.has(axis.dimension()))
}

pub table Mistake | message: LogLine {
  not_utf8        | "it isn't UTF-8"
  empty_part      | "a part is empty"
  unknown_form    | "it has to be axis and three more parts, or time, once or step and four more"
  bad_name        | "a name has to be a letter, and then letters, digits or underscores"
  reserved_name   | "a name can't be time or step"
  repeated_name   | "an earlier line has this name"
  bad_number      | "a value isn't a finite number"
  unordered_axis  | "an axis has to strictly rise or strictly fall"
  repeated_time   | "there's already a time line"
  bad_interval    | "the interval has to be positive"
  unknown_range   | "no --range has this name"
  unknown_axis    | "each axis has to be on an earlier line"
  bad_axes        | "a variable has to have one to three different axes"
}

pub data BadLine { number: Int, mistake: Mistake }

pub BadLine is Shown {
  fn text(self) -> LogLine { "line {@number} of the description: {@mistake.message}" }
}

pub fn Description.parse(file_name: Str, contents: [u8], ranges: [Range]) -> Description {
  var description = Description { file_name }
  lines = (contents.strip_prefix("\u{feff}") else contents).split('\n').map(line => line.trim())
  for index, line in lines {
    if line.is_empty() or line.starts_with("#") { continue }
    description.add_line(line, ranges) catch mistake { fail BadLine { number: index + 1, mistake } }
  }

  description
}

fn Description.add_line(edit self, line: [u8], ranges: [Range]) {
  text = line.utf8() else fail Mistake.not_utf8
  parts = text.split(',').map(part => part.trim())
  if parts.any(part => part.is_empty()) { fail Mistake.empty_part }

  match parts {
    ["axis", name, units, values] => {
      @add_name(name)
      @axes.push(Axis { name, units, values: parse_coordinates(values) })
    }
    ["time", units, calendar, first, interval] => {
      if @times is not none { fail Mistake.repeated_time }
      times = Times {
        units,
        calendar,
        first: parse_number(first),
        interval: parse_number(interval),
      }

      if times.interval <= 0.0 { fail Mistake.bad_interval }
      @times = times
    }
    ["once" | "step", name, units, range_name, axes] => {
      @add_name(name)
      if not ranges.any(range => range.name == range_name) { fail Mistake.unknown_range }

      quantity = Quantity { name, units, range_name, axes: @find_axes(axes) }
      if parts[0] == "once" { @once.push(quantity) } else { @each_step.push(quantity) }
    }
    else => fail Mistake.unknown_form
  }
}

fn Description.add_name(edit self, name: Str) {
  if not is_name(name) { fail Mistake.bad_name }
  if name is "time" | "step" { fail Mistake.reserved_name }
  if @names.has(name) { fail Mistake.repeated_name }
  @names.add(name)
}

fn parse_number(text: Str) -> F64 { text.to_float() else fail Mistake.bad_number }

fn parse_coordinates(text: Str) -> List<F64> {
  values = text.words().map(word => parse_number(word))
  rises = every i in 1..values.size { values[i - 1] < values[i] }
  falls = every i in 1..values.size { values[i - 1] > values[i] }
  if not (rises or falls) { fail Mistake.unordered_axis }
  values
}

fn Description.find_axes(self, text: Str) -> List<Dimension> {
  names = text.words().list()
  if names.size > axis_names.size or names.any(name => names.count(other => other == name) > 1) {
    fail Mistake.bad_axes
  }

  names.map(name => {
    axis = @axes.first_where(one => one.name == name) else fail Mistake.unknown_axis
    axis.dimension()
  })
}
