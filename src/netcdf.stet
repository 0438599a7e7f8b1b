// Writes NetCDF in the classic format with 64-bit offsets (CDF-2).

pub type Value = text(Text) | doubles(List<F64>)
pub type Attributes = Map<Text, Value>

pub table Element | code: Int | width: Int {
  byte            | 1         | 1
  char            | 2         | 1
  double          | 6         | 8
}

// In a file, a length of 0 marks the dimension that records are added along.
pub data Dimension { name: Text, length: Size } where length >= 1

pub data Variable {
  name: Text,
  element: Element,
  is_per_step: Bool,
  dimensions: List<Dimension>,  // The last one varies fastest. The step isn't among them.
  attributes: Attributes = Map(),
}

pub data Dataset {
  steps: Size,
  variables: List<Variable>,
  attributes: Attributes = Map(),
  step_dimension: Text = "step",
}

pub type TooLarge {}

pub TooLarge is Shown {
  fn text(self) -> LogLine {
    "a field, a run of unexplained bytes or the step count is too large for NetCDF"
  }
}

const dimensions_tag = 10
const variables_tag = 11
const attributes_tag = 12

// Returns the size of a variable's data, or of one step of it.
fn Variable.data_size(self) -> Int {
  var size = @element.width
  for dimension in @dimensions { size *= dimension.length }
  size
}

// Returns the indexes of the variables that have a value for each step, or of those that don't.
fn Dataset.indexes(self, is_per_step: Bool) -> List<Size> {
  claim every index in result { @variables.get(index)?.is_per_step == is_per_step }
  claim every index, variable in @variables {
    variable.is_per_step != is_per_step or result.has(index)
  }

  claim every j in 0..result.size {
    every i in 0..j { result[i] < result[j] }
  }

  var indexes = List<Size>()
  for index, variable in @variables {
    if variable.is_per_step == is_per_step { indexes.push(index) }
  }

  indexes
}

// Passes the file to `add` in pieces. `contents` takes a variable's index and a step, which is 0
// for a variable that has no steps, and returns those values in big-endian order.
pub fn Dataset.write<E>(self, contents: fn(Size, Size) -> List<u8>, add: fn([u8]) fails E) {
  // The format's order is each variable that has no steps, and then each step's variables in turn.
  claim before Dataset.stored(_, index, step, _, _) {
    every Dataset.stored(_, earlier, earlier_step, _, _) returned _ {
      @comes_before(earlier, earlier_step, index, step)
    }
  }

  // Nothing is left out.
  claim if succeeds {
    every index, variable in @variables {
      if variable.is_per_step {
        every step in 0..@steps { was_stored(index, step) }
      } else {
        was_stored(index, 0)
      }
    }
  }

  // The header has the offsets of the data that follows it, though its size doesn't depend on them.
  add(@header(data_start: @header(data_start: 0).size))
  fixed = @indexes(is_per_step: false)
  for done, index in fixed {
    invariant every i in fixed[..done] { was_stored(i, 0) }
    invariant every Dataset.stored(_, i, _, _, _) returned _ { fixed[..done].has(i) }

    add(@stored(index, 0, contents(index, 0), is_padded: true))
  }

  per_step = @indexes(is_per_step: true)
  for step in 0..@steps {
    invariant every i in fixed { was_stored(i, 0) }
    invariant every s in 0..step {
      every i in per_step { was_stored(i, s) }
    }

    invariant every Dataset.stored(_, i, s, _, _) returned _ { fixed.has(i) or s < step }

    // The format leaves out the padding between steps if they have only one variable.
    for done, index in per_step {
      invariant every i in fixed { was_stored(i, 0) }
      invariant every s in 0..step {
        every i in per_step { was_stored(i, s) }
      }

      invariant every i in per_step[..done] { was_stored(i, step) }
      invariant every Dataset.stored(_, i, s, _, _) returned _ {
        fixed.has(i) or s < step or (s == step and per_step[..done].has(i))
      }

      add(@stored(index, step, contents(index, step), is_padded: per_step.size > 1))
    }
  }
}

spec fn was_stored(index: Int, step: Int) -> Bool {
  any Dataset.stored(_, i, s, _, _) returned _ { i == index and s == step }
}

spec fn Dataset.comes_before(self, index: Int, step: Int, other: Int, other_step: Int) -> Bool {
  row = if @variables.get(index)?.is_per_step == true { step } else { -1 }
  other_row = if @variables.get(other)?.is_per_step == true { other_step } else { -1 }
  row < other_row or (row == other_row and index < other)
}

// Returns a variable's values for one step, as the file stores them.
fn Dataset.stored(
  self,
  index: Size,
  step: Size,
  take bytes: List<u8>,
  is_padded: Bool,
) -> List<u8> {
  require bytes.size == @variables[index].data_size()
  require step < if @variables[index].is_per_step { @steps } else { 1 }

  if is_padded { pad(edit bytes) }
  bytes
}

fn Dataset.header(self, data_start: Size) -> List<u8> {
  var offsets = List.filled(@variables.size, 0), next: Int = data_start
  for index in @indexes(is_per_step: false) + @indexes(is_per_step: true) {
    offsets[index] = next
    next += @variables[index].data_size().round_up(4)
  }

  // The step's dimension comes first, so it has the id 0.
  var ids = Map<Dimension, Int>()
  for variable in @variables {
    for dimension in variable.dimensions {
      if not ids.has(dimension) { ids[dimension] = ids.size + 1 }
    }
  }

  var out: List<u8> = ['C', 'D', 'F', 2]
  put_number(edit out, @steps)
  put_list_start(edit out, dimensions_tag, ids.size + 1)
  put_text(edit out, @step_dimension)
  put_number(edit out, 0)
  for dimension, _ in ids {
    put_text(edit out, dimension.name)
    put_number(edit out, dimension.length)
  }

  put_attributes(edit out, @attributes)
  put_list_start(edit out, variables_tag, @variables.size)
  for index, variable in @variables { put_variable(edit out, variable, ids, offsets[index]) }
  out
}

fn put_variable(edit out: List<u8>, variable: Variable, ids: Map<Dimension, Int>, offset: Int) {
  put_text(edit out, variable.name)
  put_number(edit out, variable.dimensions.size + Int(variable.is_per_step))
  if variable.is_per_step { put_number(edit out, 0) }
  for dimension in variable.dimensions {
    put_number(edit out, ids.get(dimension) else panic("every dimension has an id"))
  }

  put_attributes(edit out, variable.attributes)
  put_number(edit out, variable.element.code)
  out.put_be32(u32.of(variable.data_size().round_up(4)) else fail TooLarge {})
  out.put_be64(u64(offset))
}

fn put_attributes(edit out: List<u8>, attributes: Attributes) {
  put_list_start(edit out, attributes_tag, attributes.size)
  for name, value in attributes {
    put_text(edit out, name)
    match value {
      :text(text) => {
        put_number(edit out, Element.char.code)
        put_text(edit out, text)
      }
      :doubles(numbers) => {
        put_number(edit out, Element.double.code)
        put_number(edit out, numbers.size)
        for number in numbers { out.put_be64(number.bits()) }
      }
    }
  }
}

fn put_list_start(edit out: List<u8>, tag: Int, count: Int) {
  put_number(edit out, if count == 0 { 0 } else { tag })
  put_number(edit out, count)
}

fn put_text(edit out: List<u8>, text: Str) {
  put_number(edit out, text.size)
  out.extend(text)
  pad(edit out)
}

fn put_number(edit out: List<u8>, number: Int) {
  out.put_be32(u32(i32.of(number) else fail TooLarge {}))
}

fn pad(edit bytes: List<u8>) { bytes.grow_to(bytes.size.round_up(4), 0) }
