// Reads the cells of a grid, and tells missing values from real ones.
import ./codes { MissingCode }
import ./hints { WideRange }
import ./numbers { ByteOrder, Number, NumberFormat }

pub type Cell =
  | missing
  | exact(F64)
  | rounded(F64)  // The nearest double to a number that no double equals.

pub fn Cell.value(self) -> F64? {
  match self {
    :missing => none
    :exact(value) | :rounded(value) => value
  }
}

pub type CellReader {
  order: ByteOrder,
  format: NumberFormat,
  missing_doubles: List<F64>,
  missing_words: List<u64>,  // These are the long IBM numbers that no double equals.
}

// It reads this order and format. A cell is missing just when one of the codes hides it.
pub spec fn CellReader.is_for(
  self,
  order: ByteOrder,
  format: NumberFormat,
  codes: [MissingCode],
  ranges: [WideRange],
) -> Bool {
  @order == order and @format == format and every word: u64 {
    if format.has_room_for(word) {
      (@cell(word) is :missing) == any code in codes { code.hides(format, word, ranges) }
    }
  }
}

pub fn CellReader.new(
  order: ByteOrder,
  format: NumberFormat,
  codes: [MissingCode],
  ranges: [WideRange],
) -> CellReader {
  claim result.is_for(order, format, codes, ranges)

  forms = codes.flat_map(code => code.missing_forms(format, ranges))
  var reader = CellReader { order, format, missing_doubles: [], missing_words: [] }
  for done, form in forms {
    invariant every number: Number {
      reader.is_missing(number) == forms[..done].any(one => one.is_same_as(number))
    }

    // Every cell is compared with each form, so none is kept twice.
    if reader.is_missing(form) { continue }
    match form {
      :double(value) => reader.missing_doubles.push(value)
      :long_ibm(word) => reader.missing_words.push(word)
    }
  }

  reader
}

inline fn CellReader.is_missing(self, number: Number) -> Bool {
  match number {
    :double(value) =>
      @missing_doubles.any(form => form == value or (form.is_nan() and value.is_nan()))
    :long_ibm(word) => @missing_words.any(form => form == word)
  }
}

fn CellReader.cell(self, word: u64) -> Cell {
  require @format.has_room_for(word)

  spec stored = @format.decode(word)
  claim (result is :missing) == @is_missing(@format.number(word))
  claim if result is :exact(value) { stored.is_exact and identical(value, stored.value) }
  claim if result is :rounded(value) { not stored.is_exact and identical(value, stored.value) }

  decoded = @format.decode(word)
  if decoded.is_exact {
    if @is_missing(:double(decoded.value)) { :missing } else { :exact(decoded.value) }
  } else {
    if @is_missing(:long_ibm(word)) { :missing } else { :rounded(decoded.value) }
  }
}

pub fn CellReader.count(self, bytes: [u8]) -> Size { bytes.size / @format.width }

// Without `inline`, reading a file takes up to 60% longer.
pub inline fn CellReader.cell_at(self, bytes: [u8], index: Size) -> Cell {
  require index < @count(bytes)

  spec own_bytes = bytes[index * @format.width..(index + 1) * @format.width]
  spec word = if @order is :big { big_endian(own_bytes) } else { little_endian(own_bytes) }
  claim identical(result, @cell(u64(word)))

  @cell(@order.load(bytes, index * @format.width, @format.width))
}

pub fn CellReader.number_at(self, bytes: [u8], index: Size) -> Number {
  require index < @count(bytes)

  @format.number(@order.load(bytes, index * @format.width, @format.width))
}

pub spec fn CellReader.some_cell_is(self, bytes: [u8], value: F64) -> Bool {
  any index in 0..@count(bytes) { @cell_at(bytes, index) == :exact(value) }
}

pub inline fn CellReader.any_cell(self, bytes: [u8], is_wanted: fn(Cell) -> Bool) -> Bool {
  for index in 0..@count(bytes) {
    if is_wanted(@cell_at(bytes, index)) { return true }
  }

  false
}

// This is for finding a code's stored form, so a rounded value doesn't count: it's another number,
// which the code doesn't match. `Fill.is_in_field` does count it.
pub fn CellReader.has_exact_value(self, bytes: [u8], value: F64) -> Bool {
  claim result == @some_cell_is(bytes, value)

  not @is_missing(:double(value)) and @any_cell(bytes, cell => cell == :exact(value))
}
