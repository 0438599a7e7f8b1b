// Reads the cells of a grid, and tells missing values from real ones.
import ./numbers { ByteOrder, Decoded, NumberFormat }

// A number that the user says stands for "no value".
pub data MissingCode { value: F64 }

pub MissingCode is Shown {
  fn text(self) -> Text { "{@value}" }
}

pub MissingCode is FromText {
  misfit = "has to be a number such as -999 or 1e20, or nan or inf"

  fn read(text: Str) -> MissingCode? {
    MissingCode { value: try (text.to_float() else text.to_inf_or_nan()) }
  }
}

// A code such as 1e20 doesn't fit in 32 bits, so a file holds only a number close to it. This lists
// the numbers that a program could have stored. The long formats include the short ones' forms,
// because a Fortran constant is short unless it's written as 1d20.
fn MissingCode.stored_forms(self, format: NumberFormat) -> List<Decoded> {
  var forms: List<Decoded> = [Decoded { value: @value }]
  match format {
    :ieee32 | :ieee64 => if NumberFormat.ieee32.encode(@value) is some(word) {
      forms.push(NumberFormat.ieee32.decode(word))
    }
    :ibm32 | :ibm64 => forms.append(ibm_neighbors(@value))
  }

  forms
}

// Some IBM compilers truncated a constant and others rounded it, so both sides count.
fn ibm_neighbors(code: F64) -> List<Decoded> {
  word = NumberFormat.ibm32.encode(code) else return []
  truncated = NumberFormat.ibm32.decode(word).value
  if truncated == code { return [] }

  last_place = NumberFormat.ibm32.decode((word & 0xff00_0000) | 1).value
  var forms = [truncated, truncated + last_place].map(value => Decoded { value })
  for value in [code.nextafter(0.0), code, code.nextafter(2.0 * code)] {
    forms.extend([Decoded { value }, Decoded { value, is_exact: false }])
  }

  forms
}

pub type Cell =
  | missing
  | exact(F64)
  | rounded(F64)  // The nearest double to a number that no double equals.

pub fn Cell.value(self) -> F64? {
  match self {
    :missing => none
    :exact(value) | :rounded(value) => value
  }
}

pub type CellReader { order: ByteOrder, format: NumberFormat, missing_forms: List<Decoded> }

pub fn CellReader.new(order: ByteOrder, format: NumberFormat, codes: [MissingCode]) -> CellReader {
  CellReader { order, format, missing_forms: codes.flat_map(code => code.stored_forms(format)) }
}

fn is_same(a: Decoded, b: Decoded) -> Bool { a == b or (a.value.is_nan() and b.value.is_nan()) }

fn CellReader.cell(self, word: u64) -> Cell {
  spec stored = @format.decode(word)
  claim (result is :missing) == @missing_forms.any(form => is_same(form, stored))
  claim if result is :exact(value) { stored.is_exact and identical(value, stored.value) }
  claim if result is :rounded(value) { not stored.is_exact and identical(value, stored.value) }

  number = @format.decode(word)
  if @missing_forms.any(form => is_same(form, number)) { return :missing }
  if number.is_exact { :exact(number.value) } else { :rounded(number.value) }
}

pub fn CellReader.count(self, bytes: [u8]) -> Size { bytes.size / @format.width }

// Without `inline`, reading a file takes up to 60% longer.
pub inline fn CellReader.cell_at(self, bytes: [u8], index: Size) -> Cell {
  require index < @count(bytes)

  @cell(@order.load(bytes, index * @format.width, @format.width))
}
