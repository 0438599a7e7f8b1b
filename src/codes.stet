// Missing-value codes, and the stored numbers that each one matches.
import ./hints { WideRange }
import ./ibm_constants { IbmConstant }
import ./numbers { Number, NumberFormat, ibm_number }

// A number that the user says stands for "no value". A code such as 1e20 doesn't fit in 32 bits, so
// a file holds only a number close to it.
pub type MissingCode {
  pub readonly value: F64,  // This is the nearest double.
  single: F32?,             // This is the nearest short IEEE number, unless the code is too large.
  ibm: IbmConstant?,
}

pub MissingCode is Shown {
  fn text(self) -> Text { "{@value}" }
}

pub MissingCode is FromText {
  misfit = "has to be a number such as -999 or 1e20, or nan or inf"

  fn read(text: Str) -> MissingCode? {
    value = try (text.to_float() else text.to_inf_or_nan())

    // A code that's too small for a double would hide every zero.
    if value == 0.0 and text.lower_ascii().cut('e').0.bytes.any(c => c is '1'..='9') { return none }
    MissingCode { value, single: text.to_f32(), ibm: IbmConstant.read(text) }
  }
}

// The long formats include the short ones' forms, because a Fortran constant is short unless it's
// written as 1d20.
pub spec fn MissingCode.matches(self, format: NumberFormat, word: u64) -> Bool {
  if not format.has_room_for(word) { return false }

  stored = format.decode(word)
  if stored.is_exact and stored.value == @value { return true }
  if stored.value.is_nan() { return @value.is_nan() }

  match format {
    :ieee32 | :ieee64 => stored.value.is_finite()
      and stored.value != 0.0
      and (stored.value == F64(F32(@value))
        or (@single is some(single) and stored.value == F64(single)))
    :ibm32 => @ibm is some(constant) and constant.is_beside(ibm_number(word << 32), 4)
    :ibm64 => @ibm is some(constant)
      and (constant.is_beside(ibm_number(word), 4) or constant.is_beside(ibm_number(word), 8))
  }
}

// Lists the numbers that a program could have stored for this code.
pub fn MissingCode.stored_forms(self, format: NumberFormat) -> List<Number> {
  claim every word: u64 {
    if format.has_room_for(word) {
      result.any(form => form.is_same_as(format.number(word))) == @matches(format, word)
    }
  }

  others = match format {
    :ieee32 | :ieee64 => short_ieee_form(F32(@value)) + short_ieee_form(@single)
    :ibm32 => ibm_forms(@ibm, 4)
    :ibm64 => ibm_forms(@ibm, 4) + ibm_forms(@ibm, 8)
  }

  [Number.double(@value)] + others
}

// The code matches, and not just by its 32-bit form in a 64-bit format.
spec fn MissingCode.matches_in_full(self, format: NumberFormat, word: u64) -> Bool {
  if format.width == 4 { return @matches(format, word) }

  stored = format.decode(word)
  (stored.is_exact and stored.value == @value)
    or (stored.value.is_nan() and @value.is_nan())
    or (format is :ibm64 and @ibm is some(constant) and constant.is_beside(ibm_number(word), 8))
}

fn MissingCode.full_forms(self, format: NumberFormat) -> List<Number> {
  claim every word: u64 {
    if format.has_room_for(word) {
      result.any(form => form.is_same_as(format.number(word))) == @matches_in_full(format, word)
    }
  }

  match format {
    :ieee32 | :ibm32 => @stored_forms(format)
    :ieee64 => [:double(@value)]
    :ibm64 => [Number.double(@value)] + ibm_forms(@ibm, 8)
  }
}

// A code's 32-bit form can be a round number that a model really wrote, as 100000 is for 99999.99.
fn could_be_real(number: Number, ranges: [WideRange]) -> Bool {
  :double(value) = number else return false
  value == value.trunc() and value.abs() < 1e9 and ranges.any(range => range.interval.has(value))
}

// Numbers can be the same and yet have different bits, as 0 and -0 do.
proof fn same_numbers_could_both_be_real(a: Number, b: Number, ranges: [WideRange]) {
  claim if a.is_same_as(b) { could_be_real(a, ranges) == could_be_real(b, ranges) }

  if a is :double(x) and b is :double(y) and x == y {
    prove identical(x, y) or (x == 0.0 and y == 0.0)
  }
}

// The code makes this number missing.
pub spec fn MissingCode.hides(self, format: NumberFormat, word: u64, ranges: [WideRange]) -> Bool {
  @matches_in_full(format, word)
    or (@matches(format, word) and not could_be_real(format.number(word), ranges))
}

pub fn MissingCode.missing_forms(self, format: NumberFormat, ranges: [WideRange]) -> List<Number> {
  claim every word: u64 {
    if format.has_room_for(word) {
      result.any(form => form.is_same_as(format.number(word))) == @hides(format, word, ranges)
    }
  }

  prove every a: Number {
    every b: Number {
      if a.is_same_as(b) { could_be_real(a, ranges) == could_be_real(b, ranges) }
    }
  } by {
    same_numbers_could_both_be_real(a, b, ranges)
  }

  @full_forms(format) + @stored_forms(format).filter(form => not could_be_real(form, ranges))
}

// A code that overflows or underflows in 32 bits mustn't hide the file's infinities or zeros.
fn short_ieee_form(single: F32?) -> List<Number> {
  value = F64(single else return [])
  if value.is_finite() and value != 0.0 { [:double(value)] } else { [] }
}

fn ibm_forms(constant: IbmConstant?, width: ibm_constants.IbmWidth) -> List<Number> {
  claim every word: u64 {
    result.any(form => form.is_same_as(NumberFormat.ibm64.number(word)))
      == (constant is some(known) and known.is_beside(ibm_number(word), width))
  }

  (constant else return []).sides(width).map(side => ibm_form(side))
}

fn ibm_form(side: u64) -> Number {
  claim every word: u64 {
    result.is_same_as(NumberFormat.ibm64.number(word)) == (ibm_number(side) == ibm_number(word))
  } by {
    numbers.ibm_sameness_is_equality(side, word)
  }

  NumberFormat.ibm64.number(side)
}
