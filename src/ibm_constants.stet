// How an IBM machine would have stored a decimal constant.
import big { Nat }
import ./numbers { ibm_number }

// `word` is the constant as a long IBM number, cut off toward zero if it doesn't fit exactly.
pub data IbmConstant { word: u64, is_exact: Bool }

pub type IbmWidth = Int where 4 <= it <= 8 and it is 4 | 8

// The last place of the smallest long IBM numbers is worth 2^-312.
const finest_place = 312
const fraction_digits = 14

// Returns none for zero, and for anything that isn't a decimal within IBM's range. A long IBM
// number can have more digits than a double, so this works from the text.
pub fn IbmConstant.read(text: Str) -> IbmConstant? {
  // This also keeps the power of ten small enough to work out.
  value = try text.to_float()
  if value == 0.0 { return none }

  (numerator, denominator) = fraction_of(text.lower_ascii())
  places = numerator.shl(finest_place).div_rem(denominator) else panic("a power of ten isn't 0")
  exponent = places.quotient.bit_length().ceil_div(4) - fraction_digits
  if not (0 <= exponent < 128) { return none }

  fraction = places.quotient.shr(4 * exponent).to_u64() else panic("it has 14 hex digits")
  IbmConstant {
    word: (u64(value < 0.0) << 63) | (u64(exponent) << 56) | fraction,
    is_exact: places.remainder.is_zero() and places.quotient.low_bits(4 * exponent).is_zero(),
  }
}

// Returns a decimal's magnitude, as a numerator and a denominator.
fn fraction_of(decimal: Str) -> (Nat, Nat) {
  (mantissa, exponent) = decimal.cut('e')
  (whole, after_point) = mantissa.trim_prefix("+").trim_prefix("-").cut('.')
  digits = whole + (after_point else "")
  number = Nat.parse_decimal(digits, digits.size) else panic("to_float accepted it")
  power = ((exponent else "0").to_int() else panic("it's in a double's range"))
    - (digits.size - whole.size)
  ten = Nat.from_u64(10)
  (number.mul(ten.pow(max(power, 0))), ten.pow(max(-power, 0)))
}

// The number is the constant as this width cuts it off, or if that loses anything, one last place
// further from zero.
pub spec fn IbmConstant.is_beside(self, number: Int, width: IbmWidth) -> Bool {
  last_place: u64 = if width == 4 { 1 << 32 } else { 1 }
  lost = @word % last_place
  truncated = ibm_number(@word - lost)
  step = ibm_number(@word - @word % (1 << 56) + last_place)
  number == truncated or (number == truncated + step and (lost > 0 or not @is_exact))
}

// Some IBM compilers truncated a constant and others rounded it, so both sides count. A short
// number is returned as the first half of a long one.
pub fn IbmConstant.sides(self, width: IbmWidth) -> List<u64> {
  claim every word: u64 {
    result.any(side => ibm_number(side) == ibm_number(word)) == @is_beside(ibm_number(word), width)
  }

  last_place: u64 = if width == 4 { 1 << 32 } else { 1 }
  truncated = @word - @word % last_place
  if @is_exact and truncated == @word { return [truncated] }
  if numbers.next_ibm(truncated, last_place) is some(next) {
    [truncated, next]
  } else {
    [truncated]
  }
}
