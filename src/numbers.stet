// The ways that old machines stored numbers, and their conversion to and from IEEE doubles.
part proofs/numbers

pub type ByteOrder = big | little

// The number of bytes in a marker or a value.
pub type Width = Int where 2 <= it <= 8 and it is 2 | 4 | 8

pub fn ByteOrder.load(self, bytes: [u8], at: Size, width: Width) -> u64 {
  require at + width <= bytes.size
  claim if self is :big { result == big_endian(bytes[at..at + width]) }
  claim if self is :little { result == little_endian(bytes[at..at + width]) }

  match (self, width) {
    (:big, 2) => u64(bytes.load_be16(at))
    (:big, 4) => u64(bytes.load_be32(at))
    (:big, _) => bytes.load_be64(at)
    (:little, 2) => u64(bytes.load_le16(at))
    (:little, 4) => u64(bytes.load_le32(at))
    (:little, _) => bytes.load_le64(at)
  }
}

pub fn ByteOrder.put(self, edit bytes: List<u8>, word: u64, width: Width) {
  require word.bit_width() <= 8 * width

  match self {
    :big => bytes.extend(word.be_bytes()[8 - width..])
    :little => bytes.extend(word.le_bytes()[..width])
  }
}

// The IBM formats have a sign bit, a 7-bit power of sixteen in excess 64, and then a fraction.
pub table NumberFormat | width: Width | description: Str {
  ieee32               | 4            | "32-bit IEEE binary floating point"
  ibm32                | 4            | "32-bit IBM base-sixteen floating point"
  ieee64               | 8            | "64-bit IEEE binary floating point"
  ibm64                | 8            | "64-bit IBM base-sixteen floating point"
}

// The double that's nearest to a stored number, and whether it's the very same number.
pub data Decoded { value: F64, is_exact: Bool = true }

// Every finite double and IBM number is a whole multiple of 2^-1074, so claims count in that unit.
// These two follow the formats' definitions, and leave out the sign.
spec fn double_magnitude(bits: Int) -> Int {
  exponent = bits / (1 << 52) % 2048
  fraction = bits % (1 << 52)
  if exponent <= 0 { fraction } else { ((1 << 52) + fraction) << (exponent - 1) }
}

spec fn ibm_magnitude(word: Int) -> Int { word % (1 << 56) * ibm_place(word / (1 << 56) % 128) }

// Returns what the last place of a long fraction is worth, which is 16^(exponent - 64) / 2^56.
spec fn ibm_place(exponent: Int) -> Int {
  claim result > 0

  1 << (4 * (max(exponent, 0) - 64) - 56 + 1074)
}

spec fn is_nearest(rounded: Int, magnitude: Int) -> Bool {
  every bits: u64 {
    (rounded - magnitude).abs() <= (double_magnitude(bits) - magnitude).abs()
  }
}

pub spec fn double_number(value: F64) -> Int {
  if value.bits() >= 1 << 63 {
    -double_magnitude(value.bits())
  } else {
    double_magnitude(value.bits())
  }
}

pub spec fn ibm_number(word: Int) -> Int {
  if word >= 1 << 63 { -ibm_magnitude(word) } else { ibm_magnitude(word) }
}

pub fn NumberFormat.has_room_for(self, word: u64) -> Bool { @width == 8 or word <= 0xffff_ffff }

pub fn NumberFormat.decode(self, word: u64) -> Decoded {
  require @has_room_for(word)
  claim never panics

  // Only a long IBM number can be inexact, and it's called exact just when it is.
  claim result.is_exact or self is :ibm64
  claim if self is :ibm64 {
    result.is_exact == (double_number(result.value) == ibm_number(word))
  }

  claim if self is :ibm32 { double_number(result.value) == ibm_number(word << 32) }
  claim if self is :ibm32 | :ibm64 { result.value.is_finite() }
  claim if self is :ibm64 {
    (result.value.bits() >= 1 << 63) == (word >= 1 << 63)
      and is_nearest(double_magnitude(result.value.bits()), ibm_magnitude(word))
  }

  claim if self is :ieee64 {
    if word % (1 << 63) > 0x7ff << 52 { result.value.is_nan() } else { result.value.bits() == word }
  }

  match self {
    :ieee32 => Decoded { value: F64(F32.from_bits(u32(word))) }
    :ieee64 => Decoded { value: F64.from_bits(word) }
    :ibm32 => decode_ibm64(word << 32)  // The short format is the first half of the long one.
    :ibm64 => decode_ibm64(word)
  }
}

// A stored number, with nothing rounded off. It's a `long_ibm` only if no double equals it.
pub type Number = double(F64) | long_ibm(u64)

pub fn NumberFormat.number(self, word: u64) -> Number {
  require @has_room_for(word)

  decoded = @decode(word)
  if decoded.is_exact { :double(decoded.value) } else { :long_ibm(word) }
}

// Returns the nearest double.
pub fn Number.value(self) -> F64 {
  match self {
    :double(value) => value
    :long_ibm(word) => decode_ibm64(word).value
  }
}

pub spec fn Number.is_same_as(self, other: Number) -> Bool {
  self == other or (self is :double(a) and other is :double(b) and a.is_nan() and b.is_nan())
}

// An IBM number can have several spellings, and they all count as the same.
pub proof fn ibm_sameness_is_equality(a: u64, b: u64) {
  claim NumberFormat.ibm64.number(a).is_same_as(NumberFormat.ibm64.number(b))
    == (ibm_number(a) == ibm_number(b))

  first = decode_ibm64(a)
  second = decode_ibm64(b)
  equal_doubles(first.value, second.value)
  equal_long_fractions(a, b)
  prove if ibm_magnitude(a) == ibm_magnitude(b) { first.is_exact == second.is_exact }
}

// Returns the IBM number that's one last place further from zero, or none if that would overflow.
pub fn next_ibm(word: u64, last_place: u64) -> u64? {
  require last_place == 1 or last_place == 1 << 32, word % last_place == 0

  spec wanted = ibm_number(word) + ibm_number(word - word % (1 << 56) + last_place)
  claim if result is some(next) { ibm_number(next) == wanted }
  claim if result is none {
    every other: u64 { ibm_number(other) != wanted }
  }

  fraction = word % (1 << fraction_bits)
  sign_and_exponent = word - fraction
  if fraction + last_place < 1 << fraction_bits { return word + last_place }

  prove fraction + last_place == 1 << 56
  prove every other: u64 { ibm_number(other).abs() < (1 << 56) * ibm_place(127) } by {
    ibm_limit(other)
  }

  if (word >> fraction_bits) % 128 == 127 { return none }

  // The fraction has reached 1, which is a sixteenth of the next power.
  proof ibm_parts(sign_and_exponent + (1 << 56), 1 << 52)
  proof ibm_places_grow(word / (1 << 56) % 128, word / (1 << 56) % 128 + 1)
  sign_and_exponent + (1 << fraction_bits) + (1 << (fraction_bits - 4))
}

const fraction_bits = 56
const exponent_bias = 64
const sign_bit: u64 = 1 << 63

// An IBM number is fraction * 2^(4 * (exponent - 64) - 56), and `double_of` makes significand *
// 2^(power - 1074). The significand is an eighth of the fraction, which adds 3.
const power_offset = 1074 - 4 * exponent_bias - fraction_bits + 3

// Every IBM exponent is well within a double's range, so only the fraction can lose anything: it
// has up to 56 significant bits, where a double has 53. This uses no floating-point arithmetic,
// since the prover can't tell when that's exact.
fn decode_ibm64(word: u64) -> Decoded {
  claim never panics
  claim result.value.is_finite()
  claim (result.value.bits() >= sign_bit) == (word >= sign_bit)
  claim result.is_exact == (double_magnitude(result.value.bits()) == ibm_magnitude(word))
  claim is_nearest(double_magnitude(result.value.bits()), ibm_magnitude(word))
  claim if word % 8 == 0 or word % (1 << 56) < 1 << 53 { result.is_exact }

  sign = word & sign_bit
  fraction = word % (1 << fraction_bits)
  prove sign == if word >= sign_bit { sign_bit } else { 0 }
  prove F64.from_bits(sign).bits() == sign and double_magnitude(sign) == 0
  if fraction == 0 { return Decoded { value: F64.from_bits(sign) } }

  (full, shift) = normalized(fraction)
  power = 4 * Int((word >> fraction_bits) % 128) + power_offset - shift
  significand = rounded_eighth(full)
  proof rescaled(fraction, shift, power)
  prove ibm_magnitude(word) == full << (power - 3)
  proof rounds_to_nearest(full, significand, power)
  Decoded { value: double_of(sign, significand, power), is_exact: full % 8 == 0 }
}

// Shifts a fraction left until its first bit is set, and also returns how far that was.
fn normalized(fraction: u64) -> (u64, Int) {
  require 0 < fraction < 1 << 56
  claim 0 <= result.1 < 56 and result.0 == fraction << result.1 and 1 << 55 <= result.0 < 1 << 56
  claim if fraction % 8 == 0 or fraction < 1 << 53 { result.0 % 8 == 0 }

  shift = fraction_bits - fraction.bit_width()
  (fraction << shift, shift)
}

// Divides by 8 and rounds to nearest, with ties to even.
fn rounded_eighth(number: u64) -> u64 {
  require number < 1 << 56
  claim -4 <= 8 * result - number <= 4
  claim if number % 8 == 4 { result % 2 == 0 }

  (number + 3 + number / 8 % 2) / 8
}

// The significand's leading bit isn't stored, so adding it carries into the exponent.
fn double_of(sign: u64, significand: u64, power: Int) -> F64 {
  require sign == 0 or sign == sign_bit, 1 << 52 <= significand <= 1 << 53, 0 <= power <= 2044
  claim result.is_finite() and (result.bits() >= sign_bit) == (sign == sign_bit)
  claim double_magnitude(result.bits()) == significand << power

  F64.from_bits(sign + (u64(power) << 52) + significand)
}

// Stores a value as the format's own machines did: IEEE rounds to nearest, and IBM toward zero.
// Returns none if the value would overflow or underflow to zero. IBM has no infinity or NaN.
pub fn NumberFormat.encode(self, value: F64) -> u64? {
  match self {
    :ieee32 => {
      single = F32(value)
      if value.is_finite() and not single.is_finite() { return none }
      if value != 0.0 and single == 0.0 { return none }
      u64(single.bits())
    }
    :ieee64 => value.bits()
    :ibm32 => (try encode_ibm64(value)) >> 32
    :ibm64 => encode_ibm64(value)
  }
}

// Returns the greatest 32-bit number of this format's kind that isn't above the value. A value
// that's too large or too small for one is returned as it is.
pub fn NumberFormat.short_floor(self, value: F64) -> F64 {
  (_, exponent) = value.frexp()
  (short, last_place) = match self {
    :ieee32 | :ieee64 => (NumberFormat.ieee32, max(exponent - 24, -149))
    :ibm32 | :ibm64 => (NumberFormat.ibm32, 4 * exponent.ceil_div(4) - 24)
  }

  below = value.ldexp(-last_place).floor().ldexp(last_place)
  is_in_reach = below != 0.0 and short.encode(value) is not none and short.encode(below) is not none
  if is_in_reach { below } else { value }
}

pub fn NumberFormat.short_ceiling(self, value: F64) -> F64 { -@short_floor(-value) }

fn encode_ibm64(value: F64) -> u64? {
  if not value.is_finite() { return none }

  sign = (value.bits() >> 63) << 63
  if value == 0.0 { return sign }

  (_, binary_exponent) = value.frexp()
  exponent = binary_exponent.ceil_div(4)
  if not (-exponent_bias <= exponent < exponent_bias) { return none }

  fraction = u64(value.abs().ldexp(fraction_bits - 4 * exponent))
  sign | (u64(exponent + exponent_bias) << fraction_bits) | fraction
}
