// The ways that old machines stored numbers, and their conversion to and from IEEE doubles.

pub type ByteOrder = big | little

// The number of bytes in a marker or a value.
pub type Width = Int where 2 <= it <= 8 and it is 2 | 4 | 8

pub fn ByteOrder.load(self, bytes: [u8], at: Size, width: Width) -> u64 {
  require at + width <= bytes.size
  claim if self is :big { result == big_endian(bytes[at..at + width]) }
  claim if self is :little { result == little_endian(bytes[at..at + width]) }

  match (self, width) {
    (:big, 2) => u64(bytes.load_be16(at))
    (:big, 4) => u64(bytes.load_be32(at))
    (:big, _) => bytes.load_be64(at)
    (:little, 2) => u64(bytes.load_le16(at))
    (:little, 4) => u64(bytes.load_le32(at))
    (:little, _) => bytes.load_le64(at)
  }
}

pub fn ByteOrder.put(self, edit bytes: List<u8>, word: u64, width: Width) {
  require word.bit_width() <= 8 * width

  match self {
    :big => bytes.extend(word.be_bytes()[8 - width..])
    :little => bytes.extend(word.le_bytes()[..width])
  }
}

// The IBM formats have a sign bit, a 7-bit power of sixteen in excess 64, and then a fraction.
pub table NumberFormat | width: Width | description: Str {
  ieee32               | 4            | "32-bit IEEE binary floating point"
  ibm32                | 4            | "32-bit IBM base-sixteen floating point"
  ieee64               | 8            | "64-bit IEEE binary floating point"
  ibm64                | 8            | "64-bit IBM base-sixteen floating point"
}

// The double that's nearest to a stored number, and whether it's the very same number.
pub data Decoded { value: F64, is_exact: Bool = true }

pub fn NumberFormat.decode(self, word: u64) -> Decoded {
  match self {
    :ieee32 => Decoded { value: F64(F32.from_bits(u32(word))) }
    :ieee64 => Decoded { value: F64.from_bits(word) }
    :ibm32 => decode_ibm64(word << 32)  // The short format is the first half of the long one.
    :ibm64 => decode_ibm64(word)
  }
}

const fraction_bits = 56
const exponent_bias = 64

// Every IBM exponent is well within a double's range, so only the fraction can lose anything: it
// has up to 56 significant bits, where a double has 53.
fn decode_ibm64(word: u64) -> Decoded {
  fraction = Int(word & ((1 << fraction_bits) - 1))
  exponent = Int((word >> fraction_bits) & 0x7f) - exponent_bias
  rounded = F64(fraction)
  magnitude = rounded.ldexp(4 * exponent - fraction_bits)
  Decoded {
    value: if (word >> 63) == 1 { -magnitude } else { magnitude },
    is_exact: Int(rounded) == fraction,
  }
}

// Stores a value as the format's own machines did: IEEE rounds to nearest, and IBM toward zero.
// Returns none if the value would overflow or underflow to zero. IBM has no infinity or NaN.
pub fn NumberFormat.encode(self, value: F64) -> u64? {
  match self {
    :ieee32 => {
      single = F32(value)
      if value.is_finite() and not single.is_finite() { return none }
      if value != 0.0 and single == 0.0 { return none }
      u64(single.bits())
    }
    :ieee64 => value.bits()
    :ibm32 => (try encode_ibm64(value)) >> 32
    :ibm64 => encode_ibm64(value)
  }
}

fn encode_ibm64(value: F64) -> u64? {
  if not value.is_finite() { return none }

  sign = (value.bits() >> 63) << 63
  if value == 0.0 { return sign }

  (_, binary_exponent) = value.frexp()
  exponent = binary_exponent.ceil_div(4)
  if not (-exponent_bias <= exponent < exponent_bias) { return none }

  fraction = u64(value.abs().ldexp(fraction_bits - 4 * exponent))
  sign | (u64(exponent + exponent_bias) << fraction_bits) | fraction
}
