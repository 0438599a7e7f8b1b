expect ByteOrder.big.load([9, 1, 2, 3, 4], 1, 4) == 0x0102_0304
expect ByteOrder.little.load([9, 1, 2, 3, 4], 1, 4) == 0x0403_0201

test "a word reads back in either byte order" (order: ByteOrder, bits: u64) {
  for width in [2, 4, 8] {
    word = bits >> (64 - 8 * width)
    var bytes = List<u8>()
    order.put(edit bytes, word, width)
    expect bytes.size == width
    expect order.load(bytes, 0, width) == word
  }
}

test "well-known IBM numbers" {
  expect NumberFormat.ibm32.decode(0x4110_0000) == Decoded { value: 1.0 }
  expect NumberFormat.ibm32.decode(0xc276_a000) == Decoded { value: -118.625 }
  expect NumberFormat.ibm32.decode(0x7fff_ffff) == Decoded { value: 7.2370051459731155e75 }
  expect NumberFormat.ibm32.decode(0x0010_0000) == Decoded { value: 5.397605346934028e-79 }
  expect NumberFormat.ibm32.encode(0.1) == 0x4019_9999
  expect NumberFormat.ibm64.encode(-118.625) == 0xc276_a000_0000_0000
}

test "an IBM fraction needn't be normalized" {
  expect NumberFormat.ibm32.decode(0x4600_0001) == Decoded { value: 1.0 }
  expect NumberFormat.ibm32.decode(0x4000_0000) == Decoded { value: 0.0 }
}

test "one word can be a likely number in both bases" {
  expect NumberFormat.ibm32.decode(0x4312_0000).value == 288.0
  expect NumberFormat.ieee32.decode(0x4312_0000).value == 146.0
}

test "a long IBM fraction rounds to nearest, with ties to even" {
  step = F64.epsilon() * 8.0
  format = NumberFormat.ibm64
  expect format.decode(0x4180_0000_0000_0008) == Decoded { value: 8.0 + step }
  expect format.decode(0x4180_0000_0000_0004) == Decoded { value: 8.0, is_exact: false }
  expect format.decode(0x4180_0000_0000_0005) == Decoded { value: 8.0 + step, is_exact: false }
  expect format.decode(0x41ff_ffff_ffff_ffff) == Decoded { value: 16.0, is_exact: false }
}

test "a long IBM number is exact just when its bits span at most 53 places" (high: u32, low: u32) {
  word = (u64(high) << 32) | u64(low)
  fraction = word & 0x00ff_ffff_ffff_ffff
  expect NumberFormat.ibm64.decode(word).is_exact
    == (fraction.bit_width() - fraction.trailing_zeros() <= 53)
}

test "every short IBM number is exact" (word: u32) {
  expect NumberFormat.ibm32.decode(word).is_exact
}

// The same conversion, by the processor's own rounding.
fn by_float_arithmetic(word: u64) -> (u64, Bool) {
  fraction = Int(word & 0x00ff_ffff_ffff_ffff)
  magnitude = F64(fraction).ldexp(4 * (Int((word >> 56) & 0x7f) - 64) - 56)
  value = if (word >> 63) == 1 { -magnitude } else { magnitude }
  (value.bits(), Int(F64(fraction)) == fraction)
}

test "IBM numbers round as the processor's do, at each exponent and around each power of two" {
  for first_byte in 0..256 {
    for places in 0..=56 {
      for fraction in max((1 << places) - 16, 0)..min((1 << places) + 16, 1 << 56) {
        word = (u64(first_byte) << 56) | u64(fraction)
        decoded = NumberFormat.ibm64.decode(word)
        expect (word, (decoded.value.bits(), decoded.is_exact)) == (word, by_float_arithmetic(word))
      }
    }
  }
}

test "a short IEEE number has the value that its bits define" (bits: u32, is_negative: Bool) {
  fraction = Int(bits) % (1 << 23)
  for exponent in 0..255 {
    word = u64((Int(is_negative) << 31) + (exponent << 23) + fraction)
    significand = if exponent == 0 { 2 * fraction } else { (1 << 23) + fraction }
    magnitude = F64(significand).ldexp(exponent - 150)
    expect NumberFormat.ieee32.decode(word)
      == Decoded { value: if is_negative { -magnitude } else { magnitude } }
  }
}

test "a number that every format holds reads back" (format: NumberFormat, eighths: i16) {
  value = F64(eighths) / 8.0
  expect format.encode(value).map(word => format.decode(word)) == Decoded { value }
}

test "a number beyond a format's range isn't stored" {
  expect NumberFormat.ieee32.encode(each(1e39, 1e-60)) is none
  expect NumberFormat.ibm32.encode(each(1e76, 1e-80, F64.infinity(), F64.nan())) is none
}

expect NumberFormat.ieee32.encode(F64.nan()) == 0x7fc0_0000
