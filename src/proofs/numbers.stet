// Lemmas about the spacing of doubles and of IBM numbers.
part of numbers

proof fn rescaled(fraction: Int, shift: Int, power: Int) {
  require shift >= 0, power >= 3
  claim fraction << (power - 3 + shift) == (fraction << shift) << (power - 3)
  claim 1 << power == 8 * (1 << (power - 3))
}

// Rounding a 56-bit fraction to 53 bits gives the nearest of all doubles.
proof fn rounds_to_nearest(full: Int, significand: Int, power: Int) {
  require power >= 3, full >= 1 << 55, -4 <= 8 * significand - full <= 4
  claim is_nearest(significand << power, full << (power - 3))

  eighth = 1 << (power - 3)
  prove significand << power == 8 * significand * eighth
  prove every bits: u64 {
    (8 * significand * eighth - full * eighth).abs()
      <= (double_magnitude(bits) - full * eighth).abs()
  } by {
    no_double_between(bits, full / 8, power)
  }
}

// No double lies between those of two successive significands.
proof fn no_double_between(bits: u64, significand: Int, power: Int) {
  require significand >= 1 << 52, power >= 0
  claim double_magnitude(bits) <= significand << power
    or double_magnitude(bits) >= (significand + 1) << power

  own_power = max(bits / (1 << 52) % 2048 - 1, 0)
  own = bits % (1 << 52) + if bits / (1 << 52) % 2048 == 0 { 0 } else { 1 << 52 }
  prove double_magnitude(bits) == own << own_power

  // A double with a power at least as large is a multiple of this one, and any other is too small.
  if own_power >= power {
    shift_of_sum(own_power - power, power)
    multiple = own << (own_power - power)
    prove double_magnitude(bits) == multiple << power
  } else {
    prove own << own_power <= (1 << 53) << own_power
  }
}

proof fn doubles_rise_with_their_bits(low: Int, high: Int) {
  require 0 <= low < high < 1 << 63
  claim 0 <= double_magnitude(low) < double_magnitude(high)

  low_power = max(low / (1 << 52) - 1, 0)
  high_power = max(high / (1 << 52) - 1, 0)
  low_significand = low - (low_power << 52)
  if low_power < high_power { prove low_significand << low_power < (1 << 53) << low_power }
}

proof fn equal_doubles(a: F64, b: F64) {
  require a.is_finite(), b.is_finite()
  claim (a == b) == (double_number(a) == double_number(b))

  first = a.bits() % (1 << 63)
  second = b.bits() % (1 << 63)
  if first < second { doubles_rise_with_their_bits(first, second) }
  if second < first { doubles_rise_with_their_bits(second, first) }
}

proof fn ibm_places_grow(low: Int, high: Int) {
  require 0 <= low < high
  claim 16 * ibm_place(low) <= ibm_place(high)
  claim 16 * ibm_place(low) == ibm_place(low + 1)

  shift_of_sum(4 * low + 762, 4)
}

proof fn ibm_parts(sign_and_exponent: u64, fraction: u64) {
  require sign_and_exponent % (1 << 56) == 0, fraction < 1 << 56

  spec magnitude = fraction * ibm_place(sign_and_exponent / (1 << 56) % 128)
  claim ibm_number(sign_and_exponent + fraction)
    == if sign_and_exponent >= 1 << 63 { -magnitude } else { magnitude }
}

proof fn ibm_limit(word: u64) {
  claim ibm_number(word).abs() < (1 << 56) * ibm_place(127)

  exponent = word / (1 << 56) % 128
  prove 0 <= ibm_magnitude(word) < (1 << 56) * ibm_place(exponent)
  if exponent < 127 { ibm_places_grow(exponent, 127) }
}

// A number has only one spelling whose first hex digit isn't 0.
proof fn equal_long_fractions(a: u64, b: u64) {
  claim if a % (1 << 56) >= 1 << 52
      and b % (1 << 56) >= 1 << 52
      and ibm_number(a) == ibm_number(b) {
    a == b
  }

  if a % (1 << 56) >= 1 << 52 and b % (1 << 56) >= 1 << 52 {
    first = a / (1 << 56) % 128
    second = b / (1 << 56) % 128
    prove (1 << 52) * ibm_place(first) <= ibm_magnitude(a) < (1 << 56) * ibm_place(first)
    prove (1 << 52) * ibm_place(second) <= ibm_magnitude(b) < (1 << 56) * ibm_place(second)
    if first < second { ibm_places_grow(first, second) }
    if second < first { ibm_places_grow(second, first) }
    prove if ibm_magnitude(a) == ibm_magnitude(b) { a % (1 << 56) == b % (1 << 56) }
  }
}
