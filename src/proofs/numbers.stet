// Lemmas about the spacing of doubles.
part of numbers

proof fn rescaled(fraction: Int, shift: Int, power: Int) {
  require shift >= 0, power >= 3
  claim fraction << (power - 3 + shift) == (fraction << shift) << (power - 3)
  claim 1 << power == 8 * (1 << (power - 3))
}

// Rounding a 56-bit fraction to 53 bits gives the nearest of all doubles.
proof fn rounds_to_nearest(full: Int, significand: Int, power: Int) {
  require power >= 3, full >= 1 << 55, -4 <= 8 * significand - full <= 4
  claim is_nearest(significand << power, full << (power - 3))

  eighth = 1 << (power - 3)
  prove significand << power == 8 * significand * eighth
  prove every bits: u64 {
    (8 * significand * eighth - full * eighth).abs()
      <= (double_magnitude(bits) - full * eighth).abs()
  } by {
    no_double_between(bits, full / 8, power)
    nearer_side(full, significand, eighth, double_magnitude(bits))
  }
}

proof fn nearer_side(full: Int, significand: Int, eighth: Int, other: Int) {
  require eighth > 0, full >= 0, -4 <= 8 * significand - full <= 4
  require other <= full / 8 * 8 * eighth or other >= (full / 8 + 1) * 8 * eighth
  claim (8 * significand * eighth - full * eighth).abs() <= (other - full * eighth).abs() by {
    cases full % 8
  }
}

// No double lies between those of two successive significands.
proof fn no_double_between(bits: u64, significand: Int, power: Int) {
  require significand >= 1 << 52, power >= 0
  claim double_magnitude(bits) <= significand << power
    or double_magnitude(bits) >= (significand + 1) << power

  own_power = max(bits / (1 << 52) % 2048 - 1, 0)
  own = bits % (1 << 52) + if bits / (1 << 52) % 2048 == 0 { 0 } else { 1 << 52 }
  prove double_magnitude(bits) == own << own_power
  if own_power >= power {
    shift_of_sum(own_power - power, power)
    multiple = own << (own_power - power)
    prove double_magnitude(bits) == multiple << power
    prove if multiple <= significand {
      multiple << power <= significand << power
    } else {
      multiple << power >= (significand + 1) << power
    }
  } else {
    prove 2 * (1 << own_power) <= 1 << power
    prove own << own_power <= (1 << 53) << own_power
    prove (1 << 52) << power <= significand << power
  }
}
