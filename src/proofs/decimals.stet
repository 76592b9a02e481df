// Why a decimal's exponent alone can show that it's out of range, or isn't exact.

part of float_format

proof fn powers_of_ten_are_known(tens: Int) {
  require tens >= 0
  claim Int(10).power(tens) >= power_of_three(2 * tens) and Int(10).power(tens) % 3 == 1

  if tens > 0 { powers_of_ten_are_known(tens - 1) }
}

proof fn power_of_ten_has_no_zeros(x: Float, tens: Int) {
  require tens >= 0, x.is_exactly(Int(10).power(tens), 0)
  claim x.mantissa.value() == Int(10).power(tens) and x.exponent == 0

  powers_of_ten_are_known(tens)
}

proof fn far_decimal_is_out_of_range(format: FloatFormat, whole: Int, tens: Int) {
  spec (a, b) = (whole * Int(10).power(tens), Int(10).power(-tens))
  spec lowest = -format.max_exponent - format.mantissa_width + 1

  require whole != 0

  claim if 2 * tens > format.max_exponent { format.is_too_large(a, b, 0) }
  claim if length_of(whole) + 2 * tens <= lowest {
    2 * magnitude(a) * power_of_three(-lowest) < b and not format.is_too_large(a, b, 0)
  }

  powers_of_ten_are_known(magnitude(tens))
  if 2 * tens > format.max_exponent {
    meaning.powers_grow(format.max_exponent + 1, 2 * tens)
    meaning.magnitudes_multiply(whole, Int(10).power(tens))
  } else if length_of(whole) + 2 * tens <= lowest {
    meaning.powers_multiply(length_of(whole), -lowest)
    meaning.powers_grow(length_of(whole) - lowest, -2 * tens)
  }
}

spec fn is_times_power_of_ten(z: Float, x: Float, tens: Int) -> Bool {
  are_equal(x.mantissa.value() * Int(10).power(tens), x.exponent, z.mantissa.value(), z.exponent)
}

proof fn power_of_ten_lengthens(z: Float, x: Float, tens: Int) {
  require x.mantissa.value() != 0, tens >= 0
  claim if is_times_power_of_ten(z, x, tens) { length_of(z.mantissa.value()) > 2 * tens }

  product = x.mantissa.value() * Int(10).power(tens)
  powers_of_ten_are_known(tens)
  meaning.magnitudes_multiply(x.mantissa.value(), Int(10).power(tens))
  meaning.length_decides_fit(z.mantissa.value(), 2 * tens)
  prove product % 3 != 0
}

proof fn decimal_zeros_move_out(x: Float, digits: Float, whole: Int, tens: Int) {
  spec (up, down) = (Int(10).power(tens), Int(10).power(-tens))

  require whole != 0, digits.is_exactly(whole, 0)

  claim are_equal(x.mantissa.value() * down, x.exponent, whole * up, 0)
    == if tens >= 0 {
      is_times_power_of_ten(x, digits, tens)
    } else {
      is_times_power_of_ten(digits, x, -tens)
    }

  zeros_move_out(
    digits.mantissa.value() * up,
    0,
    digits.exponent,
    x.mantissa.value() * down,
    x.exponent,
  )
}
