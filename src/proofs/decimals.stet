// Why a decimal's exponent alone can show that it isn't exact, and why equal numbers give the same
// result.

part of float_format

proof fn power_of_ten_has_no_zeros(x: Float, tens: Int) {
  require tens >= 0, x.is_exactly(Int(10).power(tens), 0)
  claim x.mantissa.value() == Int(10).power(tens) and x.exponent == 0

  meaning.powers_of_ten_are_known(tens)
}

spec fn is_times_power_of_ten(z: Float, x: Float, tens: Int) -> Bool {
  are_equal(x.mantissa.value() * Int(10).power(tens), x.exponent, z.mantissa.value(), z.exponent)
}

proof fn power_of_ten_lengthens(z: Float, x: Float, tens: Int) {
  require x.mantissa.value() != 0, tens >= 0
  claim if is_times_power_of_ten(z, x, tens) { length_of(z.mantissa.value()) > 2 * tens }

  product = x.mantissa.value() * Int(10).power(tens)
  meaning.powers_of_ten_are_known(tens)
  meaning.length_decides_fit(z.mantissa.value(), 2 * tens)
  prove product % 3 != 0
}

proof fn decimal_zeros_move_out(x: Float, digits: Float, number: DecimalNumber) {
  require number.digits.value() != 0, digits.is_exactly(number.digits.value(), 0)

  claim are_equal(x.mantissa.value() * number.denominator(), x.exponent, number.numerator(), 0)
    == if number.exponent >= 0 {
      is_times_power_of_ten(x, digits, number.exponent)
    } else {
      is_times_power_of_ten(digits, x, -number.exponent)
    }

  zeros_move_out(
    digits.mantissa.value() * Int(10).power(number.exponent),
    0,
    digits.exponent,
    x.mantissa.value() * number.denominator(),
    x.exponent,
  )
}

// Rounding a word's mantissa to a higher place would leave it too short to be packed there.
proof fn no_answer_is_higher(format: FloatFormat, low: Packed, high: Packed, a: Int, b: Int) {
  spec (place, last) = (format.rounding_place(low.word), format.rounding_place(high.word))

  require format.is_answer(low, a, b, 0), format.is_answer(high, a, b, 0)

  claim last <= place

  if last > place {
    (mantissa, unit) = (format.mantissa_of(low.word), power_of_three(last - place))
    kept = (mantissa + unit / 2).floor_div(unit)
    meaning.powers_are_odd(last - place)
    quotient_drops_trits(kept, last, mantissa, place, a, b, 0)
    nearest_is_unique(
      kept,
      format.mantissa_of(high.word),
      a * power_of_three(-last),
      b * power_of_three(last),
    )
    fields_fit(format, low.word)
    meaning.length_decides_fit(mantissa, format.mantissa_width)
    meaning.dropping_shortens(kept, mantissa, last - place)
  }
}

proof fn nearest_is_unique(quotient: Int, other: Int, n: Int, divisor: Int) {
  require is_nearest(quotient, n, divisor), is_nearest(other, n, divisor)
  claim quotient == other
}

proof fn answer_is_unique(format: FloatFormat, packed: Packed, other: Packed, a: Int, b: Int) {
  require format.is_answer(packed, a, b, 0), format.is_answer(other, a, b, 0)
  claim packed == other

  no_answer_is_higher(format, packed, other, a, b)
  no_answer_is_higher(format, other, packed, a, b)
  last = format.rounding_place(packed.word)
  nearest_is_unique(
    format.mantissa_of(packed.word),
    format.mantissa_of(other.word),
    a * power_of_three(-last),
    b * power_of_three(last),
  )
  same_fields_same_word(format, packed.word, other.word)
}

proof fn common_factor_keeps_answer(format: FloatFormat, packed: Packed, a: Int, b: Int, by: Int) {
  require by >= 1, format.is_answer(packed, a, b, 0)
  claim format.is_answer(packed, a * by, b * by, 0)

  last = format.rounding_place(packed.word)
  meaning.scaling_keeps_nearest(
    format.mantissa_of(packed.word),
    a * power_of_three(-last),
    b * power_of_three(last),
    by,
  )
}

proof fn equal_fractions_pack_alike(format: FloatFormat, a: Int, b: Int, c: Int, d: Int) {
  require b >= 1, d >= 1

  claim if a * d == c * b { format.is_too_large(a, b, 0) == format.is_too_large(c, d, 0) }
  claim every packed: Packed, other: Packed {
    if a * d == c * b and format.is_answer(packed, a, b, 0) and format.is_answer(other, c, d, 0) {
      packed == other
    }
  } by {
    if a * d == c * b and format.is_answer(packed, a, b, 0) and format.is_answer(other, c, d, 0) {
      common_factor_keeps_answer(format, packed, a, b, d)
      common_factor_keeps_answer(format, other, c, d, b)
      answer_is_unique(format, packed, other, a * d, b * d)
    }
  }
}
