// Why packing gives the nearest word, even to an answer that was rounded on the way.

part of float_format

proof fn exponent_range_is_known(width: Int) {
  require 1 <= width <= 38
  claim Int(3).power(width) == power_of_three(width)
    and 3 <= power_of_three(width) <= power_of_three(38)
  claim power_of_three(width) % 2 == 1

  if width > 1 { exponent_range_is_known(width - 1) }
}

proof fn fields_are_unique(format: FloatFormat, word: Word, exponent: Int, mantissa: Int) {
  require word.number() == exponent * power_of_three(format.mantissa_width) + mantissa
  require fits_in(mantissa, format.mantissa_width)
  claim format.exponent_of(word) == exponent and format.mantissa_of(word) == mantissa
}

proof fn fields_fit(format: FloatFormat, word: Word) {
  require word.width == format.exponent_width + format.mantissa_width

  spec (exponent, mantissa) = (format.exponent_of(word), format.mantissa_of(word))
  claim fits_in(mantissa, format.mantissa_width) and magnitude(exponent) <= format.max_exponent

  meaning.powers_are_odd(format.mantissa_width)
  meaning.shortened_fits(exponent, word.number(), format.mantissa_width, format.exponent_width)
}

proof fn same_fields_same_word(format: FloatFormat, a: Word, b: Word) {
  claim if a.width == b.width
      and format.exponent_of(a) == format.exponent_of(b)
      and format.mantissa_of(a) == format.mantissa_of(b) {
    a == b
  }

  integer.integer_has_one_form(a.value, b.value)
}

proof fn zeros_only_lengthen(x: Float, place: Int, trits: Int) {
  require x.mantissa.value() == 0 or place <= x.exponent,
    trits >= 0,
    fits_in(x.in_units(place), trits)
  claim length_of(x.mantissa.value()) <= trits

  float.units_keep_sign(x, place)
  meaning.length_decides_fit(x.in_units(place), trits)
}

spec fn FloatFormat.is_above_the_range(self, x: Float) -> Bool {
  x.mantissa.value() != 0 and leading_place_of(x) > @max_exponent
}

// Says whether the word has the float's trits down to the last place that the format can keep.
spec fn FloatFormat.is_packing(self, packed: Packed, x: Float) -> Bool {
  (mantissa, last) = (@mantissa_of(packed.word), @rounding_place(packed.word))
  @is_packed(packed.word)
    and if x.mantissa.value() == 0 {
      mantissa == 0 and packed.is_exact
    } else {
      last == max(leading_place_of(x), -@max_exponent) - @mantissa_width + 1
        and is_shortened(mantissa, x.in_units(last), max(0, last - x.exponent))
        and packed.is_exact == (x.exponent >= last)
    }
}

proof fn kept_trits_fill_the_field(x: Float, kept: Int, last: Int, width: Int) {
  require x.mantissa.value() != 0, last <= leading_place_of(x) < last + width
  require is_shortened(kept, x.in_units(last), max(0, last - x.exponent))
  claim length_of(kept) == leading_place_of(x) - last + 1 and fits_in(kept, width)

  float.units_keep_sign(x, last)
  meaning.dropping_shortens(kept, x.in_units(last), max(0, last - x.exponent))
  meaning.length_decides_fit(kept, width)
}

proof fn unpacking_keeps_place(format: FloatFormat, word: Word, x: Float) {
  spec last = format.exponent_of(word) - format.mantissa_width + 1

  require format.is_packed(word), x.is_exactly(format.mantissa_of(word), last)

  claim (x.mantissa.value() == 0) == (format.mantissa_of(word) == 0)
    and not format.is_above_the_range(x)
  claim x.mantissa.value() == 0
    or max(leading_place_of(x), -format.max_exponent) == format.exponent_of(word)

  fields_fit(format, word)
  float.units_keep_sign(x, last)
  meaning.length_decides_fit(format.mantissa_of(word), format.mantissa_width)
}

// Packing seen from a place that's below all of the float's trits, and the word's.
proof fn packing_drops_trits(format: FloatFormat, packed: Packed, x: Float, place: Int) {
  spec mantissa = format.mantissa_of(packed.word)
  spec last = format.rounding_place(packed.word)

  require format.is_packing(packed, x), x.mantissa.value() != 0, place <= min(x.exponent, last)

  claim is_shortened(mantissa, x.in_units(place), last - place)
  claim packed.is_exact == (mantissa * power_of_three(last - place) == x.in_units(place))

  if x.exponent >= last {
    float.units_get_smaller(x, last, last - place)
  } else {
    meaning.dropping_adds_up(
      mantissa,
      x.mantissa.value(),
      x.in_units(place),
      x.exponent - place,
      last - x.exponent,
    )
    meaning.powers_multiply(last - x.exponent, x.exponent - place)
    prove mantissa * power_of_three(last - x.exponent) != x.mantissa.value()
  }
}

// Moving a power of three between a number and its exponent changes nothing.
proof fn zeros_move_out(a: Int, i: Int, zeros: Int, b: Int, j: Int) {
  require zeros >= 0
  claim are_equal(a * power_of_three(zeros), i, b, j) == are_equal(a, i + zeros, b, j)

  meaning.powers_multiply(zeros, i - min(i, j))
}

proof fn exact_quotient_is_found(quotient: Int, n: Int, divisor: Int, other: Int) {
  require is_nearest(quotient, n, divisor)
  claim if other * divisor == n { other == quotient }
}

// The float is an answer that was rounded to enough trits, and `was_exact` says if it lost none.
proof fn answer_rounds_once(
  format: FloatFormat,
  packed: Packed,
  x: Float,
  was_exact: Bool,
  a: Int,
  b: Int,
  exponent: Int,
  precision: Int,
) {
  require b != 0, precision >= format.mantissa_width, x.is_quotient(a, b, exponent, precision)
  require was_exact == are_equal(x.mantissa.value() * b, x.exponent, a, exponent)
  require format.is_packing(packed, x)
  claim format.is_answer(packed.exact_only_if(was_exact), a, b, exponent)

  if a != 0 {
    (mantissa, last) = (format.mantissa_of(packed.word), format.rounding_place(packed.word))
    place = x.last_place(precision)
    packing_drops_trits(format, packed, x, place)
    quotient_drops_trits(mantissa, last, x.in_units(place), place, a, b, exponent)
    zeros_move_out(x.mantissa.value() * b, place, x.exponent - place, a, exponent)
  }
}

proof fn quotient_drops_trits(
  kept: Int,
  last: Int,
  quotient: Int,
  place: Int,
  a: Int,
  b: Int,
  exponent: Int,
) {
  spec (n, divisor) = (a * power_of_three(exponent - place), b * power_of_three(place - exponent))

  require place <= last,
    is_nearest(quotient, n, divisor),
    is_shortened(kept, quotient, last - place)

  claim is_nearest(kept, a * power_of_three(exponent - last), b * power_of_three(last - exponent))
  claim are_equal(kept * b, last, a, exponent)
    == (kept * power_of_three(last - place) == quotient
      and are_equal(quotient * b, place, a, exponent))

  (up, down) = (max(0, exponent - place), max(0, place - exponent))
  float.shortened_quotient_is_nearest(kept, quotient, n, divisor, last - place)
  meaning.powers_multiply(down, last - place)
  meaning.common_power_cancels(kept, a, up, b, down + last - place)
  zeros_move_out(kept * b, place, last - place, a, exponent)
  exact_quotient_is_found(quotient, n, divisor, kept * power_of_three(last - place))
}

// Packing a float that was rounded to enough trits overflows just when the exact answer would, and
// otherwise gives the word that's nearest to that answer.
proof fn rounded_answer_is_packed(
  format: FloatFormat,
  x: Float,
  was_exact: Bool,
  a: Int,
  b: Int,
  exponent: Int,
  precision: Int,
) {
  require b != 0, precision >= format.mantissa_width, x.is_quotient(a, b, exponent, precision)
  require was_exact == are_equal(x.mantissa.value() * b, x.exponent, a, exponent)

  claim format.is_above_the_range(x) == format.is_too_large(a, b, exponent)
  claim every packed: Packed {
    if format.is_packing(packed, x) {
      format.is_answer(packed.exact_only_if(was_exact), a, b, exponent)
    }
  } by {
    if format.is_packing(packed, x) {
      answer_rounds_once(format, packed, x, was_exact, a, b, exponent, precision)
    }
  }

  float.answer_keeps_place(x, a, b, exponent, precision, format.max_exponent + 1)
}

proof fn exact_answer_is_packed(format: FloatFormat, x: Float, n: Int, exponent: Int) {
  require x.is_exactly(n, exponent)

  claim format.is_above_the_range(x) == format.is_too_large(n, 1, exponent)
  claim every packed: Packed {
    if format.is_packing(packed, x) { format.is_answer(packed, n, 1, exponent) }
  }

  precision = max(length_of(n), format.mantissa_width)
  float.exact_float_is_a_quotient(x, n, exponent, precision)
  rounded_answer_is_packed(format, x, true, n, 1, exponent, precision)
}
