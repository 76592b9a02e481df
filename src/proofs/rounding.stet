// Why a float's arithmetic gives the exact answer rounded once, though it may round on the way.

part of float

// Trits below those of `high` make no difference, if they'd all be dropped.
proof fn low_trits_change_nothing(
  x: Float,
  high: Int,
  exponent: Int,
  n: Int,
  places: Int,
  precision: Int,
) {
  spec dropped = max(0, length_of(high) + places - precision)

  require high != 0, places >= 0, x.is_rounded(high, exponent, precision)
  require is_shortened(high, n, places), fits_in(n - high * power_of_three(places), dropped)

  claim x.is_rounded(n, exponent - places, precision)
  claim n != 0 and place_of(n, exponent - places) == place_of(high, exponent)

  meaning.dropping_shortens(high, n, places)
  units_get_smaller(x, exponent, places)
  excess = length_of(high) - precision
  if excess > 0 {
    units_get_smaller(x, exponent + excess, excess)
    units_get_smaller(x, exponent + excess, excess + places)
    meaning.dropping_adds_up(x.in_units(exponent + excess), high, n, places, excess)
  } else {
    prove x.in_units(exponent) == high
  }
}

proof fn zeros_change_nothing(rounded: Float, x: Float, place: Int, precision: Int) {
  require rounded.is_rounded(x.mantissa.value(), x.exponent, precision), precision >= 1
  require x.mantissa.value() == 0 or place <= x.exponent
  claim rounded.is_rounded(x.in_units(place), place, precision)

  if x.mantissa.value() != 0 {
    low_trits_change_nothing(
      rounded,
      x.mantissa.value(),
      x.exponent,
      x.in_units(place),
      x.exponent - place,
      precision,
    )
  }
}

proof fn lost_term_changes_nothing(rounded: Float, x: Float, lost: Float, precision: Int) {
  spec (high, small) = (x.mantissa.value(), lost.mantissa.value())
  spec low = min(x.exponent, lost.exponent)
  spec sum = x.in_units(low) + lost.in_units(low)

  require rounded.is_rounded(high, x.exponent, precision), precision >= 1
  require small == 0
    or (high != 0 and place_of(small, lost.exponent) < min(x.exponent, x.last_place(precision)))

  claim rounded.is_rounded(sum, low, precision) and is_in_range(sum, low)

  if small == 0 {
    zeros_change_nothing(rounded, x, low, precision)
    units_keep_sign(x, low)
  } else {
    places = x.exponent - low
    meaning.length_decides_fit(small, places)
    low_trits_change_nothing(rounded, high, x.exponent, sum, places, precision)
  }
}

// If a number has all the trits that are wanted, rounding it leaves exactly that many.
proof fn rounding_keeps_leading_place(x: Float, n: Int, exponent: Int, precision: Int) {
  spec dropped = length_of(n) - precision

  require precision >= 1, dropped >= 0, x.is_rounded(n, exponent, precision)

  claim sign_of(x.mantissa.value()) == sign_of(n) and x.last_place(precision) == exponent + dropped
  claim is_shortened(x.in_units(exponent + dropped), n, dropped)

  units_get_smaller(x, exponent + dropped, dropped)
  units_keep_sign(x, exponent + dropped)
  meaning.dropping_shortens(x.in_units(exponent + dropped), n, dropped)
}

proof fn quotient_has_length(quotient: Int, n: Int, b: Int) {
  spec size = length_of(n) - length_of(b)

  require is_nearest(quotient, n, b), size >= 1

  claim size <= length_of(quotient) <= size + 2

  (q, d) = (magnitude(quotient), magnitude(b))
  meaning.magnitudes_multiply(quotient, b)
  meaning.length_decides_fit(quotient, size - 1)
  meaning.length_decides_fit(quotient, size + 2)
  meaning.powers_multiply(size - 1, length_of(b))
  product_grows(2 * q + 1, 2 * d, power_of_three(size - 1), power_of_three(length_of(b)))
  product_grows(2 * power_of_three(size + 1), power_of_three(length_of(b) - 1), 2 * q - 1, 2 * d)
}

proof fn shifted_quotient_has_length(quotient: Int, a: Int, shift: Int, b: Int) {
  spec size = length_of(a) + shift - length_of(b)

  require shift >= 0, size >= 1, is_nearest(quotient, a * power_of_three(shift), b)

  claim if a == 0 { quotient == 0 } else { size <= length_of(quotient) <= size + 2 }

  if a != 0 {
    meaning.dropping_shortens(a, a * power_of_three(shift), shift)
    quotient_has_length(quotient, a * power_of_three(shift), b)
  }
}

// A nearest quotient that isn't zero has its leading trit where the exact one does.
proof fn quotient_keeps_place(
  quotient: Int,
  a: Int,
  shift: Int,
  b: Int,
  exponent: Int,
  place: Int,
) {
  require shift >= 0, quotient != 0, is_nearest(quotient, a * power_of_three(shift), b)
  claim quotient_reaches(a, b, exponent, place) == (place_of(quotient, exponent - shift) >= place)

  trits = max(0, place - exponent + shift)
  meaning.length_decides_fit(quotient, trits)
  meaning.quotient_fits(quotient, a * power_of_three(shift), b, trits)
  powers_cancel(2 * magnitude(a), shift, magnitude(b), trits)
  if exponent - place > shift { meaning.powers_grow(shift, exponent - place) }
}

proof fn quotient_keeps_range(quotient: Int, a: Int, shift: Int, b: Int, exponent: Int) {
  require shift >= 0, a != 0, quotient != 0, is_nearest(quotient, a * power_of_three(shift), b)
  claim is_quotient_in_range(a, b, exponent) == is_in_range(quotient, exponent - shift)

  quotient_keeps_place(quotient, a, shift, b, exponent, -max_place)
  quotient_keeps_place(quotient, a, shift, b, exponent, max_place + 1)
}

proof fn scaled_quotient_keeps_place(quotient: Int, a: Int, threes: Int, b: Int, place: Int) {
  require quotient != 0,
    is_nearest(quotient, a * power_of_three(threes), b * power_of_three(-threes))
  claim quotient_reaches(a, b, 0, place) == (place_of(quotient, -threes) >= place)

  (up, down) = (max(0, threes), max(0, -threes))
  quotient_keeps_place(quotient, a, up, b * power_of_three(down), down, place)
  divisor_zeros_move_out(a, b, down, 0, place)
}

proof fn divisor_zeros_move_out(a: Int, b: Int, zeros: Int, exponent: Int, place: Int) {
  require zeros >= 0
  claim quotient_reaches(a, b * power_of_three(zeros), exponent + zeros, place)
    == quotient_reaches(a, b, exponent, place)

  (up, down) = (max(0, exponent + zeros - place), max(0, place - exponent - zeros))
  meaning.powers_multiply(zeros, down)
  powers_cancel(2 * magnitude(a), up, magnitude(b), zeros + down)
}

// A quotient's leading place is within one of the difference of its operands'.
proof fn lengths_bound_quotient(a: Int, b: Int, exponent: Int, place: Int) {
  spec lead = exponent + length_of(a) - length_of(b)

  require a != 0, b != 0

  claim if lead > place { quotient_reaches(a, b, exponent, place) }
  claim if lead < place - 1 { not quotient_reaches(a, b, exponent, place) }

  (up, down) = (max(0, exponent - place), max(0, place - exponent))
  (left, right) = (a * power_of_three(up), b * power_of_three(down))
  meaning.dropping_shortens(a, left, up)
  meaning.dropping_shortens(b, right, down)
  if lead > place { meaning.powers_grow(length_of(right), length_of(left) - 1) }
  if lead < place - 1 {
    meaning.powers_grow(length_of(left) + 1, length_of(right) - 1)
  }
}

// Each power of ten moves the leading trit by more than two places.
proof fn far_decimal_is_outside(number: DecimalNumber, low: Int, high: Int) {
  spec length = length_of(number.digits.value())
  spec moved = 2 * number.exponent

  require number.digits.value() != 0, low <= 0 <= high

  claim if moved > high { number.reaches(high + 1) }
  claim if length + moved <= low { not number.reaches(low) and not number.reaches(high + 1) }

  meaning.powers_of_ten_are_known(magnitude(number.exponent))
  if moved > high {
    meaning.powers_grow(high + 1, moved)
  } else if length + moved <= low {
    meaning.powers_multiply(length, -low)
    meaning.powers_grow(length - low, -moved)
  }
}

// Dropping trits from a nearest quotient gives the nearest quotient by a larger divisor.
internal proof fn shortened_quotient_is_nearest(
  kept: Int,
  quotient: Int,
  n: Int,
  b: Int,
  dropped: Int,
) {
  require is_nearest(quotient, n, b), is_shortened(kept, quotient, dropped)
  claim is_nearest(kept, n, b * power_of_three(dropped))

  unit = power_of_three(dropped)
  rest = quotient - kept * unit
  mul_monotonic(2 * magnitude(rest) + 1, unit, magnitude(b))
}

proof fn quotient_rounds_once(
  x: Float,
  quotient: Int,
  a: Int,
  shift: Int,
  b: Int,
  exponent: Int,
  precision: Int,
) {
  require precision >= 1, shift >= 0, is_nearest(quotient, a * power_of_three(shift), b)
  require if a == 0 { quotient == 0 } else { length_of(quotient) >= precision }
  require x.is_rounded(quotient, exponent - shift, precision)
  claim x.is_quotient(a, b, exponent, precision)

  if a != 0 {
    dropped = length_of(quotient) - precision
    kept = x.in_units(exponent - shift + dropped)
    rounding_keeps_leading_place(x, quotient, exponent - shift, precision)
    shortened_quotient_is_nearest(kept, quotient, a * power_of_three(shift), b, dropped)
    meaning.common_power_cancels(kept, a, shift, b, dropped)
  }
}

// Rounding never moves an answer's leading trit, so it can't move it into a range or out of one.
internal proof fn answer_keeps_place(
  x: Float,
  a: Int,
  b: Int,
  exponent: Int,
  precision: Int,
  place: Int,
) {
  require b != 0, x.is_quotient(a, b, exponent, precision)
  claim quotient_reaches(a, b, exponent, place)
    == (x.mantissa.value() != 0 and leading_place_of(x) >= place)

  if a != 0 {
    last = x.last_place(precision)
    (up, down) = (max(0, exponent - last), max(0, last - exponent))
    units_keep_sign(x, last)
    quotient_keeps_place(x.in_units(last), a, up, b * power_of_three(down), exponent + down, place)
    divisor_zeros_move_out(a, b, down, exponent, place)
  }
}

internal proof fn exact_float_is_a_quotient(x: Float, n: Int, exponent: Int, precision: Int) {
  require x.is_exactly(n, exponent), length_of(n) <= precision
  claim x.is_quotient(n, 1, exponent, precision)
  claim are_equal(x.mantissa.value(), x.exponent, n, exponent)

  units_keep_sign(x, exponent)
  if n != 0 { units_get_smaller(x, exponent, precision - length_of(n)) }
}

internal proof fn rounded_float_is_a_quotient(x: Float, n: Int, exponent: Int, precision: Int) {
  require precision >= 1, x.is_rounded(n, exponent, precision)
  claim x.is_quotient(n, 1, exponent, precision)
  claim are_equal(x.mantissa.value(), x.exponent, n, exponent) == (x.in_units(exponent) == n)

  if length_of(n) > precision {
    quotient_rounds_once(x, n, n, 0, 1, exponent, precision)
  } else {
    exact_float_is_a_quotient(x, n, exponent, precision)
  }
}

// An exact quotient has all the trits that are wanted, since zeros can follow it.
proof fn exact_quotient_rounds_once(
  x: Float,
  quotient: Int,
  a: Int,
  b: Int,
  exponent: Int,
  precision: Int,
) {
  require precision >= 1, a != 0, quotient * b == a, x.is_rounded(quotient, exponent, precision)
  claim x.is_quotient(a, b, exponent, precision)

  padded = quotient * power_of_three(precision)
  low_trits_change_nothing(x, quotient, exponent, padded, precision, precision)
  quotient_rounds_once(x, padded, a, precision, b, exponent, precision)
}

// A quotient can be scaled by any power of three, up or down.
proof fn scaled_quotient_rounds_once(
  x: Float,
  quotient: Int,
  a: Int,
  threes: Int,
  b: Int,
  precision: Int,
) {
  require a != 0, 1 <= precision <= length_of(quotient), x.is_rounded(quotient, -threes, precision)
  require is_nearest(quotient, a * power_of_three(threes), b * power_of_three(-threes))
  claim x.is_quotient(a, b, 0, precision)

  (up, down, last) = (max(0, threes), max(0, -threes), x.last_place(precision))
  quotient_rounds_once(x, quotient, a, up, b * power_of_three(down), down, precision)
  meaning.powers_multiply(down, max(0, last - down))
  meaning.common_power_cancels(x.in_units(last), a, max(0, down - last), b, max(down, last))
}

// Dropping trits from a nearest root leaves the number between the squares of the halves on either
// side.
proof fn shortened_root_is_nearest(kept: Int, root: Int, n: Int, dropped: Int) {
  require n != 0, is_root(root, n), kept >= 1, dropped >= 0, is_shortened(kept, root, dropped)

  spec (below, above, unit) = (2 * kept - 1, 2 * kept + 1, power_of_three(2 * dropped))
  claim below * below * unit < 4 * n < above * above * unit

  step = power_of_three(dropped)
  meaning.powers_multiply(dropped, dropped)
  prove 0 <= below * step <= 2 * root - 1 and 2 * root + 1 <= above * step
}

proof fn root_rounds_once(x: Float, root: Int, exponent: Int, square: Float, precision: Int) {
  spec (n, shift) = (square.mantissa.value(), square.exponent - 2 * exponent)

  require precision >= 1, shift >= 0, length_of(n) + shift >= 2 * precision
  require is_root(root, square.in_units(2 * exponent)), x.is_rounded(root, exponent, precision)

  claim x.is_root_of(n, square.exponent, precision)

  units_keep_sign(square, 2 * exponent)
  if n != 0 {
    root_is_half_as_long(root, square.in_units(2 * exponent))
    rounding_keeps_leading_place(x, root, exponent, precision)
    dropped = length_of(root) - precision
    kept = x.in_units(exponent + dropped)
    shortened_root_is_nearest(kept, root, square.in_units(2 * exponent), dropped)
    powers_cancel((2 * kept - 1) * (2 * kept - 1), 2 * dropped, 4 * n, shift)
    powers_cancel((2 * kept + 1) * (2 * kept + 1), 2 * dropped, 4 * n, shift)
  }
}

proof fn exact_root_is_nearest(x: Float, root: Int, square: Float, precision: Int) {
  spec (n, half) = (square.mantissa.value(), square.exponent / 2)

  require root > 0, root * root == n, square.exponent % 2 == 0, length_of(n) <= precision
  require x.is_exactly(root, half)

  claim x.is_root_of(n, square.exponent, precision)

  padded = root * power_of_three(precision)
  root_is_half_as_long(root, n)
  low_trits_change_nothing(x, root, half, padded, precision, precision)
  meaning.powers_multiply(precision, precision)
  root_rounds_once(x, padded, half - precision, square, precision)
}

internal proof fn powers_cancel(a: Int, i: Int, b: Int, j: Int) {
  require i >= 0, j >= 0
  claim sign_of(a * power_of_three(i) - b * power_of_three(j))
    == sign_of(a * power_of_three(i - j) - b * power_of_three(j - i))
}
