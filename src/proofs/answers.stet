// Why a format's arithmetic knows when its answer is exact, and why a root can be rounded twice.

part of float_format

proof fn equal_floats_have_equal_values(x: Float, n: Int, exponent: Int, y: Float) {
  require x.is_exactly(n, exponent)
  claim (x == y) == are_equal(n, exponent, y.mantissa.value(), y.exponent)

  float.float_has_one_form(x, y)
  if n != 0 {
    zeros_move_out(
      x.mantissa.value(),
      exponent,
      x.exponent - exponent,
      y.mantissa.value(),
      y.exponent,
    )
  }
}

// Rounding loses nothing if it only drops zeros.
proof fn short_float_is_kept(x: Float, n: Int, zeros: Int, exponent: Int, precision: Int) {
  spec whole = n * power_of_three(zeros)

  require zeros >= 0, length_of(n) <= precision, x.is_rounded(whole, exponent, precision)

  claim x.in_units(exponent) == whole

  if n != 0 {
    dropped = max(0, length_of(whole) - precision)
    meaning.dropping_shortens(n, whole, zeros)
    meaning.powers_multiply(zeros - dropped, dropped)
    float.units_get_smaller(x, exponent + dropped, dropped)
    meaning.magnitudes_multiply(
      n * power_of_three(zeros - dropped) - x.in_units(exponent + dropped),
      power_of_three(dropped),
    )
  }
}

proof fn only_the_exponent_has_a_trit(x: Float, place: Int) {
  require x.mantissa.value() != 0, place <= x.exponent
  claim (x.in_units(place) % 3 == 0) == (place < x.exponent)
}

proof fn sum_loses_its_lowest_trit(sum: Float, x: Float, y: Float, trits: Int) {
  spec low = min(x.exponent, y.exponent)
  spec n = x.in_units(low) + y.in_units(low)
  spec (a, b) = (x.mantissa.value(), y.mantissa.value())

  require length_of(a) <= trits, length_of(b) <= trits, sum.is_rounded(n, low, trits + 1)

  claim (sum.in_units(low) == n)
    == (a == 0 or b == 0 or x.exponent == y.exponent or sum.exponent == low)

  if a == 0 {
    short_float_is_kept(sum, b, y.exponent - low, low, trits + 1)
  } else if b == 0 {
    short_float_is_kept(sum, a, x.exponent - low, low, trits + 1)
  } else if x.exponent == y.exponent {
    meaning.length_decides_fit(a, trits)
    meaning.length_decides_fit(b, trits)
    meaning.length_decides_fit(n, trits + 1)
  } else {
    // Just one term has a trit at the lowest place, so the exact sum has one there too.
    only_the_exponent_has_a_trit(x, low)
    only_the_exponent_has_a_trit(y, low)
  }
}

// Dropping trits from a nearest root gives the nearest multiple of a larger step.
proof fn root_drops_trits(kept: Int, root: Int, step: Int, n: Int, divisor: Int) {
  require divisor >= 1, is_nearest_root(root, n, divisor), 2 * magnitude(root - kept * step) < step

  claim is_nearest_root(kept, n, divisor * step * step)
  claim if kept * kept * divisor * step * step == n { kept * step == root }

  (below, above) = (max(0, 2 * kept - 1) * step, (2 * kept + 1) * step)
  squares_keep_order(below, max(0, 2 * root - 1), divisor)
  squares_keep_order(2 * root + 1, above, divisor)
  squares_keep_order(2 * kept * step, max(0, 2 * root - 1), divisor)
  squares_keep_order(2 * root + 1, 2 * kept * step, divisor)
}

proof fn squares_keep_order(a: Int, b: Int, times: Int) {
  require times >= 0
  claim if 0 <= a <= b { a * a * times <= b * b * times }
}

proof fn root_powers_cancel(root: Int, n: Int, i: Int, j: Int) {
  require i >= 0, j >= 0
  claim is_nearest_root(root, n * power_of_three(i), power_of_three(j))
    == is_nearest_root(root, n * power_of_three(i - j), power_of_three(j - i))

  (below, above) = (max(0, 2 * root - 1), 2 * root + 1)

  // The same power cancels from both bounds.
  float.powers_cancel(4 * n, i, below * below, j)
  float.powers_cancel(4 * n, i, above * above, j)
}

proof fn square_zeros_move_out(root: Int, place: Int, zeros: Int, n: Int, exponent: Int) {
  require zeros >= 0

  spec longer = root * power_of_three(zeros)
  claim are_equal(longer * longer, 2 * place, n, exponent)
    == are_equal(root * root, 2 * (place + zeros), n, exponent)

  meaning.powers_multiply(zeros, zeros)
  zeros_move_out(root * root, 2 * place, 2 * zeros, n, exponent)
}

proof fn shortened_root_is_the_answer(
  kept: Int,
  last: Int,
  root: Int,
  place: Int,
  n: Int,
  exponent: Int,
) {
  spec (up, down) = (max(0, exponent - 2 * place), max(0, 2 * place - exponent))

  require place <= last, is_shortened(kept, root, last - place)
  require is_nearest_root(
    root,
    n * power_of_three(exponent - 2 * place),
    power_of_three(2 * place - exponent),
  )

  claim is_nearest_root(
    kept,
    n * power_of_three(exponent - 2 * last),
    power_of_three(2 * last - exponent),
  )
  claim are_equal(kept * kept, 2 * last, n, exponent)
    == (kept * power_of_three(last - place) == root
      and are_equal(root * root, 2 * place, n, exponent))

  dropped = last - place
  root_drops_trits(
    kept,
    root,
    power_of_three(dropped),
    n * power_of_three(up),
    power_of_three(down),
  )
  meaning.powers_multiply(dropped, dropped)
  meaning.powers_multiply(down, 2 * dropped)
  root_powers_cancel(kept, n, up, down + 2 * dropped)
  square_zeros_move_out(kept, place, dropped, n, exponent)
}

proof fn packed_root_is_the_answer(
  format: FloatFormat,
  packed: Packed,
  x: Float,
  was_exact: Bool,
  n: Int,
  exponent: Int,
) {
  require x.is_root_of(n, exponent, format.mantissa_width), format.is_packing(packed, x)
  require was_exact
    == are_equal(x.mantissa.value() * x.mantissa.value(), 2 * x.exponent, n, exponent)
  claim format.is_root_answer(packed.exact_only_if(was_exact), n, exponent)

  if n != 0 {
    (mantissa, last) = (format.mantissa_of(packed.word), format.rounding_place(packed.word))
    place = x.last_place(format.mantissa_width)
    packing_drops_trits(format, packed, x, place)
    shortened_root_is_the_answer(mantissa, last, x.in_units(place), place, n, exponent)
    square_zeros_move_out(x.mantissa.value(), place, x.exponent - place, n, exponent)
  }
}
