// Why a float keeps its one form and its range, and why floats are ordered by their leading places.

part of float

proof fn dropping_zeros_is_exact(kept: Int, n: Int, zeros: Int) {
  require zeros >= 0, integer.ends_in_zeros(n, zeros), is_shortened(kept, n, zeros)
  claim kept * power_of_three(zeros) == n
    and kept % 3 != 0
    and length_of(kept) == length_of(n) - zeros

  meaning.dropping_shortens(kept, n, zeros)
}

internal proof fn units_get_smaller(x: Float, place: Int, by: Int) {
  require by >= 0, x.mantissa.value() == 0 or place <= x.exponent
  claim x.in_units(place - by) == x.in_units(place) * power_of_three(by)
}

internal proof fn units_keep_sign(x: Float, place: Int) {
  spec mantissa = x.mantissa.value()

  claim sign_of(x.in_units(place)) == sign_of(mantissa)
  claim if mantissa != 0 and place <= x.exponent {
    place_of(x.in_units(place), place) == place_of(mantissa, x.exponent)
  }

  if place <= x.exponent {
    meaning.dropping_shortens(mantissa, x.in_units(place), x.exponent - place)
  }
}

proof fn leading_places_give_order(a: Float, b: Float) {
  spec low = min(a.exponent, b.exponent)
  spec (x, y) = (a.in_units(low), b.in_units(low))
  spec lead = place_of(a.mantissa.value(), a.exponent) - place_of(b.mantissa.value(), b.exponent)

  claim sign_of(x) == sign_of(a.mantissa.value()) and sign_of(y) == sign_of(b.mantissa.value())
  claim if sign_of(x) == sign_of(y) and lead != 0 {
    sign_of(magnitude(x) - magnitude(y)) == sign_of(lead)
  }

  units_keep_sign(a, low)
  units_keep_sign(b, low)
  meaning.length_decides_fit(x, length_of(y))
  meaning.length_decides_fit(y, length_of(x))
}

spec fn is_root(root: Int, n: Int) -> Bool {
  if n == 0 { root == 0 } else { -root < n - root * root <= root }
}

proof fn root_is_half_as_long(root: Int, n: Int) {
  require is_root(root, n), n != 0
  claim 2 * length_of(root) - 2 <= length_of(n) <= 2 * length_of(root)

  size = length_of(root)
  (least, most) = (power_of_three(size - 1), power_of_three(size))
  meaning.powers_multiply(size - 1, size - 1)
  product_grows(least, least, 2 * root - 1, 2 * root - 1)
  product_grows(2 * root + 1, 2 * root + 1, most, most)
  meaning.length_decides_fit(n, 2 * size)
  meaning.length_decides_fit(n, max(0, 2 * size - 3))
}

proof fn root_is_in_range(x: Float, exponent: Int, root: Int) {
  require 2 * exponent <= x.exponent, is_root(root, x.in_units(2 * exponent))
  claim is_in_range(root, exponent)

  units_keep_sign(x, 2 * exponent)
  if root != 0 { root_is_half_as_long(root, x.in_units(2 * exponent)) }
}
