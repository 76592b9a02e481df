// Dividing, taking a root and reading a decimal all work out as many trits as the precision, even
// if the exact answer is short. These shortcuts find such an answer first, so that a huge precision
// costs it nothing. Each returns none if it doesn't apply, and otherwise what the main method
// would.

part of float

// Up to this many trits, working an answer out in full is too quick to be worth a shortcut.
const cheap_precision = 1000

// Says whether to look for an exact answer first, among numbers of this length. If so, the search
// adds little when it finds none. If not, the full answer is at most a few times that long.
fn is_generous(precision: Precision, length: Int) -> Bool {
  (precision - cheap_precision) / 4 > length
}

// Returns dividend / divisor × 3^exponent, rounded, if the division leaves no remainder. Three
// doesn't divide the divisor, so any other quotient has endless trits.
inline fn quotient_if_whole(
  dividend: Integer,
  divisor: Integer,
  exponent: Int,
  precision: Precision,
) -> Float? fails ExponentOutOfRange {
  spec a = dividend.value()
  spec b = divisor.value()

  proved require a != 0, b % 3 != 0
  claim if fails { not is_quotient_in_range(a, b, exponent) }
  claim if succeeds and result is some(x) {
    is_quotient_in_range(a, b, exponent) and x.is_quotient(a, b, exponent, precision)
  }

  size = dividend.trit_count()
  if not is_generous(precision, size) or size < divisor.trit_count() { return none }

  division = dividend.divide_by_nonzero(divisor)
  if not division.remainder.is_zero() { return none }

  spec exact = division.quotient.value()
  proof quotient_keeps_range(exact, a, 0, b, exponent)
  rounded = Float.rounded(division.quotient, exponent, precision)
  proof exact_quotient_rounds_once(rounded, exact, a, b, exponent, precision)
  rounded
}

// A mantissa isn't a multiple of three. So a root has endless trits unless the exponent is even and
// the mantissa is a square.
inline fn Float.root_if_exact(self, precision: Precision) -> Float? {
  proved require @mantissa.value() > 0
  claim if result is some(x) { x.is_root_of(@mantissa.value(), @exponent, precision) }

  if not is_generous(precision, @mantissa.trit_count()) or @exponent % 2 != 0 { return none }

  nearest = integer.nearest_root(@mantissa)
  if not nearest.remainder.is_zero() { return none }

  spec whole = nearest.root.value()
  proof root_is_in_range(self, @exponent / 2, whole)
  exact = normalized(nearest.root, @exponent / 2)
  proof exact_root_is_nearest(exact, whole, self, precision)
  exact
}

// Writes out the power of ten in full, if that's short beside the precision. The number is then an
// integer or a quotient, whose exact answer is found as any other is.
inline fn decimal_if_short(number: DecimalNumber, precision: Precision) -> Float?
    fails ExponentOutOfRange {
  proved require number.digits.value() != 0
  claim if fails { not number.is_in_range() }
  claim if succeeds and result is some(x) {
    number.is_in_range() and number.rounds_to(x, precision)
  }

  length = number.digits.trit_count() + scaling.trits_for(number.exponent).abs()
  if not is_generous(precision, length) { return none }

  if number.exponent >= 0 {
    spec n = number.numerator()
    proof quotient_keeps_range(n, n, 0, 1, 0)
    rounded = Float.rounded(scaling.nearest(number.digits, 0, number.exponent), 0, precision)
    proof exact_quotient_rounds_once(rounded, n, n, 1, 0, precision)
    return rounded
  }

  // Now that the power is known, dividing by it is quicker than the main method.
  power = scaling.nearest(Integer.from_int(1), 0, -number.exponent)
  proof meaning.powers_of_ten_are_known(-number.exponent)
  quotient_if_whole(number.digits, power, 0, precision)
    else rounded_quotient(number.digits, power, 0, precision)
}
