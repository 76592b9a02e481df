// Reads decimal text, first as the exact number that it spells, and then as a float.

part of float

// The number digits × 10^exponent. "-1.25" has the digits -125 and the exponent -2.
internal data DecimalNumber { digits: Integer, exponent: Int }

// The same number as a fraction. A power counts as 1 if its exponent is negative.
internal spec fn DecimalNumber.numerator(self) -> Int { @digits.value() * Int(10).power(@exponent) }

internal spec fn DecimalNumber.denominator(self) -> Int { Int(10).power(-@exponent) }

// A decimal is refused and rounded just as the quotient of its fraction is.
spec fn DecimalNumber.is_in_range(self) -> Bool {
  is_quotient_in_range(@numerator(), @denominator(), 0)
}

spec fn DecimalNumber.rounds_to(self, x: Float, precision: Int) -> Bool {
  x.is_quotient(@numerator(), @denominator(), 0, precision)
}

internal fn DecimalNumber.parse(text: Str) -> DecimalNumber fails ParseError {
  claim if parsed_int(text) is some(n) {
    succeeds and result.digits.value() == n and result.exponent == 0
  }

  (is_negative, start) = read_sign(text, 0)
  Written { digits, exponent } = read_float(text, start, decimal_digits, decimal_marker)
  DecimalNumber { digits: Integer.from_digits(digits, is_negative), exponent }
}

// Reads text such as "-1.25" or "6.02e23", and rounds it as the arithmetic does.
pub fn Float.parse_decimal(text: Str, precision: Precision) -> Float
    fails ParseError | ExponentOutOfRange {
  claim if DecimalNumber.parse(text) returns number {
    fails == not number.is_in_range() and if succeeds { number.rounds_to(result, precision) }
  }

  Float.from_decimal(DecimalNumber.parse(text), precision)
}

internal fn Float.from_decimal(number: DecimalNumber, precision: Precision) -> Float
    fails ExponentOutOfRange {
  claim fails == not number.is_in_range()
  claim if succeeds { number.rounds_to(result, precision) }

  if number.digits.is_zero() { return Float.zero() }
  proof integer.length_is_a_size(number.digits)
  proof if magnitude(number.exponent) > max_place {
    far_power_is_out_of_range(number.digits.value(), number.exponent)
  }

  if not (-max_place <= number.exponent <= max_place) { fail ExponentOutOfRange {} }

  // Rounding never moves the leading trit, so this fails just when the full answer would.
  if needs_range_check(number, precision, -max_place, max_place) { _ = rounded_decimal(number, 1) }

  decimal_if_short(number, precision) else rounded_decimal(number, precision)
}

// Says whether to find the leading trit of the number before the others, in case its place is
// outside `low..=high`. That's wasted if it's inside, so a doubt only counts at a large precision.
internal fn needs_range_check(
  number: DecimalNumber,
  precision: Precision,
  low: Int,
  high: Int,
) -> Bool {
  // This is within three of the place.
  estimate = number.digits.trit_count() + scaling.trits_for(number.exponent)
  margin = if precision > cheap_precision { 3 } else { -3 }
  not (low + margin <= estimate <= high - margin)
}

fn rounded_decimal(number: DecimalNumber, precision: Precision) -> Float fails ExponentOutOfRange {
  proved require number.digits.value() != 0
  claim fails == not number.is_in_range()
  claim if succeeds { number.rounds_to(result, precision) }

  // The extra trits cover the error in `trits_for`.
  threes = precision + 3 - number.digits.trit_count() - scaling.trits_for(number.exponent)
  scaled = scaling.nearest(number.digits, threes, number.exponent)
  if scaled.trit_count() < precision { panic("the extra trits cover the estimate's error") }

  spec (quotient, a, b) = (scaled.value(), number.numerator(), number.denominator())
  proof scaled_quotient_keeps_range(quotient, a, threes, b)
  rounded = Float.rounded(scaled, -threes, precision)
  proof scaled_quotient_rounds_once(rounded, quotient, a, threes, b, precision)
  rounded
}
