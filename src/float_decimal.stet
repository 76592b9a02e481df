// Reads decimal text, first as the exact number that it spells, and then as a float.

part of float

// The number digits × 10^exponent. "-1.25" has the digits -125 and the exponent -2.
internal data DecimalNumber { digits: Integer, exponent: Int }

// The same number as a fraction. A power counts as 1 if its exponent is negative.
internal spec fn DecimalNumber.numerator(self) -> Int { @digits.value() * Int(10).power(@exponent) }

internal spec fn DecimalNumber.denominator(self) -> Int { Int(10).power(-@exponent) }

// Says whether the number's leading trit is at that place or above.
internal spec fn DecimalNumber.reaches(self, place: Int) -> Bool {
  quotient_reaches(@numerator(), @denominator(), 0, place)
}

// A decimal is refused and rounded just as the quotient of its fraction is.
spec fn DecimalNumber.is_in_range(self) -> Bool {
  is_quotient_in_range(@numerator(), @denominator(), 0)
}

spec fn DecimalNumber.rounds_to(self, x: Float, precision: Int) -> Bool {
  x.is_quotient(@numerator(), @denominator(), 0, precision)
}

internal fn DecimalNumber.parse(text: Str) -> DecimalNumber fails ParseError {
  claim if parsed_int(text) is some(n) {
    succeeds and result.digits.value() == n and result.exponent == 0
  }

  (is_negative, start) = read_sign(text, 0)
  Written { digits, exponent } = read_float(text, start, decimal_digits, decimal_marker)
  DecimalNumber { digits: Integer.from_digits(digits, is_negative), exponent }
}

// Reads text such as "-1.25" or "6.02e23", and rounds it as the arithmetic does.
pub fn Float.parse_decimal(text: Str, precision: Precision) -> Float
    fails ParseError | ExponentOutOfRange {
  claim if DecimalNumber.parse(text) returns number {
    fails == not number.is_in_range() and if succeeds { number.rounds_to(result, precision) }
  }

  Float.from_decimal(DecimalNumber.parse(text), precision)
}

fn Float.from_decimal(number: DecimalNumber, precision: Precision) -> Float
    fails ExponentOutOfRange {
  claim fails == not number.is_in_range()
  claim if succeeds { number.rounds_to(result, precision) }

  if number.digits.is_zero() { return Float.zero() }
  if number.side_outside(-max_place, max_place, precision) is not none {
    fail ExponentOutOfRange {}
  }

  number.round(precision)
}

// The caller has to try `side_outside` first, which refuses an exponent that would overflow here.
internal inline fn DecimalNumber.round(self, precision: Precision) -> Float
    fails ExponentOutOfRange {
  proved require @digits.value() != 0
  claim fails == not @is_in_range()
  claim if succeeds { @rounds_to(result, precision) }

  decimal_if_short(self, precision) else rounded_decimal(self, precision)
}

fn rounded_decimal(number: DecimalNumber, precision: Precision) -> Float fails ExponentOutOfRange {
  proved require number.digits.value() != 0
  claim fails == not number.is_in_range()
  claim if succeeds { number.rounds_to(result, precision) }

  LeadingTrits { trits, exponent } = number.leading_trits(precision)
  spec (quotient, a, b) = (trits.value(), number.numerator(), number.denominator())
  proof scaled_quotient_keeps_place(quotient, a, -exponent, b, -max_place)
  proof scaled_quotient_keeps_place(quotient, a, -exponent, b, max_place + 1)
  rounded = Float.rounded(trits, exponent, precision)
  proof scaled_quotient_rounds_once(rounded, quotient, a, -exponent, b, precision)
  rounded
}

// `estimated_place` is at most this far from the place of the leading trit. `trits_for` can be 2
// out, and the digits' length only gives their size to within a trit.
const max_place_error = 3

inline fn DecimalNumber.estimated_place(self) -> Int {
  @digits.trit_count() + scaling.trits_for(@exponent)
}

// The multiple of 3^exponent that's nearest to a number is trits × 3^exponent.
data LeadingTrits { trits: Integer, exponent: Int }

// Works out at least that many trits.
inline fn DecimalNumber.leading_trits(self, count: Precision) -> LeadingTrits {
  claim length_of(result.trits.value()) >= count
  claim is_nearest(
    result.trits.value(),
    @numerator() * power_of_three(-result.exponent),
    @denominator() * power_of_three(result.exponent),
  )

  exponent = @estimated_place() - max_place_error - count
  trits = scaling.nearest(@digits, -exponent, @exponent)
  if trits.trit_count() < count { panic("the extra trits cover the estimate's error") }
  LeadingTrits { trits, exponent }
}

internal type Side = below | above

// Says on which side of the places `low..=high` the leading trit is, so that a number that's
// outside them needn't be worked out in full. Returns none if it's inside. It may also do so for
// one that's just outside, at a precision that's cheap enough for the caller to find that out by
// rounding.
internal inline fn DecimalNumber.side_outside(
  self,
  low: Int,
  high: Int,
  precision: Precision,
) -> Side? {
  proved require @digits.value() != 0, low <= 0 <= high
  claim if result is some(:above) { @reaches(high + 1) }
  claim if result is some(:below) { not @reaches(low) and not @reaches(high + 1) }

  // Ten is more than 3^2, so the exponent moves the leading trit at least this far. That settles
  // every exponent that's too long for the estimate.
  moved = 2 * i128(@exponent)
  proof far_decimal_is_outside(self, low, high)
  if moved > high { return :above }
  if @digits.trit_count() + moved <= low { return :below }

  // Finding the leading trit first is wasted on a number that's inside. That hardly counts beside a
  // large precision, but at a cheap one it's only done if the number has to be outside.
  estimate = @estimated_place()
  (at_least, at_most) = (estimate - max_place_error, estimate + max_place_error)
  may_be_outside = at_least < low or at_most > high
  must_be_outside = at_most < low or at_least > high
  is_worth_finding = must_be_outside or (may_be_outside and precision > cheap_precision)
  if not is_worth_finding { return none }

  leading = @leading_trits(1)
  place = leading.exponent + leading.trits.trit_count() - 1
  spec (quotient, a, b) = (leading.trits.value(), @numerator(), @denominator())
  proof scaled_quotient_keeps_place(quotient, a, -leading.exponent, b, low)
  proof scaled_quotient_keeps_place(quotient, a, -leading.exponent, b, high + 1)
  if place > high { :above } else if place < low { :below } else { none }
}
