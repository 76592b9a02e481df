// Floats of any precision. Each operation finds the exact answer's leading trits and drops the
// rest. That rounds to nearest, since the dropped trits are worth less than half of the last one
// kept.

part float_decimal, float_shortcuts, float_text, proofs/float, proofs/rounding

import ./block { Trit }
import ./integer { DivisionByZero, Integer, NegativeRoot }
import ./meaning {
  are_equal, fits_in, is_nearest, is_shortened, length_of, magnitude, power_of_three, sign_of,
}
import ./notation {
  Notation, ParseError, Written, decimal_digits, read_float, read_sign, trit_symbols_of,
  write_float,
}
import ./scaling

// The limit on the place of a float's leading trit. It's the largest number of 39 trits, which is
// the widest that leaves room to add two places in an Int.
pub const max_place = 2_026_277_576_509_488_133

// How many digits an operation keeps, counting from the leading one.
pub type Precision = Size where it >= 1

// The value is mantissa × 3^exponent. The mantissa never ends in 0, and zero's exponent is 0, so
// `==` compares values.
pub type Float { pub readonly mantissa: Integer, pub readonly exponent: Int }
  claim if @mantissa.value() == 0 { @exponent == 0 } else { @mantissa.value() % 3 != 0 }
  claim is_in_range(@mantissa.value(), @exponent)

pub Float is Equal

// The place of the leading trit of n × 3^exponent.
internal spec fn place_of(n: Int, exponent: Int) -> Int { exponent + length_of(n) - 1 }

internal spec fn leading_place_of(x: Float) -> Int { place_of(x.mantissa.value(), x.exponent) }

spec fn is_in_range(n: Int, exponent: Int) -> Bool { n == 0 or fits_in(place_of(n, exponent), 39) }

// Says whether the leading trit of a / b × 3^exponent is at that place or above, which takes more
// than half of 3^place. Exactly half is a tie, and goes toward zero.
internal spec fn quotient_reaches(a: Int, b: Int, exponent: Int, place: Int) -> Bool {
  2 * magnitude(a) * power_of_three(exponent - place)
    > magnitude(b) * power_of_three(place - exponent)
}

spec fn is_quotient_in_range(a: Int, b: Int, exponent: Int) -> Bool {
  a == 0
    or (quotient_reaches(a, b, exponent, -max_place)
      and not quotient_reaches(a, b, exponent, max_place + 1))
}

// How many times 3^place goes into the float, for a place that isn't above its exponent.
pub spec fn Float.in_units(self, place: Int) -> Int {
  @mantissa.value() * power_of_three(@exponent - place)
}

pub spec fn Float.is_exactly(self, n: Int, exponent: Int) -> Bool {
  (n == 0 or @exponent >= exponent) and @in_units(exponent) == n
}

// Says whether the float is n × 3^exponent with all but its leading trits dropped. That makes it a
// multiple of the last place that's kept, and off by less than half of that place.
pub spec fn Float.is_rounded(self, n: Int, exponent: Int, precision: Int) -> Bool {
  dropped = max(0, length_of(n) - precision)
  (n == 0 or @exponent >= exponent + dropped) and fits_in(n - @in_units(exponent), dropped)
}

// The place of the last trit that's kept, for a float that isn't zero.
internal spec fn Float.last_place(self, precision: Int) -> Int {
  place_of(@mantissa.value(), @exponent) - precision + 1
}

// Says whether the float has no more than that many trits, and is the multiple of its last place
// that's nearest to a / b × 3^exponent. A power of three counts as 1 if its exponent is negative.
pub spec fn Float.is_quotient(self, a: Int, b: Int, exponent: Int, precision: Int) -> Bool {
  if a == 0 { return @mantissa.value() == 0 }

  last = @last_place(precision)
  @mantissa.value() != 0
    and last <= @exponent
    and is_nearest(
      @in_units(last),
      a * power_of_three(exponent - last),
      b * power_of_three(last - exponent),
    )
}

// The same for the square root of n × 3^exponent. If the float is k of its last place, that number
// lies between the squares of k - ½ and k + ½.
pub spec fn Float.is_root_of(self, n: Int, exponent: Int, precision: Int) -> Bool {
  if n == 0 { return @mantissa.value() == 0 }

  last = @last_place(precision)
  (below, above) = (2 * @in_units(last) - 1, 2 * @in_units(last) + 1)
  unit = power_of_three(2 * last - exponent)
  @mantissa.value() > 0
    and last <= @exponent
    and below * below * unit < 4 * n * power_of_three(exponent - 2 * last) < above * above * unit
}

// There are no infinities, and a result that's too small doesn't become zero.
pub data ExponentOutOfRange {}

pub ExponentOutOfRange is Shown {
  fn text(self) -> Text { "the exponent doesn't fit in 39 trits" }
}

// Returns exactly mantissa × 3^exponent.
pub fn Float.new(take mantissa: Integer, exponent: Int) -> Float fails ExponentOutOfRange {
  claim fails == not is_in_range(mantissa.value(), exponent)
  claim if succeeds { result.is_exactly(mantissa.value(), exponent) }

  if mantissa.is_zero() { return Float.zero() }
  if (i128(exponent) + mantissa.trit_count() - 1).abs() > max_place { fail ExponentOutOfRange {} }
  normalized(mantissa, exponent)
}

fn normalized(take mantissa: Integer, exponent: Int) -> Float {
  proved require is_in_range(mantissa.value(), exponent)
  claim result.is_exactly(mantissa.value(), exponent)

  zeros = mantissa.trailing_zeros() else return Float.zero()
  if zeros == 0 { return Float { mantissa, exponent } }
  shorter = mantissa.shift_right(zeros)
  proof dropping_zeros_is_exact(shorter.value(), mantissa.value(), zeros)
  Float { mantissa: shorter, exponent: exponent + zeros }
}

pub fn Float.zero() -> Float {
  claim result.mantissa.value() == 0

  Float { mantissa: Integer.zero(), exponent: 0 }
}

pub fn Float.from_integer(take n: Integer) -> Float {
  claim result.is_exactly(n.value(), 0)

  proof integer.length_is_a_size(n)
  normalized(n, 0)
}

pub fn Float.from_int(n: Int) -> Float {
  claim result.is_exactly(n, 0)

  Float.from_integer(Integer.from_int(n))
}

// Drops the fraction, which gives the nearest integer. Returns none if that has more than `width`
// trits, since a short float can stand for an integer that no memory would hold.
pub fn Float.to_integer(self, width: Size) -> Integer? {
  claim (result is none)
    == (@mantissa.value() != 0 and place_of(@mantissa.value(), @exponent) >= width)
  claim if result is some(n) { is_shortened(n.value(), @in_units(0), max(0, -@exponent)) }

  proof meaning.length_decides_fit(@mantissa.value(), max(0, -@exponent))
  if @is_zero() or @leading_place() < 0 { return Integer.zero() }
  if @leading_place() >= width { return none }
  if @exponent >= 0 { @mantissa.shift_left(@exponent) } else { @mantissa.shift_right(-@exponent) }
}

// Keeps the leading trits, and drops the rest.
pub fn Float.round(self, precision: Precision) -> Float {
  claim result.is_rounded(@mantissa.value(), @exponent, precision)

  excess = @mantissa.trit_count() - precision
  if excess <= 0 { return self }

  kept = @mantissa.shift_right(excess)
  proof meaning.dropping_shortens(kept.value(), @mantissa.value(), excess)
  rounded = normalized(kept, @exponent + excess)
  proof units_get_smaller(rounded, @exponent + excess, excess)
  rounded
}

pub fn Float.is_zero(self) -> Bool {
  claim result == (@mantissa.value() == 0)

  @mantissa.is_zero()
}

pub fn Float.sign(self) -> Trit {
  claim result == sign_of(@mantissa.value())

  @mantissa.sign()
}

pub fn Float.negate(self) -> Float {
  claim result.exponent == @exponent and result.mantissa.value() == -@mantissa.value()
  claim result.mantissa.has_swapped_masks(@mantissa)

  Float { mantissa: @mantissa.negate(), exponent: @exponent }
}

pub fn Float.abs(self) -> Float {
  claim result.exponent == @exponent and result.mantissa.value() == magnitude(@mantissa.value())

  Float { mantissa: @mantissa.abs(), exponent: @exponent }
}

// Returns -1, 0 or 1 as this number is less than the other, equal to it or greater.
pub fn Float.compare(self, other: Float) -> Trit {
  spec low = min(@exponent, other.exponent)

  claim result == sign_of(@in_units(low) - other.in_units(low))

  proof leading_places_give_order(self, other)
  if @sign() != other.sign() { return (@sign() - other.sign()).sign() }

  lead = @leading_place() - other.leading_place()
  if lead != 0 { return @sign() * lead.sign() }

  exponent = min(@exponent, other.exponent)
  @mantissa_at(exponent).compare(other.mantissa_at(exponent))
}

// Two floats with the same value are equal.
pub proof fn float_has_one_form(a: Float, b: Float) {
  spec low = min(a.exponent, b.exponent)

  claim (a == b) == (a.in_units(low) == b.in_units(low))

  integer.integer_has_one_form(a.mantissa, b.mantissa)
}

// The leading trit is worth 3 to this power.
internal fn Float.leading_place(self) -> Int {
  claim result == place_of(@mantissa.value(), @exponent)

  @exponent + @mantissa.trit_count() - 1
}

// Returns the mantissa that gives the same value with a lower exponent.
internal fn Float.mantissa_at(self, exponent: Int) -> Integer {
  claim result.value() == @in_units(exponent)

  @mantissa.shift_left(@exponent - exponent)
}

pub fn Float.add(self, other: Float, precision: Precision) -> Float fails ExponentOutOfRange {
  spec low = min(@exponent, other.exponent)
  spec sum = @in_units(low) + other.in_units(low)

  claim fails == not is_in_range(sum, low)
  claim if succeeds { result.is_rounded(sum, low, precision) }

  if other.is_zero() or other.is_lost_beside(self, precision) {
    rounded = @round(precision)
    proof lost_term_changes_nothing(rounded, self, other, precision)
    return rounded
  }

  if @is_zero() or @is_lost_beside(other, precision) {
    rounded = other.round(precision)
    proof lost_term_changes_nothing(rounded, other, self, precision)
    return rounded
  }

  exponent = min(@exponent, other.exponent)
  Float.rounded(@mantissa_at(exponent).add(other.mantissa_at(exponent)), exponent, precision)
}

// Returns mantissa × 3^exponent, with only its leading trits.
inline fn Float.rounded(take mantissa: Integer, exponent: Int, precision: Precision) -> Float
    fails ExponentOutOfRange {
  claim fails == not is_in_range(mantissa.value(), exponent)
  claim if succeeds { result.is_rounded(mantissa.value(), exponent, precision) }

  exact = Float(mantissa, exponent)
  rounded = exact.round(precision)
  proof zeros_change_nothing(rounded, exact, exponent, precision)
  rounded
}

// Says whether all of this number's trits lie below both the other's and those that will be kept.
// Then adding them makes no carry, and they'd all be dropped again, so a huge gap costs nothing.
fn Float.is_lost_beside(self, other: Float, precision: Precision) -> Bool {
  last_kept = other.leading_place() - precision + 1
  not other.is_zero() and @leading_place() < min(other.exponent, last_kept)
}

pub fn Float.subtract(self, other: Float, precision: Precision) -> Float fails ExponentOutOfRange {
  spec low = min(@exponent, other.exponent)
  spec difference = @in_units(low) - other.in_units(low)

  claim fails == not is_in_range(difference, low)
  claim if succeeds { result.is_rounded(difference, low, precision) }

  @add(other.negate(), precision)
}

pub fn Float.multiply(self, other: Float, precision: Precision) -> Float fails ExponentOutOfRange {
  spec product = @mantissa.value() * other.mantissa.value()

  claim fails == not is_in_range(product, @exponent + other.exponent)
  claim if succeeds {
    result.is_rounded(product, @exponent + other.exponent, precision)
  }

  Float.rounded(@mantissa.multiply(other.mantissa), @exponent + other.exponent, precision)
}

// A quotient such as 1/2 is exactly halfway between two floats, and goes to the one nearer zero.
pub fn Float.divide(self, divisor: Float, precision: Precision) -> Float
    fails DivisionByZero | ExponentOutOfRange {
  spec a = @mantissa.value()
  spec b = divisor.mantissa.value()
  spec lead = place_of(a, @exponent) - place_of(b, divisor.exponent)

  claim (fails DivisionByZero) == (b == 0)
  claim if b != 0 {
    fails == not is_quotient_in_range(a, b, @exponent - divisor.exponent)
  }

  // The quotient's leading place is within one of `lead`.
  claim if fails ExponentOutOfRange(_) { a != 0 and magnitude(lead) >= max_place }
  claim if succeeds {
    result.is_quotient(a, b, @exponent - divisor.exponent, precision)
  }

  // Dividing can take as much memory as the precision, which these answers don't need.
  if divisor.is_zero() { fail DivisionByZero {} }
  if @is_zero() { return self }

  exponent = @exponent - divisor.exponent
  proof lengths_bound_quotient(a, b, exponent, max_place + 1)
  proof lengths_bound_quotient(a, b, exponent, -max_place)
  if precision > cheap_precision
      and (@quotient_reaches_place(divisor, max_place + 1)
        or not @quotient_reaches_place(divisor, -max_place)) {
    fail ExponentOutOfRange {}
  }

  quotient_if_whole(@mantissa, divisor.mantissa, exponent, precision)
    else rounded_quotient(@mantissa, divisor.mantissa, exponent, precision)
}

// Returns dividend / divisor × 3^exponent, rounded.
inline fn rounded_quotient(
  dividend: Integer,
  divisor: Integer,
  exponent: Int,
  precision: Precision,
) -> Float fails ExponentOutOfRange {
  spec a = dividend.value()
  spec b = divisor.value()

  proved require a != 0, b != 0
  claim fails == not is_quotient_in_range(a, b, exponent)
  claim if succeeds { result.is_quotient(a, b, exponent, precision) }

  // This gives the integer quotient at least `precision` trits. Rounding it again does no harm,
  // since in balanced ternary two roundings give the same as one.
  shift = max(0, precision + divisor.trit_count() - dividend.trit_count())
  quotient = dividend.shift_left(shift).divide_by_nonzero(divisor).quotient
  proof shifted_quotient_has_length(quotient.value(), a, shift, b)
  proof quotient_keeps_range(quotient.value(), a, shift, b, exponent)
  rounded = Float.rounded(quotient, exponent - shift, precision)
  proof quotient_rounds_once(rounded, quotient.value(), a, shift, b, exponent, precision)
  rounded
}

// Says whether the leading trit of self / divisor is at that place or above, without dividing.
fn Float.quotient_reaches_place(self, divisor: Float, place: Int) -> Bool {
  spec a = @mantissa.value()
  spec b = divisor.mantissa.value()

  proved require a != 0, b != 0
  claim result == quotient_reaches(a, b, @exponent - divisor.exponent, place)

  proof lengths_bound_quotient(a, b, @exponent - divisor.exponent, place)
  lead = @leading_place() - divisor.leading_place()
  if not (place - 1 <= lead <= place) { return lead > place }

  shift = @exponent - divisor.exponent - place
  twice = @mantissa.add(@mantissa).abs().shift_left(max(0, shift))
  twice.compare(divisor.mantissa.abs().shift_left(max(0, -shift))) > 0
}

pub fn Float.sqrt(self, precision: Precision) -> Float fails NegativeRoot {
  claim fails == (@mantissa.value() < 0)
  claim if succeeds { result.is_root_of(@mantissa.value(), @exponent, precision) }

  // As in `divide`, these come first.
  if @sign() < 0 { fail NegativeRoot {} }
  if @is_zero() { return self }

  @root_if_exact(precision) else @rounded_root(precision)
}

inline fn Float.rounded_root(self, precision: Precision) -> Float {
  proved require @mantissa.value() > 0
  claim result.is_root_of(@mantissa.value(), @exponent, precision)

  // This gives the integer root at least `precision` trits, and leaves an even exponent.
  wanted = @exponent - max(0, 2 * precision - @mantissa.trit_count())
  exponent = wanted.floor_div(2)
  root = integer.nearest_root(@mantissa_at(2 * exponent)).root
  proof root_is_in_range(self, exponent, root.value())
  exact = normalized(root, exponent)
  rounded = exact.round(precision)
  proof zeros_change_nothing(rounded, exact, exponent, precision)
  proof root_rounds_once(rounded, exact.in_units(exponent), exponent, self, precision)
  rounded
}
