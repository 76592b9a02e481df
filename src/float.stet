// Floats of any precision. Each operation finds the exact answer's leading trits and drops the
// rest. That rounds to nearest, since the dropped trits are worth less than half of the last one
// kept.

part float_text

import ./block { Trit }
import ./integer { DivisionByZero, Integer, NegativeRoot }
import ./notation {
  Notation, ParseError, decimal_digits, read_float, read_sign, trit_symbols_of, write_float,
}
import ./scaling

// The limit on the place of a float's leading trit. It's the largest number of 39 trits, which is
// the widest that leaves room to add two places in an Int.
pub const max_place = 2_026_277_576_509_488_133

// How many digits an operation keeps, counting from the leading one.
pub type Precision = Size where it >= 1

// The value is mantissa × 3^exponent. The mantissa never ends in 0, and zero's exponent is 0, so
// `==` compares values.
pub type Float { pub readonly mantissa: Integer, pub readonly exponent: Int }

pub Float is Equal

// There are no infinities, and a result that's too small doesn't become zero.
pub data ExponentOutOfRange {}

pub ExponentOutOfRange is Shown {
  fn text(self) -> Text { "the exponent doesn't fit in 39 trits" }
}

// Returns exactly mantissa × 3^exponent.
pub fn Float.new(take mantissa: Integer, exponent: Int) -> Float fails ExponentOutOfRange {
  if mantissa.is_zero() { return Float.zero() }
  if (i128(exponent) + mantissa.trit_count() - 1).abs() > max_place { fail ExponentOutOfRange {} }
  normalized(mantissa, exponent)
}

fn normalized(take mantissa: Integer, exponent: Int) -> Float {
  zeros = mantissa.trailing_zeros() else return Float.zero()
  if zeros == 0 { return Float { mantissa, exponent } }
  Float { mantissa: mantissa.shift_right(zeros), exponent: exponent + zeros }
}

pub fn Float.zero() -> Float { Float { mantissa: Integer.zero(), exponent: 0 } }

pub fn Float.from_integer(take n: Integer) -> Float { normalized(n, 0) }

pub fn Float.from_int(n: Int) -> Float { Float.from_integer(Integer.from_int(n)) }

// Drops the fraction, which gives the nearest integer. Returns none if that has more than `width`
// trits, since a short float can stand for an integer that no memory would hold.
pub fn Float.to_integer(self, width: Size) -> Integer? {
  if @is_zero() or @leading_place() < 0 { return Integer.zero() }
  if @leading_place() >= width { return none }
  if @exponent >= 0 { @mantissa.shift_left(@exponent) } else { @mantissa.shift_right(-@exponent) }
}

// Keeps the leading trits, and drops the rest.
pub fn Float.round(self, precision: Precision) -> Float {
  excess = @mantissa.trit_count() - precision
  if excess > 0 {
    normalized(@mantissa.shift_right(excess), @exponent + excess)
  } else {
    self
  }
}

pub fn Float.is_zero(self) -> Bool { @mantissa.is_zero() }

pub fn Float.sign(self) -> Trit { @mantissa.sign() }

pub fn Float.negate(self) -> Float { Float { mantissa: @mantissa.negate(), exponent: @exponent } }

pub fn Float.abs(self) -> Float { Float { mantissa: @mantissa.abs(), exponent: @exponent } }

// Returns -1, 0 or 1 as this number is less than the other, equal to it or greater.
pub fn Float.compare(self, other: Float) -> Trit {
  if @sign() != other.sign() { return (@sign() - other.sign()).sign() }

  lead = @leading_place() - other.leading_place()
  if lead != 0 { return @sign() * lead.sign() }

  exponent = min(@exponent, other.exponent)
  @mantissa_at(exponent).compare(other.mantissa_at(exponent))
}

// The leading trit is worth 3 to this power.
fn Float.leading_place(self) -> Int { @exponent + @mantissa.trit_count() - 1 }

// Returns the mantissa that gives the same value with a lower exponent.
fn Float.mantissa_at(self, exponent: Int) -> Integer { @mantissa.shift_left(@exponent - exponent) }

pub fn Float.add(self, other: Float, precision: Precision) -> Float fails ExponentOutOfRange {
  if other.is_zero() or other.is_lost_beside(self, precision) { return @round(precision) }
  if @is_zero() or @is_lost_beside(other, precision) { return other.round(precision) }

  exponent = min(@exponent, other.exponent)
  Float(@mantissa_at(exponent).add(other.mantissa_at(exponent)), exponent).round(precision)
}

// Says whether all of this number's trits lie below both the other's and those that will be kept.
// Then adding them makes no carry, and they'd all be dropped again, so a huge gap costs nothing.
fn Float.is_lost_beside(self, other: Float, precision: Precision) -> Bool {
  last_kept = other.leading_place() - precision + 1
  not other.is_zero() and @leading_place() < min(other.exponent, last_kept)
}

pub fn Float.subtract(self, other: Float, precision: Precision) -> Float fails ExponentOutOfRange {
  @add(other.negate(), precision)
}

pub fn Float.multiply(self, other: Float, precision: Precision) -> Float fails ExponentOutOfRange {
  Float(@mantissa.multiply(other.mantissa), @exponent + other.exponent).round(precision)
}

// A quotient such as 1/2 is exactly halfway between two floats, and goes to the one nearer zero.
pub fn Float.divide(self, divisor: Float, precision: Precision) -> Float
    fails DivisionByZero | ExponentOutOfRange {
  // This gives the integer quotient at least `precision` trits. Rounding it again does no harm,
  // since in balanced ternary two roundings give the same as one.
  shift = max(0, precision + divisor.mantissa.trit_count() - @mantissa.trit_count())
  quotient = @mantissa.shift_left(shift).divide(divisor.mantissa).quotient
  Float(quotient, @exponent - shift - divisor.exponent).round(precision)
}

pub fn Float.sqrt(self, precision: Precision) -> Float fails NegativeRoot {
  // This gives the integer root at least `precision` trits, and leaves an even exponent.
  wanted = @exponent - max(0, 2 * precision - @mantissa.trit_count())
  exponent = wanted.floor_div(2)
  normalized(@mantissa_at(2 * exponent).sqrt_nearest().root, exponent).round(precision)
}
