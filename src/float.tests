import big
import ./reference { Sample, nearest, power, to_big }

data FloatSample { mantissa: Sample, exponent: i8 }

fn FloatSample.float(self) -> Float { Float(@mantissa.integer(), @exponent) }

type TestPrecision = Int where 1 <= it <= 150

// An exact value. The denominator is positive.
data Fraction { numerator: big.Integer, denominator: big.Integer }

fn fraction_of(x: Float) -> Fraction {
  Fraction { numerator: to_big(x.mantissa), denominator: power(3, 0) }.scaled(3, x.exponent)
}

fn Fraction.scaled(self, base: Int, exponent: Int) -> Fraction {
  Fraction {
    numerator: @numerator.mul(power(base, max(exponent, 0))),
    denominator: @denominator.mul(power(base, max(-exponent, 0))),
  }
}

fn Fraction.compare(self, other: Fraction) -> Int {
  @numerator.mul(other.denominator).compare(other.numerator.mul(@denominator))
}

fn Fraction.nearest(self) -> big.Integer { nearest(@numerator, @denominator) }

// Checks that x is the nearest multiple of a power of three to the exact value, and that the power
// is the least at which that multiple fits in `precision` trits.
fn expect_rounded(x: Float, exact: Fraction, precision: Precision) {
  expect x.is_zero() == exact.numerator.is_zero()
  if x.is_zero() { return }

  last_place = x.leading_place() - precision + 1
  expect x.mantissa.trit(0) != 0 and x.exponent >= last_place
  expect to_big(x.mantissa_at(last_place)) == exact.scaled(3, -last_place).nearest()
  expect exact.scaled(3, 1 - last_place).nearest().abs().mul_int(2).compare(power(3, precision)) > 0
}

test "dropping digits rounds to nearest" (x: FloatSample, precision: TestPrecision, more: u8) {
  value = x.float()
  expect_rounded(value.round(precision), fraction_of(value), precision)
  expect value.round(precision + more).round(precision) == value.round(precision)
}

test "a value has only one form" (x: FloatSample, zeros: u8) {
  expect Float(x.mantissa.integer().shift_left(zeros), Int(x.exponent) - zeros) == x.float()
}

test "floats are ordered by their values" (x: FloatSample, y: FloatSample, kept: TestPrecision) {
  (a, b) = (x.float(), each(y.float(), x.float().round(kept), x.float().negate(), x.float().abs()))
  expect a.compare(b) == fraction_of(a).compare(fraction_of(b))
}

test "a float gives the nearest integer, if that fits" (x: FloatSample, width: u8) {
  rounded = fraction_of(x.float()).nearest()
  fits = rounded.abs().mul_int(2).compare(power(3, width)) < 0
  expect x.float().to_integer(width).map(n => to_big(n)) == if fits { some(rounded) } else { none }
}

fn power_of_three(exponent: Int) -> Float { Float(Integer.from_int(1), exponent) }

expect Float.from_int(5).round(1) == Float.from_int(9)
expect power_of_three(max_place).compare(power_of_three(-max_place)) == 1
expect power_of_three(max_place).to_integer(1 << 56) is none
expect power_of_three(-max_place).to_integer(9) == Integer.zero()
expect power_of_three(max_place + 1) fails ExponentOutOfRange {}
expect power_of_three(-max_place - 1) fails ExponentOutOfRange {}
expect Float(Integer.from_int(2), max_place) fails ExponentOutOfRange {}
expect Float(Integer.from_int(2), Int.max_value()) fails ExponentOutOfRange {}
expect Float(Integer.zero(), Int.min_value()) == Float.zero()

fn Fraction.add(self, other: Fraction) -> Fraction {
  Fraction {
    numerator: @numerator.mul(other.denominator).add(other.numerator.mul(@denominator)),
    denominator: @denominator.mul(other.denominator),
  }
}

fn Fraction.multiply(self, other: Fraction) -> Fraction {
  Fraction {
    numerator: @numerator.mul(other.numerator),
    denominator: @denominator.mul(other.denominator),
  }
}

fn Fraction.inverse(self) -> Fraction {
  Fraction { numerator: @denominator.mul_int(@numerator.sign()), denominator: @numerator.abs() }
}

fn expect_arithmetic(a: Float, b: Float, precision: Precision) {
  (x, y) = (fraction_of(a), fraction_of(b))
  expect_rounded(a.add(b, precision), x.add(y), precision)
  expect_rounded(a.subtract(b, precision), x.add(fraction_of(b.negate())), precision)
  expect_rounded(a.multiply(b, precision), x.multiply(y), precision)
  if b.is_zero() {
    expect a.divide(b, precision) fails DivisionByZero {}
  } else {
    expect_rounded(a.divide(b, precision), x.multiply(y.inverse()), precision)
  }
}

test "results are the exact ones, rounded" (x: FloatSample, y: FloatSample, kept: TestPrecision) {
  expect_arithmetic(x.float(), y.float(), kept)
}

test "ties and cancellation are rounded rightly" (x: FloatSample, kept: TestPrecision) {
  expect_arithmetic(x.float(), Float.from_int(2), kept)
  expect_arithmetic(x.float(), x.float().round(kept), kept)
}

test "every pair of tiny floats is rounded rightly" {
  for a in -13..=13 {
    for b in -5..=5 {
      for exponent in -4..=1 {
        for precision in 1..=3 {
          expect_arithmetic(Float.from_int(a), Float(Integer.from_int(b), exponent), precision)
        }
      }
    }
  }
}

test "a square root is the exact one, rounded" (x: FloatSample, precision: TestPrecision) {
  // The integer nearest to √n is (√4n + 1) / 2, rounded down. This has trits to spare.
  exact = fraction_of(x.float().abs()).scaled(9, 300)
  root = exact.nearest().mul_int(4).magnitude.sqrt().to_integer().add_int(1).shr(1)
  close = Fraction { numerator: root, denominator: power(3, 300) }
  expect_rounded(x.float().abs().sqrt(precision), close, precision)
}

test "the ends of the exponent's range" {
  (huge, tiny) = (power_of_three(max_place), power_of_three(-max_place))
  expect huge.add(tiny, 27) == huge and tiny.subtract(huge, 27) == huge.negate()
  expect Float.zero().add(tiny, 27) == tiny and tiny.add(Float.zero(), 27) == tiny
  expect huge.multiply(tiny, 27) == Float.from_int(1)
  expect huge.multiply(power_of_three(-1), 1).sqrt(9) == power_of_three(max_place / 2)
  expect huge.add(huge, 27) fails ExponentOutOfRange {}
  expect tiny.multiply(tiny, 27) fails ExponentOutOfRange {}
  expect huge.divide(tiny, 27) fails ExponentOutOfRange {}
}

expect Float.from_int(1).divide(Float.from_int(2), 4).mantissa.ternary() == "++++"
expect Float.from_int(-1).divide(Float.from_int(2), 4).mantissa.ternary() == "----"
expect Float.from_int(-4).sqrt(9) fails NegativeRoot {}

test "ternary text reads back exactly" (x: FloatSample, notation: Notation, far: i32) {
  value = each(x.float(), Float(x.mantissa.integer(), far))
  expect Float.parse_ternary(value.ternary(notation)) == value
}

test "the point goes where the exponent says" {
  (exponent, text) = each(
    (-12, "+.0-*3^-10"),
    (-11, "0.00000000+0-"),
    (-3, "0.+0-"),
    (-1, "+0.-"),
    (0, "+0-"),
    (9, "+0-000000000"),
    (10, "+.0-*3^12"),
  )

  expect "{Float(Integer.from_int(8), exponent)}" == text
  expect Float.parse_ternary(text) == Float(Integer.from_int(8), exponent)
}

expect Float.parse_ternary(".1") == power_of_three(-1)
expect Float.parse_ternary("T.*3^+02") == Float.from_int(-9)
expect Float.parse_ternary("+*3^{-max_place}").ternary(:letters) == "1*3^{-max_place}"
expect Float.parse_ternary("0.0*3^99999999999999999999") == Float.zero()
expect Float.parse_ternary("+*3^99999999999999999999") fails ExponentOutOfRange {}
expect Float.parse_ternary("+.+*3^{Int.min_value()}") fails ExponentOutOfRange {}
expect Float.parse_ternary(".") fails ParseError.missing_digit(1)
expect Float.parse_ternary("+*3^-") fails ParseError.missing_digit(5)
expect Float.parse_ternary("+.0.-") fails ParseError.unexpected_character(3)
expect Float.parse_ternary("-1.1") fails ParseError.unexpected_character(0)
