// The tests are in six groups: values and rounding, arithmetic, ternary text, decimal text, huge
// precisions, and the ends of the range.

import big
import ./reference {
  Fraction, Pattern, Sample, float_of, fraction_of, leading_at, patterned, power, to_big,
}

data FloatSample { mantissa: Sample, exponent: i8 }

fn FloatSample.float(self) -> Float { Float(@mantissa.integer(), @exponent) }

type TestPrecision = Int where 1 <= it <= 150

// Checks that x is the nearest multiple of a power of three to the exact value, and that the power
// is the least at which that multiple fits in `precision` trits.
fn expect_rounded(x: Float, exact: Fraction, precision: Precision) {
  expect x.is_zero() == exact.numerator.is_zero()
  if x.is_zero() { return }

  last_place = x.leading_place() - precision + 1
  expect x.mantissa.trit(0) != 0 and x.exponent >= last_place
  expect to_big(x.mantissa_at(last_place)) == exact.scaled(3, -last_place).nearest()
  expect exact.scaled(3, 1 - last_place).nearest().abs().mul_int(2).compare(power(3, precision)) > 0
}

// Values and rounding.

test "dropping digits rounds to nearest" (x: FloatSample, precision: TestPrecision, more: u8) {
  value = x.float()
  expect_rounded(value.round(precision), fraction_of(value), precision)
  expect value.round(precision + more).round(precision) == value.round(precision)
}

test "a value has only one form" (x: FloatSample, zeros: u8) {
  expect Float(x.mantissa.integer().shift_left(zeros), Int(x.exponent) - zeros) == x.float()
}

test "floats are ordered by their values" (x: FloatSample, y: FloatSample, kept: TestPrecision) {
  (a, b) = (x.float(), each(y.float(), x.float().round(kept), x.float().negate(), x.float().abs()))
  expect a.compare(b) == fraction_of(a).compare(fraction_of(b))
}

test "a float gives the nearest integer, if that fits" (x: FloatSample, width: u8) {
  rounded = fraction_of(x.float()).nearest()
  fits = rounded.abs().mul_int(2).compare(power(3, width)) < 0
  expect x.float().to_integer(width).map(n => to_big(n)) == if fits { some(rounded) } else { none }
}

expect Float.from_int(5).round(1) == Float.from_int(9)

// Arithmetic.

fn expect_arithmetic(a: Float, b: Float, precision: Precision) {
  (x, y) = (fraction_of(a), fraction_of(b))
  expect_rounded(a.add(b, precision), x.add(y), precision)
  expect_rounded(a.subtract(b, precision), x.add(fraction_of(b.negate())), precision)
  expect_rounded(a.multiply(b, precision), x.multiply(y), precision)
  if b.is_zero() {
    expect a.divide(b, precision) fails DivisionByZero {}
  } else {
    expect_rounded(a.divide(b, precision), x.multiply(y.inverse()), precision)
  }
}

test "results are the exact ones, rounded" (x: FloatSample, y: FloatSample, kept: TestPrecision) {
  expect_arithmetic(x.float(), y.float(), kept)
}

test "ties and cancellation are rounded rightly" (x: FloatSample, kept: TestPrecision) {
  expect_arithmetic(x.float(), Float.from_int(2), kept)
  expect_arithmetic(x.float(), x.float().round(kept), kept)
}

test "every pair of tiny floats is rounded rightly" {
  for a in -13..=13 {
    for b in -5..=5 {
      for exponent in -4..=1 {
        for precision in 1..=3 {
          expect_arithmetic(Float.from_int(a), float_of(b, exponent), precision)
        }
      }
    }
  }
}

fn expect_root(x: Float, precision: Precision) {
  // This root has trits to spare.
  places = precision + 300
  root = fraction_of(x).scaled(9, places).nearest_root()
  expect_rounded(x.sqrt(precision), Fraction.whole(root).scaled(3, -places), precision)
}

test "a square root is the exact one, rounded" (x: FloatSample, precision: TestPrecision) {
  expect_root(x.float().abs(), precision)
}

expect Float.from_int(1).divide(Float.from_int(2), 4).mantissa.ternary() == "++++"
expect Float.from_int(-1).divide(Float.from_int(2), 4).mantissa.ternary() == "----"
expect Float.from_int(-4).sqrt(9) fails NegativeRoot {}

// Ternary text.

test "ternary text reads back exactly" (x: FloatSample, notation: Notation, far: i32) {
  value = each(x.float(), Float(x.mantissa.integer(), far))
  expect Float.parse_ternary(value.ternary(notation)) == value
}

test "the point goes where the exponent says" {
  (exponent, text) = each(
    (-12, "+.0-*3^-10"),
    (-11, "0.00000000+0-"),
    (-3, "0.+0-"),
    (-1, "+0.-"),
    (0, "+0-"),
    (9, "+0-000000000"),
    (10, "+.0-*3^12"),
  )

  expect "{float_of(8, exponent)}" == text
  expect Float.parse_ternary(text) == float_of(8, exponent)
}

expect Float.parse_ternary(".1") == float_of(1, -1)
expect Float.parse_ternary("T.*3^+02") == Float.from_int(-9)
expect Float.parse_ternary(".") fails ParseError.missing_digit(1)
expect Float.parse_ternary("+*3^-") fails ParseError.missing_digit(5)
expect Float.parse_ternary("+*3") fails ParseError.unexpected_character(1)
expect Float.parse_ternary("+.0.-") fails ParseError.unexpected_character(3)
expect Float.parse_ternary("-1.1") fails ParseError.unexpected_character(0)
expect Float.parse_ternary("+.0-e10") fails ParseError.unexpected_character(4)

// Decimal text.

test "decimal text is read as its exact value, rounded" (x: Sample, tens: i8, kept: TestPrecision) {
  exact = Fraction.whole(to_big(x.integer())).scaled(10, tens)
  expect_rounded(Float.parse_decimal("{to_big(x.integer())}e{tens}", kept), exact, kept)
}

fn fraction_of_decimal(text: Str) -> Fraction {
  (number, exponent) = text.cut('e')
  (whole, fraction) = number.cut('.')
  numerator = big.Integer.parse_decimal(whole + (fraction else "")) else panic("not digits")
  tens = (exponent else "0").to_int() else panic("not an exponent")
  Fraction.whole(numerator).scaled(10, tens - (fraction else "").size)
}

fn expect_nearest_decimal(x: Float, digits: Precision) {
  exact = fraction_of(x)
  whole = exact.scaled(10, 70).numerator.div_rounded(exact.denominator, :down) else panic("zero")
  tens = digits + 70 - whole.abs().decimal().size
  rounded = Fraction.whole(exact.scaled(10, tens).nearest())
  expect fraction_of_decimal(x.decimal(digits)).compare(rounded.scaled(10, -tens)) == 0
}

test "decimal text is the nearest with that many digits" (x: FloatSample, digits: TestPrecision) {
  if x.mantissa.size > 0 { expect_nearest_decimal(x.float(), digits) }
}

// These lie on either side of the power, often too closely for a short estimate to tell which.
test "floats near a power of ten keep every digit" (tens: i8, kept: TestPrecision) {
  near = Float.parse_decimal("1e{tens / 2}", kept)
  step = float_of(each(-1, 0, 1), near.leading_place() - kept)
  expect_nearest_decimal(near.add(step, kept + 1), each(max(1, kept / 2 - 3), kept))
}

test "a float reads back from enough decimal digits" (x: Sample, exponent: Int) {
  value = Float(x.integer(), exponent % (max_place - 320))
  precision = max(1, x.size)
  expect Float.parse_decimal(value.decimal(precision / 2 + 3), precision) == value
}

test "reading a decimal drops trits, even where another float of that length is nearer" {
  expect "{Float.parse_decimal("0.51", 1)}" == "+"
  expect "{Float.parse_decimal("0.5", 1)}" == "0.+"
}

test "digits far down decide a near tie" {
  (text, trits) =
    each(("0.5", "0.++"), ("0.4" + "9".repeat(400), "0.++"), ("0.5" + "0".repeat(400) + "1", "+.-"))

  expect Float.parse_decimal(text, 2).ternary() == trits
}

// The power of ten is too long to be exact here, so its bounds have to show that it can't decide.
test "the decimals on either side of a tie are read rightly" (x: Sample, threes: i16, more: u8) {
  (mantissa, exponent) = (x.integer().abs(), Int(threes) / 32)
  twice = to_big(mantissa).mul_int(2).add_int(1)
  tie = Fraction.whole(twice).scaled(2, -1).scaled(3, exponent)
  tens = scaling.digits_for(exponent) - 25 - more / 8
  for offset in -1..=1 {
    digits = tie.scaled(10, -tens).nearest().add_int(offset)
    exact = Fraction.whole(digits).scaled(10, tens)
    expect_rounded(Float.parse_decimal("{digits}e{tens}", max(1, x.size)), exact, max(1, x.size))
  }
}

expect Float.parse_decimal("4.297522278585713566019358158e63", 1) == float_of(1, 134)
expect Float.parse_decimal("4.297522278585713566019358157e63", 1) == float_of(1, 133)

expect Float.from_int(25).decimal(1) == "20" and Float.from_int(-35).decimal(1) == "-30"
expect Float.from_int(996).decimal(2) == "1000" and Float.from_int(1000).decimal(9) == "1000"
expect Float.from_int(2).sqrt(81).decimal(30) == "1.41421356237309504880168872421"
expect Float.parse_decimal("-.125", 40).decimal(15) == "-0.125"
expect Float.parse_decimal("+6.02E23", 40).decimal(15) == "6.02e23"

test "a decimal gets an exponent in place of more than nine zeros of padding" {
  expect Float.from_int(1_000_000_000).decimal(3) == "1000000000"
  expect Float.from_int(10_000_000_000).decimal(3) == "1e10"
  expect float_of(1, -18).decimal(3) == "0.00000000258"
  expect float_of(1, -19).decimal(3) == "8.6e-10"
}

expect "{Float.parse_decimal(each("5.", ".5E1"), 9)}" == "+--"
expect Float.parse_decimal("-", 9) fails ParseError.missing_digit(1)
expect Float.parse_decimal("1e", 9) fails ParseError.missing_digit(2)
expect Float.parse_decimal("1,5", 9) fails ParseError.unexpected_character(1)
expect Float.parse_decimal(" 5", 9) fails ParseError.unexpected_character(0)
expect Float.parse_decimal("5 ", 9) fails ParseError.unexpected_character(1)

// Huge precisions, and the search for an exact answer.

fn quotient_of(a: Int, b: Int, precision: Precision) -> Float {
  Float.from_int(a).divide(Float.from_int(b), precision)
}

expect "{quotient_of(6, 3, each(1 << 40, Size.largest()))}" == "+-"
expect "{quotient_of(-2, 9, Size.largest())}" == "0.-+"
expect "{Float.from_int(4).sqrt(Size.largest())}" == "+-"
expect "{float_of(4, -2).sqrt(Size.largest())}" == "+.-"
expect "{Float.from_int(9).sqrt(Size.largest())}" == "+0"
expect Float.from_int(1).decimal(Size.largest()) == "1"
expect float_of(1, 40).decimal(each(20, Size.largest())) == "12157665459056928801"

expect Float.from_int(1).divide(Float.zero(), Size.largest()) fails DivisionByZero {}
expect Float.from_int(-1).sqrt(Size.largest()) fails NegativeRoot {}
expect Float.zero().divide(Float.from_int(7), Size.largest()) == Float.zero()
expect Float.zero().sqrt(Size.largest()) == Float.zero()

test "an answer that doesn't fit is rounded" {
  expect "{quotient_of(1, 2, 5)} {Float.parse_decimal("0.5", 5)}" == "0.+++++ 0.+++++"
  expect "{quotient_of(10, 2, 2)} {Float.from_int(25).sqrt(2)}" == "+-0 +-0"
  expect float_of(1, -1).decimal(5) == "0.33333"
  expect float_of(1, 40).decimal(19) == "12157665459056928800"
}

test "an answer is the same with the search for an exact one as without it" {
  expect "{quotient_of(1001, 7, each(6, 1000, 1001, 1100))}" == "+--+0-"
  expect "{quotient_of(1001, 7, 5)}" == "+--+00"

  long = Float.from_int(3).sqrt(2000)
  expect "{Float.from_int(3).sqrt(5)}" == "+-.-+-"
  expect long.mantissa.trit_count() == 2000 and "{long.round(5)}" == "+-.-+-"
}

// Precisions that hold an answer of that length: just enough, more, and more than any memory holds.
fn precisions_from(length: Size, near: u16, far: Size) -> List<Precision> {
  least = max(1, length)
  [
    least,
    least + 1,
    least + near / 8,
    max(least, far),
    1 << 40,
    max(1 << 40, far),
    max(least, Size.largest() - far),
    Size.largest(),
  ]
}

fn expect_exact(
  answer: Float,
  near: u16,
  far: Size,
  operation: fn(Precision) -> Float fails DivisionByZero | NegativeRoot | ExponentOutOfRange,
) {
  for precision in precisions_from(answer.mantissa.trit_count(), near, far) {
    expect operation(precision) == answer
  }
}

test "arithmetic gives an exact answer at every precision that holds it" (
  x: FloatSample,
  y: FloatSample,
  near: u16,
  far: Size,
) {
  // This is enough for any sum or product of two samples.
  enough = 640
  (a, b, zero) = (x.float(), y.float(), Float.zero())
  (sum, product, square) = (a.add(b, enough), a.multiply(b, enough), a.multiply(a, enough))
  expect_exact(a, near, far, precision => a.round(precision))
  expect_exact(a, near, far, precision => a.add(zero, precision))
  expect_exact(a, near, far, precision => zero.add(a, precision))
  expect_exact(zero, near, far, precision => a.subtract(a, precision))
  expect_exact(sum, near, far, precision => a.add(b, precision))
  expect_exact(a, near, far, precision => sum.subtract(b, precision))
  expect_exact(product, near, far, precision => a.multiply(b, precision))
  expect_exact(square, near, far, precision => a.multiply(a, precision))
  expect_exact(a.abs(), near, far, precision => square.sqrt(precision))
  if not b.is_zero() {
    expect_exact(a, near, far, precision => product.divide(b, precision))
    expect_exact(zero, near, far, precision => zero.divide(b, precision))
  }
}

test "zero and refusals are the same at every precision" (x: FloatSample, near: u16, far: Size) {
  (value, zero) = (x.float(), Float.zero())
  for precision in precisions_from(1, near, far) {
    expect zero.decimal(precision) == "0" and Float.parse_decimal("0.0", precision) == zero
    expect zero.sqrt(precision) == zero
    expect value.divide(zero, precision) fails DivisionByZero {}
    if not value.is_zero() {
      expect value.abs().negate().sqrt(precision) fails NegativeRoot {}
    }
  }
}

// Only a whole number can be written in full in both bases.
test "a whole number is read and written in full at every precision that holds it" (
  x: Sample,
  threes: u8,
  tens: u8,
  padding: u8,
  near: u16,
  far: Size,
) {
  digits = x.integer().shift_left(threes).decimal()
  n = Integer.parse_decimal(digits + "0".repeat(tens))
  padded = Integer.parse_decimal(digits + "0".repeat(padding))
  value = Float.from_integer(n)
  number = DecimalNumber { digits: padded, exponent: Int(tens) - padding }
  expect_exact(value, near, far, kept => Float.from_decimal(number, kept))

  for count in precisions_from(n.abs().decimal().trim_chars("0").size, near, far) {
    expect fraction_of_decimal(value.decimal(count)).compare(fraction_of(value)) == 0
  }
}

// Here the calls look for an exact answer first. These operands are one trit from having one.
test "an answer that's nearly exact is rounded at a generous precision" (x: Sample, y: Sample) {
  (a, b) = (x.integer().wrap(60), y.integer().wrap(60).abs())
  (step, precision) = (Integer.from_int(each(-1, 1)), 2 * cheap_precision)
  expect_arithmetic(Float.from_integer(a.multiply(b).add(step)), Float.from_integer(b), precision)
  expect_root(Float.from_integer(a.multiply(a).add(step).abs()), precision)
  expect_root(Float(a.multiply(a), -1), precision)

  digits = a.multiply(Integer.from_int(1000)).add(step)
  exact = fraction_of(Float.from_integer(digits)).scaled(10, -3)
  expect_rounded(
    Float.from_decimal(DecimalNumber { digits, exponent: -3 }, precision),
    exact,
    precision,
  )
}

expect Float.parse_decimal("1e-300000000000000000", 2 * cheap_precision).round(9)
  == Float.parse_decimal("1e-300000000000000000", 9)

// The ends of the range.

expect float_of(1, max_place).compare(float_of(1, -max_place)) == 1
expect float_of(1, max_place).to_integer(Size.largest()) is none
expect float_of(1, -max_place).to_integer(9) == Integer.zero()
expect float_of(1, max_place + 1) fails ExponentOutOfRange {}
expect float_of(1, -max_place - 1) fails ExponentOutOfRange {}
expect float_of(2, max_place) fails ExponentOutOfRange {}
expect float_of(2, Int.max_value()) fails ExponentOutOfRange {}
expect Float(Integer.zero(), Int.min_value()) == Float.zero()

test "it's the leading trit that has to be in range, however long the mantissa is" {
  mantissa = patterned(each(1, 2, 64, 200), each(Pattern.ones, Pattern.power_of_three), each(0, 1))
  (edge, outward) = each((max_place, 1), (-max_place, -1))
  exponent = edge - (mantissa.trit_count() - 1)
  expect Float(mantissa, exponent).leading_place() == edge
  expect Float(mantissa, exponent + outward) fails ExponentOutOfRange {}
}

test "the ends of the exponent's range" {
  (huge, tiny) = (float_of(1, max_place), float_of(1, -max_place))
  expect huge.add(tiny, 27) == huge and tiny.subtract(huge, 27) == huge.negate()
  expect Float.zero().add(tiny, 27) == tiny and tiny.add(Float.zero(), 27) == tiny
  expect huge.multiply(tiny, 27) == Float.from_int(1)
  expect huge.multiply(float_of(1, -1), 1).sqrt(9) == float_of(1, max_place / 2)
  expect huge.add(huge, 27) fails ExponentOutOfRange {}
  expect tiny.multiply(tiny, 27) fails ExponentOutOfRange {}
  expect huge.divide(tiny, 27) fails ExponentOutOfRange {}
}

expect float_of(1, max_place).divide(Float.from_int(1), Size.largest()) == float_of(1, max_place)
expect "{float_of(1, max_place).divide(float_of(2, -1), 5)}" == "+.++++*3^{max_place}"

test "a quotient is refused just when its leading trit is out of range" {
  (huge, tiny) = (float_of(1, max_place), float_of(1, -max_place))
  (two, four) = (Float.from_int(2), Float.from_int(4))

  // In units of the edge, these are 3/2, 2, 4/5 and 1/2. Ties go toward zero.
  expect huge.divide(Float(two.mantissa, -1), 9).leading_place() == max_place
  expect Float(four.mantissa, max_place - 1)
    .divide(Float(two.mantissa, -1), 9) fails ExponentOutOfRange {}
  expect Float(four.mantissa, -max_place).divide(Float.from_int(5), 9).leading_place() == -max_place
  expect tiny.divide(two, 9) fails ExponentOutOfRange {}
}

test "a quotient that's out of range is refused at a huge precision" {
  (huge, tiny, precision) =
    (float_of(1, max_place), float_of(1, -max_place), each(1, 10_000_000, Size.largest()))

  expect huge.divide(tiny, precision) fails ExponentOutOfRange {}
  expect tiny.divide(huge, precision) fails ExponentOutOfRange {}
  expect tiny.divide(Float.from_int(2), precision) fails ExponentOutOfRange {}
  expect huge.divide(float_of(1, -1), precision) fails ExponentOutOfRange {}
}

expect float_of(4, -max_place - 1).ternary() == "+.+*3^{-max_place}"
expect Float.parse_ternary("+*3^{-max_place}").ternary(:letters) == "1*3^{-max_place}"
expect Float.parse_ternary("0.0*3^99999999999999999999") == Float.zero()
expect Float.parse_ternary("+*3^99999999999999999999") fails ExponentOutOfRange {}
expect Float.parse_ternary("+.+*3^{Int.min_value()}") fails ExponentOutOfRange {}

// These two come from 80-digit logarithms.
expect float_of(1, max_place).decimal(20) == "1.8287712695372974944e966780099714523780"
expect float_of(1, -max_place).decimal(20) == "5.4681523964066472976e-966780099714523781"

expect Float.parse_decimal("-0e99999999999999999999", 9) == Float.zero()
expect Float.parse_decimal("1e{max_place}", 9) fails ExponentOutOfRange {}
expect Float.parse_decimal("1e{Int.min_value()}", 9) fails ExponentOutOfRange {}

test "an exponent beyond an Int keeps its direction, and is out of a float's range" {
  (exponent, farthest) = each(
    ("99999999999999999999", Int.max_value()),
    ("+9223372036854775810", Int.max_value()),
    ("-99999999999999999999", Int.min_value()),
    ("{Int.min_value()}", Int.min_value()),
  )

  expect DecimalNumber.parse("-1.1e{exponent}")
    == DecimalNumber { digits: Integer.from_int(-11), exponent: farthest }
  expect Float.parse_decimal("-1.1e{exponent}", 9) fails ExponentOutOfRange {}
  expect Float.parse_ternary("1.1*3^{exponent}") fails ExponentOutOfRange {}
  expect Float.parse_ternary("0.0*3^{exponent}") == Float.zero()
}

// Checks a call whose answer has its leading trit at that place.
fn expect_place(
  place: Int,
  far: Size,
  operation: fn(Precision) -> Float fails DivisionByZero | ExponentOutOfRange,
) {
  if place.abs() <= max_place {
    for kept in [1, 27, 2 * cheap_precision] { expect operation(kept).leading_place() == place }
  } else {
    for kept in precisions_from(1, 9999, far) { expect operation(kept) fails ExponentOutOfRange {} }
  }
}

test "arithmetic is refused at every precision, or at none" (x: Sample, y: Sample, far: Size) {
  // The second divisor makes a tie.
  (m, n) = (x.integer(), each(y.integer(), x.integer().add(x.integer())))
  if m.is_zero() or n.is_zero() { return }

  // The same calls on numbers near 1 show how far the leading trit moves.
  (edge, step) = (each(max_place, -max_place), each(-max_place, -2, -1, 0, 1, 2, max_place))
  (a, b) = (leading_at(m, edge), leading_at(n, step))
  (c, d) = (leading_at(m, 0), leading_at(n, 0))
  expect_place(edge - step + c.divide(d, 1).leading_place(), far, kept => a.divide(b, kept))
  expect_place(edge + step + c.multiply(d, 1).leading_place(), far, kept => a.multiply(b, kept))
  if step != edge or c == d.negate() { return }

  expect_place(edge + c.add(d, 1).leading_place(), far, kept => a.add(b, kept))
}

// Each end of the range is half of a power of three. Its digits come from 80-digit logarithms, and
// are rounded down.
const top_of_range: (Int, Int) = (274_315_690_430_594_624, 966_780_099_714_523_763)
const bottom_of_range: (Int, Int) = (273_407_619_820_332_364, -966_780_099_714_523_798)

test "a decimal is refused at every precision, or at none" (x: Sample, beyond: u32, far: Size) {
  ((end, tens), is_top) = each((top_of_range, true), (bottom_of_range, false))
  head = each(end, end + 1, end / 10, end * 10, end / 3 + Int(beyond) * 200_000_000)

  // The last digits are too few to move the head past the end.
  tail = x.integer().abs().decimal()
  digits = Integer.parse_decimal(each("", "-") + "{head}0{tail}")
  exponent = tens - tail.size - 1
  if (head > end) != is_top {
    number = DecimalNumber { digits, exponent }
    for kept in [1, 27, 2 * cheap_precision] {
      expect Float.from_decimal(number, kept).round(1) == Float.from_decimal(number, 1)
    }

    return
  }

  for outward in [0, 1, Int(beyond) * 200_000_000] {
    farther = if is_top { exponent + outward } else { exponent - outward }
    for kept in precisions_from(1, 9999, far) {
      expect Float.from_decimal(
        DecimalNumber { digits, exponent: farther },
        kept,
      ) fails ExponentOutOfRange {}
    }
  }
}
