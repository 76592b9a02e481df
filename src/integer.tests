import ./reference { Fraction, Pattern, Sample, nearest, patterned, power, to_big }

test "sums and differences are exact" (x: Sample, y: Sample) {
  (a, b) = (x.integer(), y.integer())
  expect to_big(a.add(b)) == to_big(a).add(to_big(b))
  expect to_big(a.subtract(b)) == to_big(a).sub(to_big(b))
  expect a.add(b).subtract(b) == a
}

test "a carry runs through every block and into a new one" {
  size = each(63, 64, 65, 128, 640)
  next = patterned(size, :ones, 0).add(Integer.from_trits([1]))
  expect next == Integer.from_trits(List.filled(size, Trit(-1)) + [1])
}

test "order and sign agree with the values" (x: Sample, y: Sample) {
  (a, b) = (x.integer(), y.integer())
  expect a.compare(b) == to_big(a).compare(to_big(b))
  expect a.add(b).compare(a) == to_big(b).sign()
  expect a.sign() == to_big(a).sign()
  expect to_big(a.negate()) == to_big(a).neg()
  expect to_big(a.abs()) == to_big(a).abs()
  expect a.trit_count() == x.size
}

test "trits read back, and leading zeros don't count" (trits: List<Trit>) {
  n = Integer.from_trits(trits)
  for place, trit in trits { expect n.trit(place) == trit }
  expect Integer.from_trits(trits + List.filled(70, Trit(0))) == n
}

expect to_big(Integer.from_trits([-1, 0, 1])).to_int() == 8

test "ternary text has each trit's symbol, and reads back" (x: Sample, notation: Notation) {
  n = x.integer()
  text = n.ternary(notation)
  expect text.size == max(1, x.size)
  for place in 0..text.size {
    expect text[text.size - 1 - place] == notation.symbol(n.trit(place))
  }

  expect Integer.parse_ternary(text) == n
}

expect Integer.parse_ternary("00+0-") == Integer.from_trits([-1, 0, 1])
expect Integer.parse_ternary("10T").ternary() == "+0-"
expect Integer.parse_ternary("-0+").ternary(:letters) == "T01"
expect "{Integer.zero()}" == "0"
expect Integer.parse_ternary("") fails :missing_digit(0)
expect Integer.parse_ternary("+2") fails :unexpected_character(1)
expect Integer.parse_ternary("+é") fails :unexpected_character(1)
expect Integer.parse_ternary("-10") fails :unexpected_character(0)
expect Integer.parse_ternary("+0- 12") fails :unexpected_character(3)
expect Integer.parse_ternary("+0-+0-1") fails :unexpected_character(6)

test "shifts scale by powers of three, and round to nearest" (x: Sample, places: u8) {
  n = x.integer()
  expect to_big(n.shift_left(places)) == to_big(n).mul(power(3, places))
  expect to_big(n.shift_right(places)) == nearest(to_big(n), power(3, places))
  expect n.shift_right(places).shift_left(places).add(n.wrap(places)) == n
}

test "trailing zeros end at the lowest trit that's set" (x: Sample) {
  n = x.integer()
  expect n.trailing_zeros()
    == List.filled_by(x.size, place => n.trit(place)).find_where(trit => trit != 0)
}

expect Integer.parse_ternary("+00-+").wrap(4).ternary() == "-+"
expect Integer.parse_ternary("+-").wrap(Size.largest()).ternary() == "+-"
expect Integer.zero().shift_left(Size.largest()).is_zero()

test "an Int converts both ways" (n: Int) {
  expect to_big(Integer.from_int(n)).to_int() == n
  expect Integer.from_int(n).to_int() == n
}

test "only what fits converts to an Int" (x: Sample) {
  expect x.integer().to_int() == to_big(x.integer()).to_int()
}

expect Integer.from_int(Int.max_value()).add(Integer.from_int(1)).to_int() is none
expect Integer.from_int(Int.min_value()).to_int() == Int.min_value()

test "products are exact" (x: Sample, y: Sample) {
  (a, b) = (x.integer(), y.integer())
  expect to_big(a.multiply(b)) == to_big(a).mul(to_big(b))
}

test "decimal text is right, and reads back" (x: Sample) {
  n = x.integer()
  expect n.decimal() == to_big(n).decimal()
  expect Integer.parse_decimal(n.decimal()) == n
}

test "long integers survive conversion to decimal and back" {
  n = patterned(each(449, 1_800, 12_000), each(Pattern.mixed, Pattern.ones), 1)
  expect n.decimal() == to_big(n).decimal()
  expect Integer.parse_decimal(n.decimal()) == n
}

test "decimal digits that carry from limb to limb survive" {
  filler = each("0", "9", "499999999999999", "500000000000000")
  text = each("-1", "4", "5", "9") + filler.repeat(each(1, 14, 15, 29, 240))
  n = Integer.parse_decimal(text)
  expect to_big(n).decimal() == text
  expect n.decimal() == text
}

expect Integer.parse_decimal("+008").ternary() == "+0-"
expect Integer.parse_decimal("-" + "0".repeat(500)).decimal() == "0"
expect Integer.parse_decimal("") fails :missing_digit(0)
expect Integer.parse_decimal("-") fails :missing_digit(1)
expect Integer.parse_decimal("--1") fails :unexpected_character(1)
expect Integer.parse_decimal("12 ") fails :unexpected_character(2)

fn expect_nearest_division(a: Integer, b: Integer) {
  Division { quotient, remainder } = a.divide(b)
  expect to_big(quotient) == nearest(to_big(a), to_big(b))
  expect to_big(quotient).mul(to_big(b)).add(to_big(remainder)) == to_big(a)
  expect to_big(remainder).abs().mul_int(2).compare(to_big(b).abs()) <= 0

  // `settle` would hide a poor estimate, and only be slow.
  expect estimate_quotient(a, b).subtract(quotient).trit_count() <= 1
}

test "division leaves the smallest remainder" (x: Sample, y: Sample) {
  if y.size == 0 {
    expect x.integer().divide(y.integer()) fails DivisionByZero {}
  } else {
    expect_nearest_division(x.integer(), y.integer())
  }
}

test "a tie goes toward zero, and a near tie to the nearest" (x: Sample, y: Sample) {
  if y.size == 0 { return }

  half = y.integer()
  divisor = half.add(half)
  tie = x.integer().multiply(divisor).add(half)
  for offset in -1..=1 {
    expect_nearest_division(tie.add(Integer.from_int(offset)), divisor)
  }
}

test "seven divided by two, with every choice of signs" {
  (a, b, quotient, remainder) = each((7, 2, 3, 1), (-7, 2, -3, -1), (7, -2, -3, 1), (-7, -2, 3, -1))
  division = Integer.from_int(a).divide(Integer.from_int(b))
  expect division.quotient.to_int() == quotient and division.remainder.to_int() == remainder
}

expect Integer.from_int(8).divide(Integer.from_int(3)).remainder.to_int() == -1

test "Newton's method is within one of the quotient" (x: Sample, y: Sample) {
  (a, b) = (x.integer().shift_left(y.size), y.integer())
  if x.size == 0 or y.size < quotient_guard_trits { return }

  error = a.subtract(estimate_by_reciprocal(a, b, x.size).multiply(b))
  expect error.abs().compare(b.abs()) < 0
}

test "long divisions find the quotient that was multiplied in" {
  longest = long_division.max_limbs * limbs.limb_size
  divisor = patterned(each(longest, longest + 1), each(Pattern.mixed, Pattern.ones), 2)
  quotient = patterned(each(100, 2 * longest + 50), :ones, 3)
  remainder = patterned(longest - 2, :mixed, 5)
  dividend = quotient.multiply(divisor).add(remainder)
  expect estimate_quotient(dividend, divisor).subtract(quotient).trit_count() <= 1
  expect dividend.divide(divisor) == Division { quotient, remainder }
}

// Newton's method is only used if the quotient is nearly as long as such a divisor, or longer.
test "long ties go toward zero, by long division and by Newton's method" {
  longest = long_division.max_limbs * limbs.limb_size
  size = each(longest - 1, longest + 1)
  half = patterned(size, each(Pattern.mixed, Pattern.ones), 2)
  divisor = half.add(half)
  quotient = patterned(size + 50, each(Pattern.mixed, Pattern.ones), 4)
  tie = quotient.multiply(divisor).add(half)
  one = Integer.from_int(1)
  (dividend, rounded, rest) = each(
    (tie.subtract(one), quotient, half.subtract(one)),
    (tie, quotient, half),
    (tie.add(one), quotient.add(one), one.subtract(half)),
  )

  expect dividend.divide(divisor) == Division { quotient: rounded, remainder: rest }
  expect dividend.negate().divide(divisor)
    == Division { quotient: rounded.negate(), remainder: rest.negate() }
  expect dividend.divide(divisor.negate())
    == Division { quotient: rounded.negate(), remainder: rest }
  expect estimate_quotient(dividend, divisor).subtract(rounded).trit_count() <= 1
}

test "any estimate settles on the same quotient" (x: Sample, y: Sample, error: i8) {
  if y.size == 0 { return }

  divisor = y.integer().add(y.integer())
  dividend = x.integer().multiply(divisor).add(y.integer()).add(Integer.from_int(each(-1, 0, 1)))
  guess = x.integer().add(Integer.from_int(error / 16))
  settled = settle(guess, dividend.subtract(guess.multiply(divisor)), divisor)
  expect to_big(settled.quotient) == nearest(to_big(dividend), to_big(divisor))
}

fn expect_roots(n: Integer) {
  floor = to_big(n).magnitude.sqrt().to_integer()
  expect to_big(n.sqrt_floor().root) == floor
  expect to_big(n.sqrt_floor().remainder) == to_big(n).sub(floor.mul(floor))

  rounded = Fraction.whole(to_big(n)).nearest_root()
  expect to_big(n.sqrt_nearest().root) == rounded
  expect to_big(n.sqrt_nearest().remainder) == to_big(n).sub(rounded.mul(rounded))
  expect estimate_root(n).root.subtract(n.sqrt_nearest().root).trit_count() <= 1
}

test "square roots round down or to nearest" (x: Sample) { expect_roots(x.integer().abs()) }

test "roots are right on both sides of where they change" (x: Sample) {
  if x.size == 0 { return }

  root = x.integer().abs()
  square = root.multiply(root)
  for edge in [square, square.add(root)] {
    for offset in -1..=1 { expect_roots(edge.add(Integer.from_int(offset))) }
  }
}

// The longer root needs a division by Newton's method.
test "long roots are right on both sides of where they change" {
  size = each(3_000, 2 * long_division.max_limbs * limbs.limb_size + 100)
  root = patterned(size, each(Pattern.mixed, Pattern.ones, Pattern.power_of_three), 2)
  (square, one) = (root.multiply(root), Integer.from_int(1))
  expect square.sqrt_floor() == SquareRoot { root, remainder: Integer.zero() }
  expect square.subtract(one).sqrt_floor().root == root.subtract(one)
  expect square.add(root).sqrt_nearest() == SquareRoot { root, remainder: root }
  expect square.add(root).add(one).sqrt_nearest()
    == SquareRoot { root: root.add(one), remainder: root.negate() }
}

expect Integer.from_int(-1).sqrt_nearest() fails NegativeRoot {}
expect Integer.from_int(-1).sqrt_floor() fails NegativeRoot {}
