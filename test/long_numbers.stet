// Runs the built package on numbers of two million trits, or of the length on the command line.
// Nothing else here can hold those, so results are checked by their remainders modulo a prime.

import random
import ternary { Block, Division, ExponentOutOfRange, Float, FloatFormat, Integer, Word, WordTrace }

const prime = 2_305_843_009_213_693_951  // 2^61 - 1

data Mismatch { operation: Text }

fn check(operation: Str, is_right: Bool) {
  if not is_right { fail Mismatch { operation } }
  Console.print("{operation}: ok")
}

fn residue(n: Integer) -> i128 {
  var value: i128 = 0
  for place in reverse 0..n.trit_count() { value = (3 * value + n.trit(place)).floor_mod(prime) }
  value
}

fn residue_of_digits(digits: Str) -> i128 {
  var value: i128 = 0
  for digit in digits.bytes { value = (10 * value + (digit - '0')) % prime }
  value
}

fn random_integer(size: Size, seed: Int) -> Integer {
  var rng = random.new(seed)
  blocks = List.filled_by(size.ceil_div(64), _ => {
    plus = rng.next() & rng.next()
    Block.from_masks(plus, rng.next() & ~plus) else panic("the masks are apart")
  })

  Integer.from_blocks(blocks).wrap(size).abs()
}

fn main() {
  size = (Env.args().first()?.to_int()) else 2_000_000
  (a, b) = (random_integer(size, 1), random_integer(size, 2))
  (x, y) = (residue(a), residue(b))

  // All ones give the largest columns that a product of this length can have.
  ones = Integer.parse_ternary("+".repeat(size))
  z = residue(ones)
  check("add", residue(a.add(ones)) == (x + z) % prime)
  check("square", residue(ones.multiply(ones)) == z * z % prime)

  product = a.multiply(b)
  check("multiply", residue(product) == x * y % prime)

  small = b.shift_right(2).negate()
  division = product.add(small).divide(b)
  check("divide", division.quotient == a and division.remainder == small)

  // This is a + 1/2 times the divisor.
  (one, divisor, tie) = (Integer.from_int(1), b.add(b), product.add(product).add(b))
  check("tie", tie.divide(divisor) == Division { quotient: a, remainder: b })
  check("negative tie", tie.negate().divide(divisor).quotient == a.negate())
  check("near tie", tie.add(one).divide(divisor).quotient == a.add(one))

  square = b.multiply(b)
  root = square.add(small).sqrt_nearest()
  check("sqrt", root.root == b and root.remainder == small)
  check("sqrt below a square", square.subtract(one).sqrt_floor().root == b.subtract(one))
  check("sqrt below a half", square.add(b).sqrt_nearest().root == b)
  check("sqrt above a half", square.add(b).add(one).sqrt_nearest().root == b.add(one))

  digits = a.decimal()
  check("decimal", residue_of_digits(digits) == x and Integer.parse_decimal(digits) == a)
  check("ternary", Integer.parse_ternary(a.ternary()) == a)

  // These take many products each, so they get a shorter number.
  precision = size / 10
  root_of_two = Float.from_int(2).sqrt(precision)
  check("float", root_of_two.multiply(root_of_two, precision - 3) == Float.from_int(2))

  text = root_of_two.decimal(precision / 2 + 3)
  check("float decimal", Float.parse_decimal(text, precision) == root_of_two)

  check_exact_answers(a, b, digits)
  check_words(Word(a, size), Word(b, size))
  check_format(Word(a, size), Word(b, size))
  check_format_decimal(a, digits)
}

// No memory would hold this precision or this width.
fn check_exact_answers(a: Integer, b: Integer, digits: Str) {
  (x, y) = (Float.from_integer(a), Float.from_integer(b))
  check("exact quotient", x.multiply(y, Size.largest()).divide(y, Size.largest()) == x)
  check("exact root", x.multiply(x, Size.largest()).sqrt(Size.largest()) == x)
  check("exact decimal", x.decimal(Size.largest()) == digits)

  padded = "{digits}.{"0".repeat(digits.size)}"
  check("exact reading", Float.parse_decimal(padded, Size.largest()) == x)

  huge = "{digits}e1000000000000000000"
  refused = some(Float.parse_decimal(huge, Size.largest())) catch ExponentOutOfRange(_) { none }
  check("long refusal", refused is none)

  (zero, low) = (Word(Integer.zero(), Size.largest()), Word(a.multiply(b), Size.largest()))
  quotient = Word.divide(zero, low, Word(b, Size.largest())).quotient
  check("widest division", quotient == Word(a, Size.largest()))
}

fn check_words(a: Word, b: Word) {
  (x, y) = (residue(a.value), residue(b.value))
  sum = a.add(b, carry: 1)
  whole = Word(Integer.from_int(sum.carry), 1).join(sum.word)
  check("word add", residue(whole.value) == (x + y + 1) % prime)
  check("word trace", WordTrace.of_sum(a, b, carry: 1).layout().ends_with("{sum.word}"))

  product = a.multiply(b)
  check("word multiply", residue(product.high.join(product.low).value) == x * y % prime)
  check("word divide", Word.divide(product.high, product.low, b).quotient == a)

  (text, places) = (a.ternary(), a.width / 3)
  check("word text", Word.parse_ternary(text) == a)
  check("word shift", "{a.shift(places)}" == text[places..] + "0".repeat(places))
  check("word rotate", "{a.rotate(places - (a.width << 30))}" == text[places..] + text[..places])
  check("word logic", a.tritwise_min(b).value.add(a.tritwise_max(b).value) == a.value.add(b.value))
}

// The mantissas get exponents from both ends of the widest range.
fn check_format(a: Word, b: Word) {
  (format, top) = (FloatFormat(38, a.width), Word.parse_ternary("+".repeat(38)))
  (huge, tiny) = (format.pack(format.unpack(top.join(a))).word, top.negate().join(b))
  (x, y) = (format.unpack(huge), format.unpack(tiny))
  sum = format.add(huge, tiny)
  check("format add", sum.word == huge and not sum.is_exact)
  check("format subtract", format.subtract(tiny, tiny).is_exact)
  check(
    "format multiply",
    format.unpack(format.multiply(huge, tiny).word) == x.multiply(y, a.width),
  )
  check("format divide", format.divide(huge, huge) == format.pack(Float.from_int(1)))
  check("format underflow", format.divide(tiny, huge).word.value.is_zero())
  check("format sqrt", format.unpack(format.sqrt(huge).word) == x.sqrt(a.width))
}

fn check_format_decimal(n: Integer, digits: Str) {
  (format, short) = (FloatFormat(38, n.trit_count()), FloatFormat(2, 3))
  (packed, zeros) = (format.pack(Float.from_integer(n)), "0".repeat(digits.size))
  check("format decimal", format.parse_decimal(digits) == packed and packed.is_exact)
  check("format decimal spelling", format.parse_decimal("{digits}.{zeros}") == packed)

  tie = format.parse_decimal("{digits}.5")
  check("format decimal tie", tie.word == packed.word and not tie.is_exact)
  check("format long tie", "{short.parse_decimal("0.5{zeros}").word}" == "0-+++")
  check("format long near tie", "{short.parse_decimal("0.5{zeros}1").word}" == "00+--")

  // Each of these is off by under half of its last place, so their product is 1 but for its end.
  huge = format.parse_decimal("1e300000000000000000")
  tiny = format.parse_decimal("1e-300000000000000000")
  one = format.unpack(huge.word).multiply(format.unpack(tiny.word), format.mantissa_width - 3)
  check("format huge decimal", one == Float.from_int(1) and not huge.is_exact and not tiny.is_exact)
}
