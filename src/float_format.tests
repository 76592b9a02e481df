import big
import ./float { max_place }
import ./reference {
  Fraction, Sample, TestWidth, all_words, float_of, fraction_of, leading_at, power, to_big, word_of,
}

fn small() -> FloatFormat { FloatFormat(2, 3) }

fn exact(text: Str) -> Packed { Packed { word: word_of(text), is_exact: true } }

fn inexact(text: Str) -> Packed { Packed { word: word_of(text), is_exact: false } }

test "a format's widths have to be in range" {
  (exponent_width, mantissa_width) = each(
    (0, 3),
    (39, 3),
    (Int.min_value(), 3),
    (2, 0),
    (2, -1),
    (2, Size.largest()),
    (2, Int.max_value()),
  )

  expect FloatFormat(exponent_width, mantissa_width) fails InvalidWidth { .. }
}

test "the leading trit goes at the top of the mantissa, and its place in the exponent" {
  expect small().pack(Float.from_int(1)) == exact("00+00")
  expect small().pack(Float.from_int(5)) == exact("+-+--")
  expect small().pack(Float.from_int(-5)) == exact("+--++")
  expect small().pack(Float.from_int(14)) == inexact("+0+--")
  expect small().pack(Float.from_int(121)) == inexact("+++++")
  expect small().pack(Float.from_int(122)) fails ExponentOverflow {}
  expect small().pack(Float.zero()) == exact("00000")
}

test "a tiny value's mantissa begins with zeros" {
  expect small().pack(float_of(1, -6)) == exact("--00+")
  expect small().pack(float_of(2, -7)) == inexact("--00+")
  expect small().pack(float_of(1, -7)) == inexact("00000")
}

expect small().unpack(word_of("+-00+")) == Float.from_int(1)
expect small().unpack(word_of("++000")) == Float.zero()
expect small().unpack(word_of("+-+-")) fails WidthMismatch { expected: 5, found: 4 }
expect small().unpack(word_of("0+-00+")) fails WidthMismatch { expected: 5, found: 6 }

test "packing takes no longer for a huge exponent" {
  format = each(small(), FloatFormat(38, 3))
  expect format.pack(float_of(1, max_place)) fails ExponentOverflow {}
  expect format.pack(float_of(-4, -max_place)) == inexact("0".repeat(format.width()))
}

test "both ends of every exponent's range" {
  width = each(1..=38)
  (format, top) = (FloatFormat(width, 2), word_of("+".repeat(width)))
  edge = top.value.to_int() else panic("38 trits fit in an Int")
  expect format.pack(float_of(4, edge - 1)) == exact("{top}++")
  expect format.pack(float_of(1, edge + 1)) fails ExponentOverflow {}
  expect format.pack(float_of(1, -edge - 1)) == exact("{top.negate()}0+")
  expect format.pack(float_of(1, -edge - 2)) == inexact("0".repeat(width + 2))
  expect format.unpack(word_of("{top}++")) == float_of(4, edge - 1)
  expect format.unpack(word_of("{top.negate()}0+")) == float_of(1, -edge - 1)
}

// The model has exact fractions, so its exponents have to be short.
data FormatSample {
  exponent_width: Int where 1 <= it <= 4,
  mantissa_width: Int where 1 <= it <= 70,
}

fn FormatSample.format(self) -> FloatFormat { FloatFormat(@exponent_width, @mantissa_width) }

data WordSample { exponent: i8, mantissa: Sample }

fn WordSample.word(self, format: FloatFormat) -> Word {
  exponent = Word.wrap(Integer.from_int(@exponent), format.exponent_width)
  word_of("{exponent}{@mantissa.word(format.mantissa_width)}")
}

fn model_value(format: FloatFormat, word: Word) -> Fraction {
  text = word.ternary()
  exponent = Integer.parse_ternary(text[..format.exponent_width]).to_int() else panic("it's short")
  mantissa = to_big(Integer.parse_ternary(text[format.exponent_width..]))
  Fraction.whole(mantissa).scaled(3, exponent - format.mantissa_width + 1)
}

// Tries each exponent from the lowest up, until the mantissa fits, and gives none if it never does.
// `in_units` gives the nearest multiple of 3^place to the exact answer, and says if they're equal.
fn model_search(format: FloatFormat, in_units: fn(Int) -> (big.Integer, Bool)) -> Packed? {
  highest = (Int(3).pow(format.exponent_width) - 1) / 2
  for exponent in -highest..=highest {
    (mantissa, is_exact) = in_units(exponent - format.mantissa_width + 1)
    if mantissa.abs().mul_int(2).compare(power(3, format.mantissa_width)) > 0 { continue }

    high =
      Word(Integer.from_int(if mantissa.is_zero() { 0 } else { exponent }), format.exponent_width)
    low = Word(Integer.parse_decimal("{mantissa}"), format.mantissa_width)
    return Packed { word: word_of("{high}{low}"), is_exact }
  }

  none
}

fn model_pack(format: FloatFormat, answer: Fraction) -> Packed? {
  model_search(format, place => {
    units = answer.scaled(3, -place)
    (units.nearest(), units.nearest().mul(units.denominator) == units.numerator)
  })
}

fn expect_answer(
  format: FloatFormat,
  answer: Fraction,
  operation: fn() -> Packed fails ParseError | WidthMismatch | DivisionByZero | ExponentOverflow,
) {
  if model_pack(format, answer) is some(packed) {
    expect operation() == packed
  } else {
    expect operation() fails ExponentOverflow {}
  }
}

fn expect_packed(format: FloatFormat, x: Float) {
  expect_answer(format, fraction_of(x), () => format.pack(x))
}

test "packing agrees with the model" (sample: FormatSample, mantissa: Sample, place: i8) {
  expect_packed(sample.format(), Float(mantissa.integer(), Int(place) - mantissa.size))
}

test "packing every short float agrees with the model" {
  format = FloatFormat(each(1, 2), each(1, 2, 3))
  for mantissa in -40..=40 {
    for exponent in -10..=5 { expect_packed(format, float_of(mantissa, exponent)) }
  }
}

fn expect_round_trip(format: FloatFormat, word: Word) {
  value = format.unpack(word)
  packed = format.pack(value)
  expect packed.is_exact and format.unpack(packed.word) == value
  expect format.pack(format.unpack(packed.word)) == packed
}

test "every short word unpacks exactly, and packs again" {
  format = FloatFormat(each(1, 2), each(1, 2, 3))
  for word in all_words(format.width()) {
    expect fraction_of(format.unpack(word)).compare(model_value(format, word)) == 0
    expect_round_trip(format, word)
  }
}

test "a word of any format unpacks and packs again" (x: Sample, y: Sample, width: ExponentWidth) {
  mantissa = y.word(each(1, 27, 64, 130))
  expect_round_trip(FloatFormat(width, mantissa.width), x.word(width).join(mantissa))
}

expect small().add(word_of("+++++"), word_of("+++++")) fails ExponentOverflow {}
expect small().add(word_of("+-00+"), word_of("++000")) == exact("00+00")

test "the smallest format rounds, overflows and becomes zero" {
  format = FloatFormat(1, 1)
  expect format.add(word_of("0+"), word_of("0+")) == inexact("++")
  expect format.add(word_of("++"), word_of("++")) fails ExponentOverflow {}
  expect format.multiply(word_of("-+"), word_of("-+")) == inexact("00")
}

test "arithmetic refuses a word of another width" {
  (a, b) = each((word_of("00+00"), word_of("0000")), (word_of("000+00"), word_of("00000")))
  expect small().add(a, b) fails WidthMismatch { .. }
  expect small().subtract(a, b) fails WidthMismatch { .. }
  expect small().multiply(a, b) fails WidthMismatch { .. }
  expect small().divide(a, b) fails WidthMismatch { .. }
}

fn expect_arithmetic(format: FloatFormat, a: Word, b: Word) {
  (x, y) = (model_value(format, a), model_value(format, b))
  minus_y = Fraction { ..y, numerator: y.numerator.neg() }
  expect_answer(format, x.add(y), () => format.add(a, b))
  expect_answer(format, x.add(minus_y), () => format.subtract(a, b))
  expect_answer(format, x.multiply(y), () => format.multiply(a, b))
  if y.numerator.is_zero() {
    expect format.divide(a, b) fails DivisionByZero {}
  } else {
    expect_answer(format, x.multiply(y.inverse()), () => format.divide(a, b))
  }
}

test "arithmetic agrees with the model" (sample: FormatSample, x: WordSample, y: WordSample) {
  format = sample.format()
  other = each(y, x, WordSample { ..y, exponent: x.exponent })
  expect_arithmetic(format, x.word(format), other.word(format))
}

test "arithmetic on every pair of short words agrees with the model" {
  (exponent_width, mantissa_width) = each((1, 1), (1, 2), (1, 3), (2, 1), (2, 2))
  format = FloatFormat(exponent_width, mantissa_width)
  words = all_words(format.width())
  for a in words {
    for b in words { expect_arithmetic(format, a, b) }
  }
}

test "arithmetic takes no longer for huge exponents" {
  (format, zero) = (FloatFormat(38, 3), word_of("0".repeat(41)))
  (huge, tiny) = (word_of("+".repeat(41)), word_of("-".repeat(38) + "00+"))
  expect format.add(huge, tiny) == inexact("{huge}")
  expect format.subtract(tiny, huge) == inexact("+".repeat(38) + "---")
  expect format.add(huge, zero) == exact("{huge}") and format.add(zero, tiny) == exact("{tiny}")
  expect format.subtract(huge, huge) == exact("{zero}")
  expect format.multiply(huge, zero) == exact("{zero}")
  expect format.multiply(tiny, tiny) == inexact("{zero}")
  expect format.multiply(huge, tiny) == exact("0".repeat(36) + "-++++")
  expect format.multiply(huge, huge) fails ExponentOverflow {}
  expect format.divide(huge, tiny) fails ExponentOverflow {}
  expect format.divide(tiny, huge) == inexact("{zero}")
  expect format.divide(zero, tiny) == exact("{zero}")
  expect format.divide(tiny, tiny) == exact("0".repeat(38) + "+00")
  expect format.unpack(format.sqrt(huge).word) == format.unpack(huge).sqrt(3)
  expect format.unpack(format.sqrt(tiny).word) == format.unpack(tiny).sqrt(3)
}

test "a quotient's tie goes toward zero, even at the ends of the range" {
  (two, minus_two) = (word_of("0++-0"), word_of("0+-+0"))
  expect small().divide(word_of("00+00"), two) == inexact("0-+++")
  expect small().divide(word_of("00+00"), minus_two) == inexact("0----")
  expect small().divide(word_of("+++00"), word_of("00+-0")) == inexact("+++++")
  expect small().divide(word_of("--0+0"), two) == inexact("--00+")
  expect small().divide(word_of("--00+"), two) == inexact("00000")
}

expect small().divide(word_of("00+00"), word_of("++000")) fails DivisionByZero {}
expect small().sqrt(word_of("0+++0")) == exact("0++-0")
expect small().sqrt(word_of("0000-")) fails NegativeRoot {}
expect small().sqrt(word_of("+-+-")) fails WidthMismatch { .. }

fn expect_root(format: FloatFormat, word: Word) {
  square = model_value(format, word)
  if square.numerator.sign() < 0 {
    expect format.sqrt(word) fails NegativeRoot {}
    return
  }

  expect format.sqrt(word) == model_search(format, place => {
    n = square.scaled(9, -place)
    root = n.nearest_root()
    (root, root.mul(root).mul(n.denominator) == n.numerator)
  })
}

test "a root agrees with the model" (sample: FormatSample, x: WordSample) {
  expect_root(sample.format(), x.word(sample.format()))
}

test "the root of every short word agrees with the model" {
  format = FloatFormat(each(1, 2), each(1, 2, 3, 6))
  for word in all_words(format.width()) { expect_root(format, word) }
}

test "a quotient or a root that fits is called exact" (x: Sample, y: Sample, exponent: i32) {
  format = FloatFormat(38, 2 * 320)
  (a, b) = (Float(x.integer().abs(), exponent), Float(y.integer(), 1 << 50))
  (first, second) = (format.pack(a), format.pack(b))
  expect format.sqrt(format.multiply(first.word, first.word).word) == first and first.is_exact
  if b.is_zero() { return }

  expect format.divide(format.multiply(first.word, second.word).word, second.word) == first
}

fn expect_like_float(
  format: FloatFormat,
  answer: Float,
  operation: fn() -> Packed fails WidthMismatch | DivisionByZero | ExponentOverflow,
) {
  if not answer.is_zero() and answer.leading_place() > format.max_exponent {
    expect operation() fails ExponentOverflow {}
  } else {
    expect operation().word == format.pack(answer).word
  }
}

// These exponents are too long for the model. They try the panics that the proofs leave out.
test "the widest exponents never leave a float's range" (x: Sample, y: Sample, width: TestWidth) {
  (format, top) = (FloatFormat(38, width), word_of("+".repeat(38)))
  a = each(top, top.negate(), y.word(38)).join(x.word(width))
  b = each(top, top.negate(), x.word(38)).join(y.word(width))
  (left, right) = (format.unpack(a), format.unpack(b))
  expect_like_float(format, left.add(right, width), () => format.add(a, b))
  expect_like_float(format, left.subtract(right, width), () => format.subtract(a, b))
  expect_like_float(format, left.multiply(right, width), () => format.multiply(a, b))
  if not right.is_zero() {
    expect_like_float(format, left.divide(right, width), () => format.divide(a, b))
  }

  if left.sign() >= 0 {
    expect format.sqrt(a).word == format.pack(left.sqrt(width)).word
  }
}

test "decimal text is read straight into a word" {
  (text, word) = each(("1", "00+00"), ("5", "+-+--"), ("-5", "+--++"), ("117", "+++++"))
  expect small().parse_decimal(text) == exact(word)
}

expect small().parse_decimal(each("12", "+12.00", "1.2e1", "120E-1")) == exact("+-++0")
expect small().parse_decimal(each("0", "-0.0", "0e99999999999999999999")) == exact("00000")
expect small().parse_decimal("-.0e-99999999999999999999") == exact("00000")
expect FloatFormat(5, 13).parse_decimal("86400") == exact("00+0+++++----00000")
expect FloatFormat(5, 13).parse_decimal("1e58") fails ExponentOverflow {}

test "reading a decimal drops trits, even where another word is nearer" {
  expect small().parse_decimal("13.6") == inexact("+0+--")
  expect small().parse_decimal("13.5") == inexact("+-+++")
  expect small().unpack(word_of("+0+--")) == Float.from_int(15)
  expect small().unpack(word_of("+-+++")) == Float.from_int(13)
}

test "a decimal that's too large overflows" {
  text = each("122", "121.6", "-1e3", "1e99999999999999999999")
  expect small().parse_decimal(text) fails ExponentOverflow {}
}

test "a tiny decimal's mantissa begins with zeros" {
  expect small().parse_decimal("0.001") == inexact("--00+")
  expect small().parse_decimal("-0.001") == inexact("--00-")
  expect small().parse_decimal("0.0006") == inexact("00000")
  expect small().parse_decimal("1e-99999999999999999999") == inexact("00000")
}

expect small().parse_decimal("") fails ParseError.missing_digit(0)
expect small().parse_decimal("1e") fails ParseError.missing_digit(2)
expect small().parse_decimal("1.2.3") fails ParseError.unexpected_character(3)
expect small().parse_decimal("1,000") fails ParseError.unexpected_character(1)
expect small().parse_decimal("1e99999999999999999999x") fails ParseError.unexpected_character(22)

test "a decimal's tie goes toward zero, even at the top of the range" {
  hair = "0".repeat(400) + "1"
  expect small().parse_decimal("0.5") == inexact("0-+++")
  expect small().parse_decimal("-0.5") == inexact("0----")
  expect small().parse_decimal("0.5{hair}") == inexact("00+--")
  expect small().parse_decimal("121.5") == inexact("+++++")
  expect small().parse_decimal("-121.5") == inexact("++---")
  expect small().parse_decimal("121.5{hair}") fails ExponentOverflow {}
  expect small().parse_decimal("12.{hair}") == inexact("+-++0")
}

test "a decimal's exponent can be beyond a format's range, a float's or an Int's" {
  format = FloatFormat(each(1, 38), 3)
  digits = each("1", "-0.001", "1000.000")
  tens = each(
    "400000000000000000",
    "1000000000000000000",
    "{max_place + 1}",
    "{Int.max_value()}",
    "9223372036854775808",
    "9".repeat(400),
  )

  expect format.parse_decimal("{digits}e{tens}") fails ExponentOverflow {}
  expect format.parse_decimal("{digits}e-{tens}") == inexact("0".repeat(format.width()))
}

fn expect_decimal(format: FloatFormat, whole: big.Integer, tens: Int) {
  answer = Fraction.whole(whole).scaled(10, tens)
  expect_answer(format, answer, () => format.parse_decimal("{whole}e{tens}"))
}

test "a decimal agrees with the model" (sample: FormatSample, x: Sample, tens: i8) {
  whole = to_big(x.integer())
  expect_decimal(sample.format(), whole, each(Int(tens), tens / 4 - whole.decimal().size))
}

test "every short decimal agrees with the model" {
  format = FloatFormat(each(1, 2, 3), each(1, 2, 3, 6))
  for whole in -130..=130 {
    for tens in -11..=8 { expect_decimal(format, big.Integer.from_int(whole), tens) }
  }
}

test "decimals near a word or a tie agree with the model" (sample: FormatSample, x: WordSample) {
  (format, places) = (sample.format(), each(0, 1, 70))
  word = x.word(format)
  next = word.add(Word(Integer.from_int(each(-1, 0, 1)), word.width)).word
  twice = model_value(format, word).add(model_value(format, next))
  middle = twice.scaled(2, -1).scaled(10, places).nearest()
  for offset in -1..=1 { expect_decimal(format, middle.add_int(offset), -places) }
}

// Gives none for an overflow.
fn outcome_of(operation: fn() -> Packed fails ParseError | ExponentOverflow) -> Packed? {
  some(operation()) catch ExponentOverflow(_) { none }
}

test "a whole number reads as it packs" (sample: FormatSample, x: Sample, tens: u8, threes: u8) {
  format = each(sample.format(), FloatFormat(38, sample.mantissa_width), FloatFormat(7, 600))
  n = Integer.parse_decimal(x.integer().shift_left(threes).decimal() + "0".repeat(tens))
  for whole in [x.integer(), x.integer().shift_left(threes), n] {
    expect outcome_of(() => format.parse_decimal(whole.decimal()))
      == outcome_of(() => format.pack(Float.from_integer(whole)))
  }
}

test "a power of ten is exact just if the mantissa has room for it" {
  tens = each(0..=80)
  value = Float.from_integer(Integer.parse_decimal("1" + "0".repeat(tens)))
  size = value.mantissa.trit_count()
  for width in max(1, size - 1)..=size + 1 {
    packed = FloatFormat(6, width).parse_decimal("1e{tens}")
    expect packed == FloatFormat(6, width).pack(value) and packed.is_exact == (width >= size)
  }
}

// Pads the digits with zeros and puts a point among them, with an exponent that makes up for both.
data Spelling { leading_zeros: u8, trailing_zeros: u8, point: u16, has_plus: Bool, is_upper: Bool }

fn Spelling.of(self, whole: Integer, tens: Int) -> Text {
  digits = "0".repeat(@leading_zeros) + whole.abs().decimal() + "0".repeat(@trailing_zeros)
  point = Int(@point) % (digits.size + 1)
  exponent = i128(tens) - @trailing_zeros + (digits.size - point)
  number = "{@sign(whole.sign() < 0)}{digits[..point]}.{digits[point..]}"
  marker = if @is_upper { "E" } else { "e" }
  "{number}{marker}{@sign(exponent < 0)}{"0".repeat(@leading_zeros)}{exponent.abs()}"
}

fn Spelling.sign(self, is_negative: Bool) -> Text {
  if is_negative { "-" } else if @has_plus { "+" } else { "" }
}

test "spelling makes no difference" (
  sample: FormatSample,
  x: Sample,
  far: Int,
  spelling: Spelling,
) {
  format = each(sample.format(), FloatFormat(38, sample.mantissa_width), FloatFormat(38, 600))
  tens = each(far, far / 30, far % 50, 0)
  expect outcome_of(() => format.parse_decimal(spelling.of(x.integer(), tens)))
    == outcome_of(() => format.parse_decimal("{x.integer().decimal()}e{tens}"))
}

// These exponents are too long for the model, so a float writes the text.
test "decimals at both ends of every exponent's range" {
  width = each(1..=38)
  (format, top) = (FloatFormat(width, 2), word_of("+".repeat(width)))
  (edge, zero) = (format.max_exponent, "0".repeat(width + 2))
  expect format.parse_decimal(float_of(121, edge - 4).decimal(9)) == inexact("{top}++")
  expect format.parse_decimal(float_of(122, edge - 4).decimal(9)) fails ExponentOverflow {}
  expect format.parse_decimal(float_of(41, -edge - 5).decimal(9)) == inexact("{top.negate()}0+")
  expect format.parse_decimal(float_of(40, -edge - 5).decimal(9)) == inexact(zero)
}

// No memory would hold this mantissa. So the test passes no text, which a thorough run would damage
// into a number that's in range.
test "a decimal that's far out of range costs nothing, however long the mantissa is" {
  format = FloatFormat(38, 1 << 50)
  huge = DecimalNumber { digits: Integer.from_int(1), exponent: 400_000_000_000_000_000 }
  expect format.pack_decimal(huge) fails ExponentOverflow {}
  tiny = format.pack_decimal(DecimalNumber { ..huge, exponent: -huge.exponent })
  expect tiny.word.value.is_zero() and tiny.word.width == format.width() and not tiny.is_exact
}

test "a decimal with a huge exponent packs as its float does" (
  x: Sample,
  width: TestWidth,
  far: Int,
) {
  (format, text) =
    (FloatFormat(38, width), "{x.integer().decimal()}e{far % 340_000_000_000_000_000}")
  value = Float.parse_decimal(text, width + 9)
  expect outcome_of(() => format.parse_decimal(text))?.word
    == outcome_of(() => format.pack(value))?.word
}

// A float writes each decimal, with enough digits to keep its leading trit in place.
test "a decimal overflows or becomes zero at once, however wide the mantissa" (
  x: Sample,
  exponent_width: ExponentWidth,
  near: u8,
  far: Size,
) {
  if x.size == 0 { return }

  format = FloatFormat(exponent_width, each(2, 2000, max(1 << 40, far - 38), max_width - 38))
  (top, bottom) = (format.max_exponent, format.last_place(-format.max_exponent))
  outward = each(1, 2, 3, 4, 5, 1 + Int(near), 1 + far)
  expect read_at(format, x, top + outward) fails ExponentOverflow {}
  tiny = read_at(format, x, bottom - outward)
  expect tiny == Packed { word: Word(Integer.zero(), format.width()), is_exact: false }
  if format.mantissa_width > 2000 { return }

  for place in [top, bottom] {
    expect format.unpack(read_at(format, x, place).word).leading_place() == place
  }
}

fn read_at(format: FloatFormat, x: Sample, place: Int) -> Packed {
  text = leading_at(x.integer(), place).decimal(x.size / 2 + 3)
  format.pack_decimal(DecimalNumber.parse(text))
}
