import ./reference { Sample, TestWidth, all_words, nearest, power, to_big, word_of }

test "a word is made exactly, or from the low trits" {
  five = Word(Integer.from_int(5), 6)
  expect five.value == Integer.from_int(5) and five.width == 6
  expect "{five}" == "000+--" and five.ternary(:letters) == "0001TT"
  expect word_of("000+--") == five and word_of("0001TT") == five
  expect "{Word(Integer.from_int(13), 3)}" == "+++"
  expect Word(Integer.from_int(14), 3) fails DoesNotFit {}
  expect "{Word.wrap(Integer.from_int(14), 3)}" == "---"
}

expect word_of("0+") != word_of("00+")

test "a value is refused just when it doesn't fit" (x: Sample, any_width: TestWidth) {
  (n, width) = (x.integer(), each(any_width, max(1, x.size), max(1, x.size - 1)))
  above = nearest(to_big(n), power(3, width))
  expect to_big(Word.wrap(n, width).value) == to_big(n).sub(above.mul(power(3, width)))
  if above.is_zero() {
    expect Word(n, width).value == n and Word(n, width) == Word.wrap(n, width)
  } else {
    expect Word(n, width) fails DoesNotFit {}
  }
}

test "a word has at least one trit" {
  width = each(0, -1, Int.min_value(), Int.max_value())
  expect Word(Integer.zero(), width) fails InvalidWidth { .. }
  expect Word.wrap(Integer.zero(), width) fails InvalidWidth { .. }
}

test "text shows every trit, and reads back" (x: Sample, width: TestWidth, notation: Notation) {
  text = x.word(width).ternary(notation)
  expect text == x.word(width).value.ternary(notation).pad_start(width, '0')
  expect Word.parse_ternary(text) == x.word(width)
}

expect Word.parse_ternary("") fails :missing_digit(0)
expect Word.parse_ternary("+-10") fails :unexpected_character(2)
expect Word.parse_ternary("0+é") fails :unexpected_character(2)

expect "{InvalidWidth { width: 0 }}" == "a width of 0 trits is out of range"

fn sum_of(text: Str, carry: Trit) -> WordSum { WordSum { word: word_of(text), carry } }

expect word_of("+++").add(word_of("00+")) == sum_of("---", 1)
expect word_of("+++").add(word_of("+++"), carry: 1) == sum_of("000", 1)
expect word_of("---").subtract(word_of("+++"), carry: -1) == sum_of("000", -1)
expect word_of("0+0").subtract(word_of("00+"), carry: 1) == sum_of("0+0", 0)
expect word_of("0+0").subtract(word_of("00+")) == sum_of("0+-", 0)
expect word_of("0+").add(word_of("00+")) fails WidthMismatch { expected: 2, found: 3 }
expect word_of("00+").subtract(word_of("0+")) fails WidthMismatch { expected: 3, found: 2 }

expect "{WidthMismatch { expected: 2, found: 3 }}"
  == "expected a word of width 2, but it has width 3"

test "a carry in runs through the whole word" {
  width = each(1, 63, 64, 65, 128)
  (ones, zero) = (word_of("+".repeat(width)), word_of("0".repeat(width)))
  expect ones.add(zero, carry: 1) == sum_of("-".repeat(width), 1)
}

fn expect_exact_sums(a: Word, b: Word, carry: Trit) {
  (x, y) = (to_big(a.value), to_big(b.value))
  for (sum, exact) in [(a.add(b, carry), x.add(y)), (a.subtract(b, carry), x.sub(y))] {
    expect sum.word.width == a.width and sum.word.value.trit_count() <= a.width
    expect to_big(sum.word.value).add(power(3, a.width).mul_int(sum.carry)) == exact.add_int(carry)
  }
}

test "with its carry, a sum or difference is exact" (x: Sample, y: Sample, width: TestWidth) {
  expect_exact_sums(x.word(width), y.word(width), each(-1, 0, 1))
}

test "every sum and difference of short words is exact" {
  (words, carry) = (all_words(each(1, 2, 3)), each(-1, 0, 1))
  for a in words {
    for b in words { expect_exact_sums(a, b, carry) }
  }
}

fn pair_of(high: Str, low: Str) -> WordPair { WordPair { high: word_of(high), low: word_of(low) } }

expect word_of("+0--").split(3) == pair_of("+", "0--")
expect word_of("+").join(word_of("0--")) == word_of("+0--")

test "neither part of a split can be empty" {
  low_width = each(4, 5, 0, -1, Int.min_value(), Int.max_value())
  expect word_of("+0--").split(low_width) fails InvalidWidth { .. }
}

test "words join as their texts do" (x: Sample, y: Sample, widths: (TestWidth, TestWidth)) {
  (high, low) = (x.word(widths.0), y.word(widths.1))
  expect high.join(low) == word_of("{high}{low}")
  expect high.join(low).split(low.width) == WordPair { high, low }
}

expect word_of("+++").multiply(word_of("+++")) == pair_of("+-0", "+-+")
expect word_of("+++").multiply(word_of("++")) fails WidthMismatch { .. }

test "with its high word, a product is exact" (x: Sample, y: Sample, width: TestWidth) {
  (a, b) = (x.word(width), y.word(width))
  product = a.multiply(b)
  expect product.high.width == width and product.low.width == width
  expect to_big(word_of("{product.high}{product.low}").value)
    == to_big(a.value).mul(to_big(b.value))
}

fn divided(high: Str, low: Str, divisor: Str) -> Text {
  division = Word.divide(word_of(high), word_of(low), word_of(divisor))
  "{division.quotient} rest {division.remainder}"
}

expect divided("+-0", "+-+", "+++") == "+++ rest 000"
expect divided("00+", "000", "0+-") == "+++ rest 00+"
expect divided("00-", "000", "0+-") == "--- rest 00-"
expect divided("000", "+-+", "0-+") == "0-0 rest 00+"
expect divided("000", "-+-", "0-+") == "0+0 rest 00-"
expect divided("00+", "00+", "0+-") fails QuotientOverflow {}
expect divided("00+", "00+", "000") fails DivisionByZero {}
expect divided("00", "00+", "00+") fails WidthMismatch { .. }
expect divided("000", "0+", "00+") fails WidthMismatch { .. }
expect divided("000", "00+", "00") fails WidthMismatch { .. }

fn expect_nearest_quotient(high: Word, low: Word, divisor: Word) {
  if divisor.value.is_zero() {
    expect Word.divide(high, low, divisor) fails DivisionByZero {}
    return
  }

  (n, d) = (to_big(word_of("{high}{low}").value), to_big(divisor.value))
  quotient = nearest(n, d)
  if quotient.abs().mul_int(2).compare(power(3, low.width)) > 0 {
    expect Word.divide(high, low, divisor) fails QuotientOverflow {}
    return
  }

  division = Word.divide(high, low, divisor)
  expect division.quotient.width == low.width and division.remainder.width == low.width
  expect to_big(division.quotient.value) == quotient
  expect to_big(division.remainder.value) == n.sub(quotient.mul(d))
}

test "a quotient is the nearest, if that fits" (x: Sample, y: Sample, z: Sample, width: TestWidth) {
  (low, divisor) = (y.word(width), z.word(width))
  high = each(x.word(width), x.word(width).multiply(divisor).high)
  expect_nearest_quotient(high, low, divisor)
}

test "every division of short words gives the nearest quotient, if that fits" {
  words = all_words(each(1, 2))
  for high in words {
    for low in words {
      for divisor in words { expect_nearest_quotient(high, low, divisor) }
    }
  }
}

test "trits move left for a positive count, and right for a negative one" {
  word = word_of("+0--")
  expect "{word.shift(1)} {word.shift(-1)} {word.shift(Int.min_value())}" == "0--0 0+0- 0000"
  expect "{word.rotate(5)} {word.rotate(-1)}" == "0--+ -+0-"
}

test "a shift or a rotation moves each trit" (x: Sample, width: TestWidth, near: i8, far: Int) {
  count = each(Int(near), far, 0, width - 1, width, 1 - width, Int.min_value(), Int.max_value())
  text = "{x.word(width)}"
  var shifted = "", rotated = ""
  for i in 0..width {
    from = i128(i) + count
    shifted.push(if 0 <= from < width { text[Int(from)] } else { '0' })
    rotated.push(text[Int(from.floor_mod(width))])
  }

  expect x.word(width).shift(count) == word_of(shifted)
  expect x.word(width).rotate(count) == word_of(rotated)
}

test "logic works trit by trit" {
  (a, b) = (word_of("+0--"), word_of("0++-"))
  expect "{a.tritwise_min(b)} {a.tritwise_max(b)} {a.tritwise_product(b)}" == "00-- +++- 00-+"
  expect "{a.negate()} {b.negate()}" == "-0++ 0--+"
}

expect word_of("0+").tritwise_min(word_of("00+")) fails WidthMismatch { .. }
expect word_of("0+").tritwise_max(word_of("00+")) fails WidthMismatch { .. }
expect word_of("0+").tritwise_product(word_of("00+")) fails WidthMismatch { .. }

fn trit_by_trit(a: Word, b: Word, rule: fn(Trit, Trit) -> Trit) -> Word {
  trits = List.filled_by(a.width, place => rule(a.value.trit(place), b.value.trit(place)))
  Word(Integer.from_trits(trits), a.width)
}

test "logic agrees with a loop over the trits" (x: Sample, y: Sample, width: TestWidth) {
  (a, b) = (x.word(width), y.word(width))
  expect a.tritwise_min(b) == trit_by_trit(a, b, (s, t) => min(s, t))
  expect a.tritwise_max(b) == trit_by_trit(a, b, (s, t) => max(s, t))
  expect a.tritwise_product(b) == trit_by_trit(a, b, (s, t) => s * t)
  expect a.negate() == trit_by_trit(a, b, (s, _) => -s)
}

test "the widest words are divided by the usual rules" {
  width = each((1 << 55) + 1, max_width)
  (zero, five) = (Word(Integer.zero(), width), Word(Integer.from_int(5), width))
  expect Word.divide(zero, five, five)
    == WordDivision { quotient: Word(Integer.from_int(1), width), remainder: zero }
  expect Word.divide(zero, Word(Integer.from_int(-7), width), Word(Integer.from_int(2), width))
    == WordDivision {
      quotient: Word(Integer.from_int(-3), width),
      remainder: Word(Integer.from_int(-1), width),
    }

  expect Word.divide(each(zero, five), five, zero) fails DivisionByZero {}
}

// Makes each call that keeps a short value short, and that needn't make a wider word.
fn short_results(x: Sample, y: Sample, width: Width) -> List<Integer> {
  (a, b, zero) = (x.word(width), y.word(width), Word(Integer.zero(), width))
  (sum, difference, parts) = (a.add(b, carry: 1), a.subtract(b), a.split(9))
  var words: List<Word> = [
    sum.word,
    difference.word,
    a.negate(),
    a.shift(9),
    a.shift(-9),
    a.rotate(9),
  ]
  words += [a.tritwise_min(b), a.tritwise_max(b), a.tritwise_product(b)]
  words += [Word.wrap(a.value, width), parts.high.join(parts.low)]
  if b.value.is_zero() {
    expect Word.divide(a, a, b) fails DivisionByZero {}
  } else {
    division = Word.divide(zero, a, b)
    words += [division.quotient, division.remainder]
  }

  expect words.all(word => word.width == width)
  words.map(word => word.value)
}

test "short values give the same results at every width" (x: Sample, y: Sample, far: Size) {
  // This is wide enough for any sample's results.
  enough = 400
  width = each(max(enough, far), max(enough, max_width - far), max_width / 2 + 1, max_width)
  expect short_results(x, y, width) == short_results(x, y, enough)
}
