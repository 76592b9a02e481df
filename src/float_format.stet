// Floats that are packed into words, with the exponent field high and the mantissa low.

part proofs/answers, proofs/decimals, proofs/packing

import ./float { DecimalNumber, ExponentOutOfRange, Float, leading_place_of, quotient_reaches }
import ./integer { DivisionByZero, Integer, NegativeRoot }
import ./meaning {
  are_equal, fits_in, is_nearest, is_shortened, length_of, magnitude, power_of_three, sign_of,
}
import ./notation { ParseError }
import ./scaling
import ./word { InvalidWidth, Width, WidthMismatch, Word, checked_width, max_width }

// A float's range is one trit wider than this, so it holds any product or quotient of two words.
type ExponentWidth = Int where 1 <= it <= 38
const always_in_range = "a float has room for any answer that a format works out"

// A word stands for mantissa × 3^(exponent - mantissa_width + 1).
pub type FloatFormat {
  pub readonly exponent_width: ExponentWidth,
  pub readonly mantissa_width: Width,
  max_exponent: Int,
}
  // This is the largest number that fits in the exponent field.
  claim 2 * @max_exponent + 1 == power_of_three(@exponent_width)
  claim 0 < @max_exponent < float.max_place and @exponent_width + @mantissa_width <= max_width

pub FloatFormat is Equal

// `is_exact` says whether the word equals the exact answer.
pub data Packed { word: Word, is_exact: Bool }

// What the high and the low trits of a word stand for.
pub spec fn FloatFormat.exponent_of(self, word: Word) -> Int {
  opaque

  unit = power_of_three(@mantissa_width)
  (word.number() + unit / 2).floor_div(unit)
}

pub spec fn FloatFormat.mantissa_of(self, word: Word) -> Int {
  opaque

  word.number() - @exponent_of(word) * power_of_three(@mantissa_width)
}

// Says whether the word is all zeros, or has its leading trit as high in the mantissa as it can be.
pub spec fn FloatFormat.is_packed(self, word: Word) -> Bool {
  (exponent, mantissa) = (@exponent_of(word), @mantissa_of(word))
  word.width == @exponent_width + @mantissa_width
    and if mantissa == 0 {
      exponent == 0
    } else {
      length_of(mantissa) == @mantissa_width or exponent == -@max_exponent
    }
}

// The place that a packed word was rounded to. For zero it's the lowest that the format has.
pub spec fn FloatFormat.rounding_place(self, word: Word) -> Int {
  exponent = if @mantissa_of(word) == 0 { -@max_exponent } else { @exponent_of(word) }
  exponent - @mantissa_width + 1
}

// Says whether the word is the packed one that's nearest to a / b × 3^exponent in its last place,
// with a tie going toward zero, and is called exact just if it's equal.
pub spec fn FloatFormat.is_answer(self, packed: Packed, a: Int, b: Int, exponent: Int) -> Bool {
  (mantissa, last) = (@mantissa_of(packed.word), @rounding_place(packed.word))
  (n, divisor) = (a * power_of_three(exponent - last), b * power_of_three(last - exponent))
  @is_packed(packed.word)
    and is_nearest(mantissa, n, divisor)
    and packed.is_exact == (mantissa * divisor == n)
}

// The same for the square root of n × 3^exponent, which lies between the word's value less half of
// its last place, and its value plus that half. There can't be a tie.
pub spec fn FloatFormat.is_root_answer(self, packed: Packed, n: Int, exponent: Int) -> Bool {
  (root, last) = (@mantissa_of(packed.word), @rounding_place(packed.word))
  (square, unit) = (n * power_of_three(exponent - 2 * last), power_of_three(2 * last - exponent))
  @is_packed(packed.word)
    and if n == 0 { root == 0 } else { is_nearest_root(root, square, unit) }
    and packed.is_exact == (root * root * unit == square)
}

spec fn is_nearest_root(root: Int, n: Int, divisor: Int) -> Bool {
  (below, above) = (max(0, 2 * root - 1), 2 * root + 1)
  root >= 0 and below * below * divisor < 4 * n < above * above * divisor
}

pub spec fn FloatFormat.is_too_large(self, a: Int, b: Int, exponent: Int) -> Bool {
  quotient_reaches(a, b, exponent, @max_exponent + 1)
}

pub data ExponentOverflow {}

pub ExponentOverflow is Shown {
  fn text(self) -> Text { "the value is too large for the format's exponent" }
}

pub fn FloatFormat.new(exponent_width: Int, mantissa_width: Int) -> FloatFormat fails InvalidWidth {
  claim succeeds
    == (1 <= exponent_width <= 38 and 1 <= mantissa_width <= max_width - exponent_width)
  claim if succeeds {
    result.exponent_width == exponent_width and result.mantissa_width == mantissa_width
  }

  if ExponentWidth.of(exponent_width) is none { fail InvalidWidth { width: exponent_width } }
  if checked_width(mantissa_width) > max_width - exponent_width {
    fail InvalidWidth { width: mantissa_width }
  }

  proof exponent_range_is_known(exponent_width)
  FloatFormat { exponent_width, mantissa_width, max_exponent: Int(3).pow(exponent_width) / 2 }
}

// The width of this format's words.
pub fn FloatFormat.width(self) -> Int {
  claim result == @exponent_width + @mantissa_width

  @exponent_width + @mantissa_width
}

// The place of the mantissa's last trit, in a word that has this exponent.
fn FloatFormat.last_place(self, exponent: Int) -> Int { exponent - @mantissa_width + 1 }

// Gives the word's exact value, even if its mantissa begins with zeros.
pub fn FloatFormat.unpack(self, word: Word) -> Float fails WidthMismatch {
  claim fails == (word.width != @width())
  claim if succeeds {
    result.is_exactly(@mantissa_of(word), @exponent_of(word) - @mantissa_width + 1)
      and length_of(result.mantissa.value()) <= @mantissa_width
  }

  word.expect_width(@width())
  fields = word.split_inside(@mantissa_width)
  exponent = fields.high.value.to_int() else panic("38 trits fit in an Int")
  proof fields_are_unique(self, word, exponent, fields.low.number())
  x = Float(fields.low.value, @last_place(exponent)) catch _ { panic(always_in_range) }
  proof zeros_only_lengthen(x, @last_place(exponent), @mantissa_width)
  x
}

// Puts the leading trit at the top of the mantissa, and drops the trits that don't fit. If its
// place is too low for the exponent, the mantissa begins with zeros, and may have nothing else.
pub fn FloatFormat.pack(self, x: Float) -> Packed fails ExponentOverflow {
  claim fails == @is_too_large(x.mantissa.value(), 1, x.exponent)
  claim fails == @is_above_the_range(x)
  claim if succeeds {
    @is_answer(result, x.mantissa.value(), 1, x.exponent) and @is_packing(result, x)
  }

  proof exact_answer_is_packed(self, x, x.mantissa.value(), x.exponent)
  if not x.is_zero() and x.leading_place() > @max_exponent { fail ExponentOverflow {} }
  @pack_in_range(x)
}

fn FloatFormat.pack_in_range(self, x: Float) -> Packed {
  require x.is_zero() or x.leading_place() <= @max_exponent
  claim @is_packing(result, x)

  exponent = max(x.leading_place(), -@max_exponent)
  last = @last_place(exponent)
  if x.is_zero() or x.leading_place() < last {
    proof meaning.length_decides_fit(x.mantissa.value(), max(0, last - x.exponent))
    return Packed { word: Word.low_trits(Integer.zero(), @width()), is_exact: x.is_zero() }
  }

  // A float's mantissa never ends in 0, so dropping any of it changes the value.
  is_exact = x.exponent >= last
  mantissa = if is_exact { x.mantissa_at(last) } else { x.mantissa.shift_right(last - x.exponent) }
  high = Word.low_trits(Integer.from_int(exponent), @exponent_width)
  proof kept_trits_fill_the_field(x, mantissa.value(), last, @mantissa_width)
  word = high.join(Word.low_trits(mantissa, @mantissa_width))
  proof fields_are_unique(self, word, exponent, mantissa.value())
  Packed { word, is_exact }
}

// A packed word is never refused, and comes back unchanged from unpacking and packing again.
pub proof fn packed_word_comes_back(format: FloatFormat, word: Word) {
  require format.is_packed(word)
  claim if format.unpack(word) returns x {
    not format.is_too_large(x.mantissa.value(), 1, x.exponent)
  }

  claim if format.pack(format.unpack(word)) returns back { back.word == word and back.is_exact }

  if format.unpack(word) returns x {
    unpacking_keeps_place(format, word, x)
    exact_answer_is_packed(format, x, x.mantissa.value(), x.exponent)
    prove every back: Packed {
      if format.is_packing(back, x) { back.word == word and back.is_exact }
    } by {
      same_fields_same_word(format, back.word, word)
    }
  }
}

// Marks an answer that lost trits before it was packed. That does no other harm if it kept as many
// as the mantissa has, since in balanced ternary two roundings give the same as one.
fn Packed.exact_only_if(take self, was_exact: Bool) -> Packed {
  Packed { word: @word, is_exact: @is_exact and was_exact }
}

pub fn FloatFormat.add(self, a: Word, b: Word) -> Packed fails WidthMismatch | ExponentOverflow {
  claim (fails WidthMismatch) == (a.width != @width() or b.width != @width())
  claim if @unpack(a) returns x and @unpack(b) returns y {
    low = min(x.exponent, y.exponent)
    sum = x.in_units(low) + y.in_units(low)
    fails == @is_too_large(sum, 1, low) and if succeeds { @is_answer(result, sum, 1, low) }
  }

  @pack_sum(@unpack(a), @unpack(b))
}

pub fn FloatFormat.subtract(self, a: Word, b: Word) -> Packed
    fails WidthMismatch | ExponentOverflow {
  claim (fails WidthMismatch) == (a.width != @width() or b.width != @width())
  claim if @unpack(a) returns x and @unpack(b) returns y {
    low = min(x.exponent, y.exponent)
    difference = x.in_units(low) - y.in_units(low)
    fails == @is_too_large(difference, 1, low)
      and if succeeds { @is_answer(result, difference, 1, low) }
  }

  @pack_sum(@unpack(a), @unpack(b).negate())
}

// This can't pack the exact sum, which is as long as the gap between the exponents.
fn FloatFormat.pack_sum(self, x: Float, y: Float) -> Packed fails ExponentOverflow {
  spec low = min(x.exponent, y.exponent)
  spec n = x.in_units(low) + y.in_units(low)

  proved require length_of(x.mantissa.value()) <= @mantissa_width
  proved require length_of(y.mantissa.value()) <= @mantissa_width
  claim fails == @is_too_large(n, 1, low)
  claim if succeeds { @is_answer(result, n, 1, low) }

  sum = x.add(y, @mantissa_width + 1) catch _ { panic(always_in_range) }

  // Terms that end at the same place have a sum with at most one more trit. Any other sum ends
  // where its lower term does, so nothing was dropped if that trit is still there.
  is_exact = x.is_zero()
    or y.is_zero()
    or x.exponent == y.exponent
    or sum.exponent == min(x.exponent, y.exponent)

  proof sum_loses_its_lowest_trit(sum, x, y, @mantissa_width)
  proof float.rounded_float_is_a_quotient(sum, n, low, @mantissa_width + 1)
  proof rounded_answer_is_packed(self, sum, is_exact, n, 1, low, @mantissa_width + 1)
  @pack(sum).exact_only_if(is_exact)
}

pub fn FloatFormat.multiply(self, a: Word, b: Word) -> Packed
    fails WidthMismatch | ExponentOverflow {
  claim (fails WidthMismatch) == (a.width != @width() or b.width != @width())
  claim if @unpack(a) returns x and @unpack(b) returns y {
    (n, exponent) = (x.mantissa.value() * y.mantissa.value(), x.exponent + y.exponent)
    fails == @is_too_large(n, 1, exponent) and if succeeds { @is_answer(result, n, 1, exponent) }
  }

  (x, y) = (@unpack(a), @unpack(b))
  product = exact_product(x, y)
  proof exact_answer_is_packed(
    self,
    product,
    x.mantissa.value() * y.mantissa.value(),
    x.exponent + y.exponent,
  )
  @pack(product)
}

fn exact_product(x: Float, y: Float) -> Float {
  claim result.is_exactly(x.mantissa.value() * y.mantissa.value(), x.exponent + y.exponent)

  Float(x.mantissa.multiply(y.mantissa), x.exponent + y.exponent) catch _ { panic(always_in_range) }
}

fn is_product(z: Float, x: Float, y: Float) -> Bool {
  spec n = x.mantissa.value() * y.mantissa.value()

  claim result == are_equal(n, x.exponent + y.exponent, z.mantissa.value(), z.exponent)

  product = exact_product(x, y)
  proof equal_floats_have_equal_values(product, n, x.exponent + y.exponent, z)
  product == z
}

// A tie goes toward zero.
pub fn FloatFormat.divide(self, a: Word, b: Word) -> Packed
    fails WidthMismatch | DivisionByZero | ExponentOverflow {
  claim (fails WidthMismatch) == (a.width != @width() or b.width != @width())
  claim if @unpack(a) returns x and @unpack(b) returns y {
    (n, d, exponent) = (x.mantissa.value(), y.mantissa.value(), x.exponent - y.exponent)
    (fails DivisionByZero) == (d == 0)
      and fails == (d == 0 or @is_too_large(n, d, exponent))
      and if succeeds { @is_answer(result, n, d, exponent) }
  }

  (x, y) = (@unpack(a), @unpack(b))
  quotient = x.divide(y, @mantissa_width) catch ExponentOutOfRange(_) { panic(always_in_range) }
  is_exact = is_product(x, quotient, y)
  proof rounded_answer_is_packed(
    self,
    quotient,
    is_exact,
    x.mantissa.value(),
    y.mantissa.value(),
    x.exponent - y.exponent,
    @mantissa_width,
  )
  @pack(quotient).exact_only_if(is_exact)
}

// A root is nearer to 1 than its square is, so it can't overflow.
pub fn FloatFormat.sqrt(self, word: Word) -> Packed fails WidthMismatch | NegativeRoot {
  claim (fails WidthMismatch) == (word.width != @width())
  claim if @unpack(word) returns x {
    fails == (x.mantissa.value() < 0)
      and if succeeds { @is_root_answer(result, x.mantissa.value(), x.exponent) }
  }

  x = @unpack(word)
  root = x.sqrt(@mantissa_width)
  (packed, is_exact) = (@pack_in_range(root), is_product(x, root, root))
  proof packed_root_is_the_answer(self, packed, root, is_exact, x.mantissa.value(), x.exponent)
  packed.exact_only_if(is_exact)
}

// Reads the texts that `Float.parse_decimal` does, and packs the number that they spell.
pub fn FloatFormat.parse_decimal(self, text: Str) -> Packed fails ParseError | ExponentOverflow {
  claim if DecimalNumber.parse(text) returns number {
    (a, b) = (number.numerator(), number.denominator())
    fails == @is_too_large(a, b, 0) and if succeeds { @is_answer(result, a, b, 0) }
  }

  @pack_decimal(DecimalNumber.parse(text))
}

fn FloatFormat.pack_decimal(self, number: DecimalNumber) -> Packed fails ExponentOverflow {
  spec a = number.numerator()
  spec b = number.denominator()

  claim fails == @is_too_large(a, b, 0)
  claim if succeeds { @is_answer(result, a, b, 0) }

  if number.digits.is_zero() { return @pack(Float.zero()) }

  match number.side_outside(@last_place(-@max_exponent), @max_exponent, @mantissa_width) {
    some(:above) => fail ExponentOverflow {}
    some(:below) => return @pack(Float.zero()).exact_only_if(false)
    none => {}
  }

  x = number.round(@mantissa_width) catch _ { panic(always_in_range) }
  is_exact = equals_decimal(x, number)
  proof rounded_answer_is_packed(self, x, is_exact, a, b, 0, @mantissa_width)
  @pack(x).exact_only_if(is_exact)
}

fn equals_decimal(x: Float, number: DecimalNumber) -> Bool {
  proved require x.mantissa.value() != 0, number.digits.value() != 0
  claim result
    == are_equal(x.mantissa.value() * number.denominator(), x.exponent, number.numerator(), 0)

  digits = Float.from_integer(number.digits)
  proof decimal_zeros_move_out(x, digits, number)
  if number.exponent >= 0 {
    is_scaled_up(x, digits, number.exponent)
  } else {
    is_scaled_up(digits, x, -number.exponent)
  }
}

// Says whether z is x × 10^tens, for an x that isn't zero. Three doesn't divide ten, so the power
// would have to be a factor of z's mantissa, and one that's too long for that is never worked out.
fn is_scaled_up(z: Float, x: Float, tens: Int) -> Bool {
  proved require x.mantissa.value() != 0, tens >= 0
  claim result == is_times_power_of_ten(z, x, tens)

  proof power_of_ten_lengthens(z, x, tens)
  if 2 * tens >= z.mantissa.trit_count() { return false }
  power = Float.from_integer(scaling.nearest(Integer.from_int(1), 0, tens))
  proof power_of_ten_has_no_zeros(power, tens)
  is_product(z, x, power)
}

// A whole number's decimal text gives the same result as packing it, or fails as that does.
pub proof fn whole_number_reads_as_it_packs(format: FloatFormat, n: Integer, text: Str) {
  require parsed_int(text) == n.value()
  claim if Float.from_integer(n) returns x and format.parse_decimal(text) returns read {
    not format.is_above_the_range(x) and if format.pack(x) returns packed { read == packed }
  }

  claim if Float.from_integer(n) returns x and format.parse_decimal(text) fails {
    format.is_above_the_range(x)
  }

  if Float.from_integer(n) returns x { exact_answer_is_packed(format, x, n.value(), 0) }
  equal_fractions_pack_alike(format, n.value(), 1, n.value(), 1)
}

spec fn are_equal_decimals(a: DecimalNumber, b: DecimalNumber) -> Bool {
  a.numerator() * b.denominator() == b.numerator() * a.denominator()
}

// Two texts whose digits and exponents make the same number give the same result, or both fail.
pub proof fn spelling_makes_no_difference(format: FloatFormat, text: Str, other: Str) {
  claim if DecimalNumber.parse(text) returns a
      and DecimalNumber.parse(other) returns b
      and format.parse_decimal(text) returns packed
      and format.parse_decimal(other) returns again {
    if are_equal_decimals(a, b) { again == packed }
  }

  claim if DecimalNumber.parse(text) returns a
      and DecimalNumber.parse(other) returns b
      and format.parse_decimal(text) succeeds
      and format.parse_decimal(other) fails {
    not are_equal_decimals(a, b)
  }

  if DecimalNumber.parse(text) returns a and DecimalNumber.parse(other) returns b {
    equal_fractions_pack_alike(
      format,
      a.numerator(),
      a.denominator(),
      b.numerator(),
      b.denominator(),
    )
  }
}
