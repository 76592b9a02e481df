// The terms that a format's public claims are written in. None of them is ever run.

part of float_format

// What the high and the low trits of a word stand for.
pub spec fn FloatFormat.exponent_of(self, word: Word) -> Int {
  opaque

  unit = power_of_three(@mantissa_width)
  (word.number() + unit / 2).floor_div(unit)
}

pub spec fn FloatFormat.mantissa_of(self, word: Word) -> Int {
  opaque

  word.number() - @exponent_of(word) * power_of_three(@mantissa_width)
}

// Says whether the word is all zeros, or has its leading trit as high in the mantissa as it can be.
pub spec fn FloatFormat.is_packed(self, word: Word) -> Bool {
  (exponent, mantissa) = (@exponent_of(word), @mantissa_of(word))
  word.width == @exponent_width + @mantissa_width
    and if mantissa == 0 {
      exponent == 0
    } else {
      length_of(mantissa) == @mantissa_width or exponent == -@max_exponent
    }
}

// The place that a packed word was rounded to. For zero it's the lowest that the format has.
pub spec fn FloatFormat.rounding_place(self, word: Word) -> Int {
  exponent = if @mantissa_of(word) == 0 { -@max_exponent } else { @exponent_of(word) }
  exponent - @mantissa_width + 1
}

// Says whether the word is the packed one that's nearest to a / b × 3^exponent in its last place,
// with a tie going toward zero, and is called exact just if it's equal.
pub spec fn FloatFormat.is_answer(self, packed: Packed, a: Int, b: Int, exponent: Int) -> Bool {
  (mantissa, last) = (@mantissa_of(packed.word), @rounding_place(packed.word))
  (n, divisor) = (a * power_of_three(exponent - last), b * power_of_three(last - exponent))
  @is_packed(packed.word)
    and is_nearest(mantissa, n, divisor)
    and packed.is_exact == (mantissa * divisor == n)
}

// The same for the square root of n × 3^exponent, which lies between the word's value less half of
// its last place, and its value plus that half. There can't be a tie.
pub spec fn FloatFormat.is_root_answer(self, packed: Packed, n: Int, exponent: Int) -> Bool {
  (root, last) = (@mantissa_of(packed.word), @rounding_place(packed.word))
  (square, unit) = (n * power_of_three(exponent - 2 * last), power_of_three(2 * last - exponent))
  @is_packed(packed.word)
    and if n == 0 { root == 0 } else { is_nearest_root(root, square, unit) }
    and packed.is_exact == (root * root * unit == square)
}

spec fn is_nearest_root(root: Int, n: Int, divisor: Int) -> Bool {
  (below, above) = (max(0, 2 * root - 1), 2 * root + 1)
  root >= 0 and below * below * divisor < 4 * n < above * above * divisor
}

// Says whether the leading trit of a / b × 3^exponent is at a higher place than the exponent field
// holds.
pub spec fn FloatFormat.is_too_large(self, a: Int, b: Int, exponent: Int) -> Bool {
  quotient_reaches(a, b, exponent, @max_exponent + 1)
}
