// Floats that are packed into words, with the exponent field high and the mantissa low.

import ./float { ExponentOutOfRange, Float }
import ./integer { DivisionByZero, Integer, NegativeRoot }
import ./word { InvalidWidth, Width, WidthMismatch, Word, checked_width, max_width }

// A float's range is one trit wider than this, so it holds any product or quotient of two words.
type ExponentWidth = Int where 1 <= it <= 38
const always_in_range = "a float has room for any answer from a format's words"

// A word stands for mantissa × 3^(exponent - mantissa_width + 1).
pub type FloatFormat {
  pub readonly exponent_width: ExponentWidth,
  pub readonly mantissa_width: Width,
  max_exponent: Int,
}

pub FloatFormat is Equal

// `is_exact` says whether the word equals the exact answer.
pub data Packed { word: Word, is_exact: Bool }

pub data ExponentOverflow {}

pub ExponentOverflow is Shown {
  fn text(self) -> Text { "the value is too large for the format's exponent" }
}

pub fn FloatFormat.new(exponent_width: Int, mantissa_width: Int) -> FloatFormat fails InvalidWidth {
  if ExponentWidth.of(exponent_width) is none { fail InvalidWidth { width: exponent_width } }
  if checked_width(mantissa_width) > max_width - exponent_width {
    fail InvalidWidth { width: mantissa_width }
  }

  FloatFormat { exponent_width, mantissa_width, max_exponent: Int(3).pow(exponent_width) / 2 }
}

// The width of this format's words.
pub fn FloatFormat.width(self) -> Int { @exponent_width + @mantissa_width }

// The place of the mantissa's last trit, in a word that has this exponent.
fn FloatFormat.last_place(self, exponent: Int) -> Int { exponent - @mantissa_width + 1 }

// Gives the word's exact value, even if its mantissa begins with zeros.
pub fn FloatFormat.unpack(self, word: Word) -> Float fails WidthMismatch {
  word.expect_width(@width())
  fields = word.split_inside(@mantissa_width)
  exponent = fields.high.value.to_int() else panic("38 trits fit in an Int")
  Float(fields.low.value, @last_place(exponent)) catch _ { panic(always_in_range) }
}

// Puts the leading trit at the top of the mantissa, and drops the trits that don't fit. If its
// place is too low for the exponent, the mantissa begins with zeros, and may have nothing else.
pub fn FloatFormat.pack(self, x: Float) -> Packed fails ExponentOverflow {
  if not x.is_zero() and x.leading_place() > @max_exponent { fail ExponentOverflow {} }
  @pack_in_range(x)
}

fn FloatFormat.pack_in_range(self, x: Float) -> Packed {
  exponent = max(x.leading_place(), -@max_exponent)
  last = @last_place(exponent)
  if x.is_zero() or x.leading_place() < last {
    return Packed { word: Word.low_trits(Integer.zero(), @width()), is_exact: x.is_zero() }
  }

  // A float's mantissa never ends in 0, so dropping any of it changes the value.
  is_exact = x.exponent >= last
  mantissa = if is_exact { x.mantissa_at(last) } else { x.mantissa.shift_right(last - x.exponent) }
  high = Word.low_trits(Integer.from_int(exponent), @exponent_width)
  Packed { word: high.join(Word.low_trits(mantissa, @mantissa_width)), is_exact }
}

// Marks an answer that lost trits before it was packed. That does no other harm if it kept as many
// as the mantissa has, since in balanced ternary two roundings give the same as one.
fn Packed.exact_only_if(take self, was_exact: Bool) -> Packed {
  Packed { word: @word, is_exact: @is_exact and was_exact }
}

pub fn FloatFormat.add(self, a: Word, b: Word) -> Packed fails WidthMismatch | ExponentOverflow {
  @pack_sum(@unpack(a), @unpack(b))
}

pub fn FloatFormat.subtract(self, a: Word, b: Word) -> Packed
    fails WidthMismatch | ExponentOverflow {
  @pack_sum(@unpack(a), @unpack(b).negate())
}

// The exact sum is never worked out, since it's as long as the gap between the exponents.
fn FloatFormat.pack_sum(self, x: Float, y: Float) -> Packed fails ExponentOverflow {
  sum = x.add(y, @mantissa_width + 1) catch _ { panic(always_in_range) }

  // Terms that end at the same place have a sum with at most one more trit. Any other sum ends
  // where its lower term does, so nothing was dropped if that trit is still there.
  is_exact = x.is_zero()
    or y.is_zero()
    or x.exponent == y.exponent
    or sum.exponent == min(x.exponent, y.exponent)

  @pack(sum).exact_only_if(is_exact)
}

pub fn FloatFormat.multiply(self, a: Word, b: Word) -> Packed
    fails WidthMismatch | ExponentOverflow {
  @pack(exact_product(@unpack(a), @unpack(b)))
}

fn exact_product(x: Float, y: Float) -> Float {
  Float(x.mantissa.multiply(y.mantissa), x.exponent + y.exponent) catch _ { panic(always_in_range) }
}

// A tie goes toward zero.
pub fn FloatFormat.divide(self, a: Word, b: Word) -> Packed
    fails WidthMismatch | DivisionByZero | ExponentOverflow {
  (x, y) = (@unpack(a), @unpack(b))
  quotient = x.divide(y, @mantissa_width) catch ExponentOutOfRange(_) { panic(always_in_range) }
  @pack(quotient).exact_only_if(exact_product(quotient, y) == x)
}

// A root is nearer to 1 than its square is, so it can't overflow.
pub fn FloatFormat.sqrt(self, word: Word) -> Packed fails WidthMismatch | NegativeRoot {
  x = @unpack(word)
  root = x.sqrt(@mantissa_width)
  @pack_in_range(root).exact_only_if(exact_product(root, root) == x)
}
