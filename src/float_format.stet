// Floats that are packed into words, with the exponent field high and the mantissa low. This
// file has the format itself, and packs and unpacks its words.

part float_format_arithmetic, float_format_decimal, float_format_laws, float_format_specs
part proofs/answers, proofs/decimals, proofs/packing

import ./float { DecimalNumber, ExponentOutOfRange, Float, leading_place_of, quotient_reaches }
import ./integer { DivisionByZero, Integer, NegativeRoot }
import ./meaning {
  are_equal, fits_in, is_nearest, is_shortened, length_of, magnitude, power_of_three, sign_of,
}
import ./notation { ParseError }
import ./scaling
import ./word { InvalidWidth, Width, WidthMismatch, Word, checked_width, max_width }

// A float's range is one trit wider than this, so it holds any product or quotient of two words.
type ExponentWidth = Int where 1 <= it <= 38
const always_in_range = "a float has room for any answer that a format works out"

// A word stands for mantissa × 3^(exponent - mantissa_width + 1).
pub type FloatFormat {
  pub readonly exponent_width: ExponentWidth,
  pub readonly mantissa_width: Width,
  max_exponent: Int,
}
  // This is the largest number that fits in the exponent field.
  claim 2 * @max_exponent + 1 == power_of_three(@exponent_width)
  claim 0 < @max_exponent < float.max_place and @exponent_width + @mantissa_width <= max_width

pub FloatFormat is Equal

// `is_exact` says whether the word equals the exact answer.
pub data Packed { word: Word, is_exact: Bool }

pub data ExponentOverflow {}

pub ExponentOverflow is Shown {
  fn text(self) -> Text { "the value is too large for the format's exponent" }
}

pub fn FloatFormat.new(exponent_width: Int, mantissa_width: Int) -> FloatFormat fails InvalidWidth {
  claim succeeds
    == (1 <= exponent_width <= 38 and 1 <= mantissa_width <= max_width - exponent_width)
  claim if succeeds {
    result.exponent_width == exponent_width and result.mantissa_width == mantissa_width
  }

  if ExponentWidth.of(exponent_width) is none { fail InvalidWidth { width: exponent_width } }
  if checked_width(mantissa_width) > max_width - exponent_width {
    fail InvalidWidth { width: mantissa_width }
  }

  proof exponent_range_is_known(exponent_width)
  FloatFormat { exponent_width, mantissa_width, max_exponent: Int(3).pow(exponent_width) / 2 }
}

// The width of this format's words.
pub fn FloatFormat.width(self) -> Int {
  claim result == @exponent_width + @mantissa_width

  @exponent_width + @mantissa_width
}

// The place of the mantissa's last trit, in a word that has this exponent.
fn FloatFormat.last_place(self, exponent: Int) -> Int { exponent - @mantissa_width + 1 }

// Gives the word's exact value, even if its mantissa begins with zeros.
pub fn FloatFormat.unpack(self, word: Word) -> Float fails WidthMismatch {
  claim fails == (word.width != @width())
  claim if succeeds {
    result.is_exactly(@mantissa_of(word), @exponent_of(word) - @mantissa_width + 1)
      and length_of(result.mantissa.value()) <= @mantissa_width
  }

  word.expect_width(@width())
  fields = word.split_inside(@mantissa_width)
  exponent = fields.high.value.to_int() else panic("38 trits fit in an Int")
  proof fields_are_unique(self, word, exponent, fields.low.number())
  x = Float(fields.low.value, @last_place(exponent)) catch _ { panic(always_in_range) }
  proof zeros_only_lengthen(x, @last_place(exponent), @mantissa_width)
  x
}

// Puts the leading trit at the top of the mantissa, and drops the trits that don't fit. If its
// place is too low for the exponent, the mantissa begins with zeros, and may have nothing else.
pub fn FloatFormat.pack(self, x: Float) -> Packed fails ExponentOverflow {
  claim fails == @is_too_large(x.mantissa.value(), 1, x.exponent)
  claim if succeeds { @is_answer(result, x.mantissa.value(), 1, x.exponent) }

  proof exact_answer_is_packed(self, x, x.mantissa.value(), x.exponent)
  @pack_trits(x)
}

// Does the work of `pack`. Its claims say which trits are kept, which the proofs need when the
// float is an answer that was already rounded once.
fn FloatFormat.pack_trits(self, x: Float) -> Packed fails ExponentOverflow {
  claim fails == @is_above_the_range(x)
  claim if succeeds { @is_packing(result, x) }

  if not x.is_zero() and x.leading_place() > @max_exponent { fail ExponentOverflow {} }
  @pack_in_range(x)
}

fn FloatFormat.pack_in_range(self, x: Float) -> Packed {
  require x.is_zero() or x.leading_place() <= @max_exponent
  claim @is_packing(result, x)

  exponent = max(x.leading_place(), -@max_exponent)
  last = @last_place(exponent)
  if x.is_zero() or x.leading_place() < last {
    proof meaning.length_decides_fit(x.mantissa.value(), max(0, last - x.exponent))
    return Packed { word: Word.low_trits(Integer.zero(), @width()), is_exact: x.is_zero() }
  }

  // A float's mantissa never ends in 0, so dropping any of it changes the value.
  is_exact = x.exponent >= last
  mantissa = if is_exact { x.mantissa_at(last) } else { x.mantissa.shift_right(last - x.exponent) }
  high = Word.low_trits(Integer.from_int(exponent), @exponent_width)
  proof kept_trits_fill_the_field(x, mantissa.value(), last, @mantissa_width)
  word = high.join(Word.low_trits(mantissa, @mantissa_width))
  proof fields_are_unique(self, word, exponent, mantissa.value())
  Packed { word, is_exact }
}

// Marks an answer that lost trits before it was packed. That does no other harm if it kept as many
// as the mantissa has, since in balanced ternary two roundings give the same as one.
fn Packed.exact_only_if(take self, was_exact: Bool) -> Packed {
  Packed { word: @word, is_exact: @is_exact and was_exact }
}
