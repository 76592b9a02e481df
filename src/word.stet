// Machine words, which are integers with a fixed number of trits.

import ./block { Block, Trit }
import ./integer { DivisionByZero, Integer }
import ./meaning { fits_in }
import ./notation { Notation, ParseError }

// The most trits that any number can have, which is more than any memory holds.
internal const max_width = 1 << 56

internal type Width = Int where 1 <= it <= max_width

pub type Word { pub readonly value: Integer, pub readonly width: Width }
  // A word never holds more trits than its width.
  claim fits_in(@value.value(), @width)

pub Word is Equal

// No word or field can have the width that was asked for.
pub data InvalidWidth { width: Int }

pub InvalidWidth is Shown {
  fn text(self) -> Text { "a width of {@width} trits is out of range" }
}

pub data DoesNotFit {}

pub DoesNotFit is Shown {
  fn text(self) -> Text { "the value doesn't fit in the word" }
}

// A word was given where one of another width was needed.
pub data WidthMismatch { expected: Int, found: Int }

pub WidthMismatch is Shown {
  fn text(self) -> Text {
    "expected a word of width {@expected}, but it has width {@found}"
  }
}

pub data QuotientOverflow {}

pub QuotientOverflow is Shown {
  fn text(self) -> Text { "the quotient doesn't fit in a word" }
}

internal fn checked_width(width: Int) -> Width fails InvalidWidth {
  Width.of(width) else fail InvalidWidth { width }
}

internal fn Word.expect_width(self, expected: Int) fails WidthMismatch {
  if @width != expected { fail WidthMismatch { expected, found: @width } }
}

// Returns the word that has exactly that value.
pub fn Word.new(take value: Integer, width: Int) -> Word fails InvalidWidth | DoesNotFit {
  if value.trit_count() > checked_width(width) { fail DoesNotFit {} }
  Word { value, width }
}

// Keeps the value's low trits, as a register does when it overflows.
pub fn Word.wrap(value: Integer, width: Int) -> Word fails InvalidWidth {
  Word.low_trits(value, checked_width(width))
}

internal fn Word.low_trits(value: Integer, width: Width) -> Word {
  Word { value: value.wrap(width), width }
}

pub fn Word.negate(self) -> Word { Word { value: @value.negate(), width: @width } }

// The whole answer is word + carry × 3^width.
pub data WordSum { word: Word, carry: Trit }

pub fn Word.add(self, other: Word, carry: Trit = 0) -> WordSum fails WidthMismatch {
  other.expect_width(@width)
  sum = @value.add(other.value).add(Integer.from_int(carry))
  WordSum { word: Word.low_trits(sum, @width), carry: sum.trit(@width) }
}

// The carry is added here too, so one word's carry out is the next one's carry in.
pub fn Word.subtract(self, other: Word, carry: Trit = 0) -> WordSum fails WidthMismatch {
  @add(other.negate(), carry)
}

pub data WordPair { high: Word, low: Word }

// Puts this word's trits above the other's. The two may have any widths.
pub fn Word.join(self, low: Word) -> Word {
  Word { value: @value.shift_left(low.width).add(low.value), width: @width + low.width }
}

// Fails if either part would be empty.
pub fn Word.split(self, low_width: Int) -> WordPair fails InvalidWidth {
  if not (0 < low_width < @width) { fail InvalidWidth { width: low_width } }
  @split_inside(low_width)
}

internal fn Word.split_inside(self, low_width: Width) -> WordPair {
  WordPair {
    high: Word { value: @value.shift_right(low_width), width: @width - low_width },
    low: Word.low_trits(@value, low_width),
  }
}

// Both halves of the product have the operands' width.
pub fn Word.multiply(self, other: Word) -> WordPair fails WidthMismatch {
  other.expect_width(@width)
  Word { value: @value.multiply(other.value), width: 2 * @width }.split_inside(@width)
}

pub data WordDivision { quotient: Word, remainder: Word }

// Divides the number that two words make, by the rule of `Integer.divide`.
pub fn Word.divide(high: Word, low: Word, divisor: Word) -> WordDivision
    fails WidthMismatch | DivisionByZero | QuotientOverflow {
  width = high.width
  low.expect_width(width)
  divisor.expect_width(width)

  division = high.join(low).value.divide(divisor.value)
  if division.quotient.trit_count() > width { fail QuotientOverflow {} }
  WordDivision {
    quotient: Word { value: division.quotient, width },
    remainder: Word { value: division.remainder, width },
  }
}

// A positive count moves the trits left. Zeros come in at the other end.
pub fn Word.shift(self, count: Int) -> Word {
  if not (-@width < count < @width) { return Word { value: Integer.zero(), width: @width } }
  if count < 0 {
    return Word { value: @value.shift_right(-count), width: @width }
  }

  Word { value: @value.wrap(@width - count).shift_left(count), width: @width }
}

// A positive count moves the trits left. Those that leave come in at the other end.
pub fn Word.rotate(self, count: Int) -> Word {
  places = count.floor_mod(@width)
  if places == 0 { return self }
  parts = @split_inside(@width - places)
  parts.low.join(parts.high)
}

// Ternary logic's "and".
pub fn Word.tritwise_min(self, other: Word) -> Word fails WidthMismatch { @combine(other, :min) }

// Ternary logic's "or".
pub fn Word.tritwise_max(self, other: Word) -> Word fails WidthMismatch { @combine(other, :max) }

pub fn Word.tritwise_product(self, other: Word) -> Word fails WidthMismatch {
  @combine(other, :product)
}

// Each of these turns two zeros into a zero, so it leaves nothing above a word's width.
type Gate = min | max | product

fn Gate.apply(self, a: Block, b: Block) -> Block {
  match self {
    :min => a.tritwise_min(b)
    :max => a.tritwise_max(b)
    :product => a.tritwise_product(b)
  }
}

fn Word.combine(self, other: Word, gate: Gate) -> Word fails WidthMismatch {
  other.expect_width(@width)
  size = max(@value.blocks.size, other.value.blocks.size)
  blocks = List.filled_by(size, i => gate.apply(@value.block_at(i), other.value.block_at(i)))
  Word { value: Integer.from_blocks(blocks), width: @width }
}

// Reads trits in either notation, with the highest first. The width is the text's length.
pub fn Word.parse_ternary(text: Str) -> Word fails ParseError {
  Word { value: Integer.parse_ternary(text), width: text.size }
}

// Writes every trit, including any leading zeros.
pub fn Word.ternary(self, notation: Notation = :signs) -> Text {
  @value.padded_ternary(@width, notation)
}

pub Word is Shown {
  fn text(self) -> Text { @ternary() }
}
