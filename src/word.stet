// Machine words, which are integers with a fixed number of trits.

import ./block { Trit }
import ./integer { Integer }
import ./meaning { fits_in }
import ./notation { Notation, ParseError }

// The most trits that any number can have, which is more than any memory holds.
const max_width = 1 << 56

internal type Width = Int where 1 <= it <= max_width

pub type Word { pub readonly value: Integer, pub readonly width: Width }
  // A word never holds more trits than its width.
  claim fits_in(@value.value(), @width)

pub Word is Equal

// No word or field can have the width that was asked for.
pub data InvalidWidth { width: Int }

pub InvalidWidth is Shown {
  fn text(self) -> Text { "a width of {@width} trits is out of range" }
}

pub data DoesNotFit {}

pub DoesNotFit is Shown {
  fn text(self) -> Text { "the value doesn't fit in the word" }
}

// A word was given where one of another width was needed.
pub data WidthMismatch { expected: Int, found: Int }

pub WidthMismatch is Shown {
  fn text(self) -> Text {
    "expected a word of width {@expected}, but it has width {@found}"
  }
}

internal fn checked_width(width: Int) -> Width fails InvalidWidth {
  Width.of(width) else fail InvalidWidth { width }
}

internal fn Word.expect_width(self, expected: Int) fails WidthMismatch {
  if @width != expected { fail WidthMismatch { expected, found: @width } }
}

// Returns the word that has exactly that value.
pub fn Word.new(take value: Integer, width: Int) -> Word fails InvalidWidth | DoesNotFit {
  if value.trit_count() > checked_width(width) { fail DoesNotFit {} }
  Word { value, width }
}

// Keeps the value's low trits, as a register does when it overflows.
pub fn Word.wrap(value: Integer, width: Int) -> Word fails InvalidWidth {
  Word.low_trits(value, checked_width(width))
}

internal fn Word.low_trits(value: Integer, width: Width) -> Word {
  Word { value: value.wrap(width), width }
}

pub fn Word.negate(self) -> Word { Word { value: @value.negate(), width: @width } }

// The whole answer is word + carry × 3^width.
pub data WordSum { word: Word, carry: Trit }

pub fn Word.add(self, other: Word, carry: Trit = 0) -> WordSum fails WidthMismatch {
  other.expect_width(@width)
  sum = @value.add(other.value).add(Integer.from_int(carry))
  WordSum { word: Word.low_trits(sum, @width), carry: sum.trit(@width) }
}

// The carry is added here too, so one word's carry out is the next one's carry in.
pub fn Word.subtract(self, other: Word, carry: Trit = 0) -> WordSum fails WidthMismatch {
  @add(other.negate(), carry)
}

// Reads trits in either notation, with the highest first. The width is the text's length.
pub fn Word.parse_ternary(text: Str) -> Word fails ParseError {
  Word { value: Integer.parse_ternary(text), width: text.size }
}

// Writes every trit, including any leading zeros.
pub fn Word.ternary(self, notation: Notation = :signs) -> Text {
  @value.padded_ternary(@width, notation)
}

pub Word is Shown {
  fn text(self) -> Text { @ternary() }
}
