// Machine words, which are integers with a fixed number of trits.

part proofs/word

import ./block { Block, Trit, block_size }
import ./integer { DivisionByZero, Integer, run_value, trit_at }
import ./meaning { fits_in, is_nearest, is_shortened, length_of, magnitude, power_of_three }
import ./notation { Notation, ParseError, is_ternary, is_written_in, ternary_value }

// The most trits that any number can have, which is more than any memory holds.
internal const max_width = Size.largest()

internal type Width = Int where 1 <= it <= max_width

pub type Word { pub readonly value: Integer, pub readonly width: Width }
  // A word never holds more trits than its width.
  claim fits_in(@value.value(), @width)

pub Word is Equal

// The number that a word stands for.
pub spec fn Word.number(self) -> Int { @value.value() }

pub spec fn Word.holds(self, n: Int, width: Int) -> Bool { @number() == n and @width == width }

// Says whether the word has the low trits of n. Only one word of its width does.
pub spec fn Word.is_end_of(self, n: Int) -> Bool { (n - @number()) % power_of_three(@width) == 0 }

// No word or field can have the width that was asked for.
pub data InvalidWidth { width: Int }

pub InvalidWidth is Shown {
  fn text(self) -> Text { "a width of {@width} trits is out of range" }
}

pub data DoesNotFit {}

pub DoesNotFit is Shown {
  fn text(self) -> Text { "the value doesn't fit in the word" }
}

// A word was given where one of another width was needed.
pub data WidthMismatch { expected: Int, found: Int }

pub WidthMismatch is Shown {
  fn text(self) -> Text {
    "expected a word of width {@expected}, but it has width {@found}"
  }
}

pub data QuotientOverflow {}

pub QuotientOverflow is Shown {
  fn text(self) -> Text { "the quotient doesn't fit in a word" }
}

internal fn checked_width(width: Int) -> Width fails InvalidWidth {
  Width.of(width) else fail InvalidWidth { width }
}

internal fn Word.expect_width(self, expected: Int) fails WidthMismatch {
  if @width != expected { fail WidthMismatch { expected, found: @width } }
}

// Returns the word that has exactly that value.
pub fn Word.new(take value: Integer, width: Int) -> Word fails InvalidWidth | DoesNotFit {
  claim (fails InvalidWidth) == not (1 <= width <= max_width)
  claim if 1 <= width <= max_width { fails == not fits_in(value.value(), width) }
  claim if succeeds { result.holds(value.value(), width) }

  proof if width >= 0 { meaning.length_decides_fit(value.value(), width) }
  if value.trit_count() > checked_width(width) { fail DoesNotFit {} }
  Word { value, width }
}

// Keeps the value's low trits, as a register does when it overflows.
pub fn Word.wrap(value: Integer, width: Int) -> Word fails InvalidWidth {
  claim fails == not (1 <= width <= max_width)
  claim if succeeds { result.width == width and result.is_end_of(value.value()) }

  Word.low_trits(value, checked_width(width))
}

internal fn Word.low_trits(value: Integer, width: Width) -> Word {
  claim result.holds(run_value(value.blocks, 0, width), width) and result.is_end_of(value.value())
  claim if fits_in(value.value(), width) { result.number() == value.value() }

  Word { value: value.wrap(width), width }
}

pub fn Word.negate(self) -> Word {
  claim result.holds(-@number(), @width) and result.value.has_swapped_masks(@value)

  Word { value: @value.negate(), width: @width }
}

// The whole answer is word + carry × 3^width.
pub data WordSum { word: Word, carry: Trit }

pub spec fn WordSum.is_exactly(self, n: Int, width: Int) -> Bool {
  @word.width == width and @word.number() + @carry * power_of_three(width) == n
}

pub fn Word.add(self, other: Word, carry: Trit = 0) -> WordSum fails WidthMismatch {
  claim fails == (other.width != @width)
  claim if succeeds {
    result.is_exactly(@number() + other.number() + carry, @width)
  }

  other.expect_width(@width)
  sum = @value.add(other.value).add(Integer.from_int(carry))
  proof integer.nothing_above_the_width(sum, @width + 1)
  WordSum { word: Word.low_trits(sum, @width), carry: sum.trit(@width) }
}

// The carry is added here too, so one word's carry out is the next one's carry in.
pub fn Word.subtract(self, other: Word, carry: Trit = 0) -> WordSum fails WidthMismatch {
  claim fails == (other.width != @width)
  claim if succeeds {
    result.is_exactly(@number() - other.number() + carry, @width)
  }

  @add(other.negate(), carry)
}

pub data WordPair { high: Word, low: Word }

pub spec fn joined(high: Word, low: Word) -> Int {
  high.number() * power_of_three(low.width) + low.number()
}

pub spec fn WordPair.is_exactly(self, n: Int, high_width: Int, low_width: Int) -> Bool {
  joined(@high, @low) == n and @high.width == high_width and @low.width == low_width
}

// Puts this word's trits above the other's. The two may have any widths.
pub fn Word.join(self, low: Word) -> Word {
  claim result.holds(joined(self, low), @width + low.width)

  proof meaning.shortened_fits(@number(), joined(self, low), low.width, @width)
  Word { value: @value.shift_left(low.width).add(low.value), width: @width + low.width }
}

// Fails if either part would be empty.
pub fn Word.split(self, low_width: Int) -> WordPair fails InvalidWidth {
  claim fails == not (0 < low_width < @width)
  claim if succeeds { result.is_exactly(@number(), @width - low_width, low_width) }

  if not (0 < low_width < @width) { fail InvalidWidth { width: low_width } }
  @split_inside(low_width)
}

internal fn Word.split_inside(self, low_width: Width) -> WordPair {
  require low_width < @width
  claim result.is_exactly(@number(), @width - low_width, low_width)
  claim result.low.number() == run_value(@value.blocks, 0, low_width)

  high = @value.shift_right(low_width)
  proof meaning.shortened_fits(high.value(), @number(), low_width, @width - low_width)
  WordPair {
    high: Word { value: high, width: @width - low_width },
    low: Word.low_trits(@value, low_width),
  }
}

// Both halves of the product have the operands' width.
pub fn Word.multiply(self, other: Word) -> WordPair fails WidthMismatch {
  claim fails == (other.width != @width)
  claim if succeeds {
    result.is_exactly(@number() * other.number(), @width, @width)
  }

  other.expect_width(@width)
  proof meaning.product_fits(@number(), @width, other.number(), @width)
  Word { value: @value.multiply(other.value), width: 2 * @width }.split_inside(@width)
}

pub data WordDivision { quotient: Word, remainder: Word }

// Divides the number that two words make, by the rule of `Integer.divide`.
pub fn Word.divide(high: Word, low: Word, divisor: Word) -> WordDivision
    fails WidthMismatch | DivisionByZero | QuotientOverflow {
  spec n = joined(high, low)
  spec d = divisor.number()
  spec is_one_width = low.width == high.width and divisor.width == high.width

  claim (fails WidthMismatch) == not is_one_width
  claim if is_one_width { (fails DivisionByZero) == (d == 0) }

  // The largest quotient that fits is just under half of 3^width, and a tie goes toward zero.
  claim if is_one_width and d != 0 {
    fails == (2 * magnitude(n) > magnitude(d) * power_of_three(high.width))
  }

  claim if succeeds {
    quotient = result.quotient.number()
    is_nearest(quotient, n, d)
      and result.quotient.width == high.width
      and result.remainder.holds(n - quotient * d, high.width)
  }

  width = high.width
  low.expect_width(width)
  divisor.expect_width(width)
  if divisor.value.is_zero() { fail DivisionByZero {} }

  // The dividend isn't made by `join`, since it may be wider than a word can be.
  division = high.value.shift_left(width).add(low.value).divide_by_nonzero(divisor.value)
  proof meaning.quotient_fits(division.quotient.value(), n, d, width)
  proof meaning.length_decides_fit(division.quotient.value(), width)
  if division.quotient.trit_count() > width { fail QuotientOverflow {} }
  WordDivision {
    quotient: Word { value: division.quotient, width },
    remainder: Word { value: division.remainder, width },
  }
}

// A positive count moves the trits left. Zeros come in at the other end.
pub fn Word.shift(self, count: Int) -> Word {
  claim result.width == @width
  claim if count >= 0 { result.is_end_of(@number() * power_of_three(count)) }
  claim if count < 0 { is_shortened(result.number(), @number(), -count) }

  proof if magnitude(count) >= @width { everything_is_shifted_out(self, magnitude(count)) }
  if not (-@width < count < @width) { return Word { value: Integer.zero(), width: @width } }

  if count < 0 {
    return Word { value: @value.shift_right(-count), width: @width }
  }

  kept = @value.wrap(@width - count)
  proof kept_trits_move_up(kept.value(), @number(), @width - count, count)
  Word { value: kept.shift_left(count), width: @width }
}

// A positive count moves the trits left. Those that leave come in at the other end.
pub fn Word.rotate(self, count: Int) -> Word {
  spec moved = count.floor_mod(@width)
  spec kept = run_value(@value.blocks, 0, @width - moved)

  claim result.width == @width
  claim result.number()
    == kept * power_of_three(moved) + (@number() - kept) / power_of_three(@width - moved)

  proof integer.nothing_above_the_width(@value, @width)
  places = count.floor_mod(@width)
  if places == 0 { return self }
  parts = @split_inside(@width - places)
  parts.low.join(parts.high)
}

// Ternary logic's "and".
pub fn Word.tritwise_min(self, other: Word) -> Word fails WidthMismatch {
  claim fails == (other.width != @width)
  claim if succeeds { result.is_output_of(:min, self, other) }

  @combine(other, :min)
}

// Ternary logic's "or".
pub fn Word.tritwise_max(self, other: Word) -> Word fails WidthMismatch {
  claim fails == (other.width != @width)
  claim if succeeds { result.is_output_of(:max, self, other) }

  @combine(other, :max)
}

pub fn Word.tritwise_product(self, other: Word) -> Word fails WidthMismatch {
  claim fails == (other.width != @width)
  claim if succeeds { result.is_output_of(:product, self, other) }

  @combine(other, :product)
}

// Each of these turns two zeros into a zero, so it leaves nothing above a word's width.
type Gate = min | max | product

spec fn Gate.output(self, a: Int, b: Int) -> Int {
  match self {
    :min => min(a, b)
    :max => max(a, b)
    :product => a * b
  }
}

spec fn Word.is_output_of(self, gate: Gate, a: Word, b: Word) -> Bool {
  @width == a.width and every place in 0..@width {
    trit_at(@value.blocks, place)
      == gate.output(trit_at(a.value.blocks, place), trit_at(b.value.blocks, place))
  }
}

fn Gate.apply(self, a: Block, b: Block) -> Block {
  match self {
    :min => a.tritwise_min(b)
    :max => a.tritwise_max(b)
    :product => a.tritwise_product(b)
  }
}

fn Word.combine(self, other: Word, gate: Gate) -> Word fails WidthMismatch {
  claim fails == (other.width != @width)
  claim if succeeds { result.is_output_of(gate, self, other) }

  other.expect_width(@width)
  size = max(@value.blocks.size, other.value.blocks.size)
  blocks = List.filled_by(size, i => gate.apply(@value.block_at(i), other.value.block_at(i)))
  proof blocks_give_output(gate, self, other, blocks)
  Word { value: Integer.from_blocks(blocks), width: @width }
}

// Reads trits in either notation, with the highest first. The width is the text's length.
pub fn Word.parse_ternary(text: Str) -> Word fails ParseError {
  claim fails == not is_ternary(text)
  claim if succeeds { result.holds(ternary_value(text, text.size), text.size) }

  proof symbols_fit(text, text.size)
  Word { value: Integer.parse_ternary(text), width: text.size }
}

// Writes every trit, including any leading zeros.
pub fn Word.ternary(self, notation: Notation = :signs) -> Text {
  claim result.size == @width and is_written_in(result, notation)
  claim ternary_value(result, @width) == @number()

  text = @value.padded_ternary(@width, notation)
  proof integer.symbols_spell_the_number(@value, text, notation)
  text
}

// A word's text is never refused, and gives that word back.
pub proof fn word_text_reads_back(word: Word, notation: Notation) {
  claim if word.ternary(notation) returns text { is_ternary(text) }
  claim if Word.parse_ternary(word.ternary(notation)) returns back { back == word }

  prove every other: Word {
    if other.holds(word.number(), word.width) { other == word }
  } by {
    integer.integer_has_one_form(other.value, word.value)
  }
}

pub Word is Shown {
  fn text(self) -> Text { @ternary() }
}
