// Integers of any length, as lists of blocks.

part integer_division
part integer_root
part integer_text
part proofs/integer
part proofs/shifts
part proofs/symbols
part proofs/trits

import ./block { Block, Carry, Trit, add_blocks, block_size, straddle }
import ./limbs { Limb, join_block, split_block, split_column, ternary_base }
import ./long_division
import ./meaning {
  fits_in, has_length, is_nearest, is_shortened, length_of, magnitude, power_of_three, sign_of,
}
import ./product
import ./notation {
  Notation, ParseError, decimal_digits, expect_digits, is_ternary, is_written_in, read_sign,
  ternary_value, trit_of, trit_symbols_of,
}
import ./radix

// The lowest block comes first. The highest is never zero, so `==` compares values.
pub type Integer { pub readonly blocks: List<Block> }
  claim @blocks.is_empty() or not @blocks[@blocks.size - 1].is_zero()

pub Integer is Equal

// The number that the blocks stand for.
pub spec fn Integer.value(self) -> Int { value_below(@blocks, @blocks.size) }

internal spec fn value_below(blocks: [Block], count: Int) -> Int {
  if count <= 0 { return 0 }
  top = if count <= blocks.size { blocks[count - 1].value() } else { 0 }
  value_below(blocks, count - 1) + top * weight(count - 1)
}

internal spec fn weight(index: Int) -> Int {
  if index <= 0 { 1 } else { power_of_three(block_size) * weight(index - 1) }
}

// The trit that's worth 3^place.
internal spec fn trit_at(blocks: [Block], place: Int) -> Int {
  claim -1 <= result <= 1

  if place < 0 or place >= block_size * blocks.size { return 0 }
  blocks[place / block_size].trit(place % block_size)
}

// The number that `count` trits make, if the one at `from` is worth 1.
internal spec fn run_value(blocks: [Block], from: Int, count: Int) -> Int {
  if count <= 0 { return 0 }
  run_value(blocks, from, count - 1) + trit_at(blocks, from + count - 1) * power_of_three(count - 1)
}

// Two integers with the same value have the same blocks.
pub proof fn integer_has_one_form(a: Integer, b: Integer) {
  claim (a == b) == (a.value() == b.value())

  spec size = max(a.blocks.size, b.blocks.size)
  if a.value() == b.value() {
    nothing_above_the_top(a.blocks, size)
    same_value_same_blocks(a, b, size)
  }
}

pub fn Integer.zero() -> Integer {
  claim result.value() == 0

  Integer { blocks: [] }
}

// The lowest block comes first.
pub fn Integer.from_blocks(take blocks: List<Block>) -> Integer {
  claim result.value() == value_below(old blocks, (old blocks).size)
  claim result.blocks.is_prefix_of(old blocks)
  claim every i in result.blocks.size..(old blocks).size { (old blocks)[i] == Block.zero() }

  while blocks.last() is some(top) and top.is_zero() {
    proof block.zero_has_no_value()
    prove top == Block.zero()
    _ = blocks.pop()
  }

  Integer { blocks }
}

// The lowest trit comes first.
pub fn Integer.from_trits(trits: [Trit]) -> Integer {
  claim result.value() == limbs.value_of(trits, 3)

  blocks = trits.chunks(block_size).map(chunk => block_of_trits(chunk))
  proof chunks_make_the_number(trits, blocks)
  Integer.from_blocks(blocks)
}

inline fn block_of_trits(trits: [Trit]) -> Block {
  claim every k in 0..block_size { result.trit(k) == limbs.limb_at(trits, k) }

  var nonzero: u64 = 0, negative: u64 = 0
  for column, trit in trits {
    invariant every k in 0..block_size { has_bit(nonzero, k) == (k < column and trits[k] != 0) }
    invariant every k in 0..block_size { has_bit(negative, k) == (k < column and trits[k] < 0) }

    proof if column < block_size { setting_a_bit(negative, column) }

    nonzero |= u64(trit != 0) << column
    negative |= u64(trit < 0) << column
  }

  proof signs_give_trits(nonzero, negative)
  Block.from_signs(nonzero, negative)
}

pub fn Integer.from_int(n: Int) -> Integer {
  claim result.value() == n

  Integer.from_small(n)
}

// The number has to fit in one block.
fn Integer.from_small(n: i128) -> Integer {
  claim result.value() == n

  (low, high) = split_column(n, ternary_base)
  Integer.from_blocks([join_block(low, Int(high))])
}

// Returns none if the number doesn't fit in an Int.
pub fn Integer.to_int(self) -> Int? {
  claim (result is none) == not (Int.min_value() <= @value() <= Int.max_value())
  claim if result is some(n) { n == @value() }

  Int.of(try @to_small())
}

// Returns none if the number has more than one block.
fn Integer.to_small(self) -> i128? {
  claim if result is some(n) { n == @value() } else { magnitude(@value()) > 1 << 64 }

  proof second_block_is_large(self)
  if @blocks.size > 1 { return none }
  halves = split_block(@block_at(0))
  i128(halves[1]) * ternary_base + halves[0]
}

fn Integer.from_limbs(parts: [Limb]) -> Integer {
  claim result.value() == limbs.value_of(parts, ternary_base)

  Integer.from_blocks(limbs.to_blocks(parts))
}

fn Integer.to_limbs(self) -> List<Limb> {
  claim limbs.value_of(result, ternary_base) == @value()

  limbs.from_blocks(@blocks)
}

// Returns the trit that's worth 3^place.
pub fn Integer.trit(self, place: Size) -> Trit {
  claim result == trit_at(@blocks, place)

  @block_at(place / block_size).trit(place % block_size)
}

// A number has endless zeros on either side of its blocks.
internal fn Integer.block_at(self, index: Int) -> Block { @blocks.get(index) else Block.zero() }

// Returns how many trits there are without leading zeros, which is 0 for zero.
pub fn Integer.trit_count(self) -> Size {
  claim result == length_of(@value()) and result == @length()

  proof top_block_decides(self)
  proof meaning.length_is_unique(@value(), @length())
  top = @blocks.last() else return 0
  (@blocks.size - 1) * block_size + top.trit_count()
}

pub fn Integer.is_zero(self) -> Bool {
  claim result == (@value() == 0)

  proof top_block_decides(self)
  @blocks.is_empty()
}

// Returns the leading trit, which is the number's sign.
pub fn Integer.sign(self) -> Trit {
  claim result == sign_of(@value())

  proof top_block_decides(self)
  @block_at(@blocks.size - 1).compare(Block.zero())
}

// Returns -1, 0 or 1 as this number is less than the other, equal to it or greater.
pub fn Integer.compare(self, other: Integer) -> Trit {
  claim result == sign_of(@value() - other.value())

  size = max(@blocks.size, other.blocks.size)
  proof nothing_above_the_top(@blocks, size)
  for i in reverse 0..size {
    invariant @value() - other.value() == value_below(@blocks, i) - value_below(other.blocks, i)

    proof block_outweighs_the_rest(@blocks, other.blocks, i)
    order = @block_at(i).compare(other.block_at(i))
    if order != 0 { return order }
  }

  0
}

pub spec fn Integer.has_swapped_masks(self, other: Integer) -> Bool {
  @blocks.size == other.blocks.size and every i in 0..@blocks.size {
    @blocks[i].plus == other.blocks[i].minus and @blocks[i].minus == other.blocks[i].plus
  }
}

pub fn Integer.negate(self) -> Integer {
  claim result.value() == -@value() and result.has_swapped_masks(self)

  blocks = @blocks.map(each => each.negate())
  proof negated_blocks_negate(@blocks, blocks, blocks.size)
  Integer { blocks }
}

pub fn Integer.abs(self) -> Integer {
  claim result.value() == magnitude(@value())

  if @sign() < 0 { @negate() } else { self }
}

pub fn Integer.add(self, other: Integer) -> Integer {
  claim result.value() == @value() + other.value()

  add_or_subtract(self, other, false)
}

pub fn Integer.subtract(self, other: Integer) -> Integer {
  claim result.value() == @value() - other.value()

  add_or_subtract(self, other, true)
}

inline fn add_or_subtract(a: Integer, b: Integer, subtracts: Bool) -> Integer {
  claim result.value() == if subtracts { a.value() - b.value() } else { a.value() + b.value() }

  size = max(a.blocks.size, b.blocks.size)
  var blocks = List.filled(size + 1, Block.zero()), carry = Carry {}
  for i in 0..size {
    // The blocks so far and the carry are worth as much as the operands' blocks that were read.
    invariant adds_up_below(a.blocks, b.blocks, subtracts, blocks, carry.trit(), i)

    addend = if subtracts { b.block_at(i).negate() } else { b.block_at(i) }
    added = add_blocks(a.block_at(i), addend, carry)
    proof next_block_adds_up(a, b, subtracts, blocks, carry, i)
    blocks[i] = added.sum
    carry = added.carry_out
  }

  proof carry_completes_sum(a, b, subtracts, blocks, carry)
  blocks[size] = carry.block()
  Integer.from_blocks(blocks)
}

pub fn Integer.multiply(self, other: Integer) -> Integer {
  claim result.value() == @value() * other.value()

  Integer.from_limbs(product.multiply(@to_limbs(), other.to_limbs(), ternary_base))
}

// Multiplies by 3^places.
pub fn Integer.shift_left(self, places: Size) -> Integer {
  claim result.value() == @value() * power_of_three(places)

  proof zeros_in_front_multiply(self, places)
  if @is_zero() { self } else { @trits_between(-places, @trit_count()) }
}

// Drops the lowest trits, which divides by 3^places and rounds to nearest. There can't be a tie.
pub fn Integer.shift_right(self, places: Size) -> Integer {
  claim is_shortened(result.value(), @value(), places)
  claim @value() == result.value() * power_of_three(places) + run_value(@blocks, 0, places)

  proof value_splits_at(self, places)
  @trits_between(places, @trit_count())
}

// Keeps the lowest trits, as a register of that width would when it overflows.
pub fn Integer.wrap(self, width: Size) -> Integer {
  claim fits_in(result.value(), width) and (@value() - result.value()) % power_of_three(width) == 0
  claim result.value() == run_value(@blocks, 0, width)

  proof value_splits_at(self, width)
  @trits_between(0, min(width, @trit_count()))
}

// Returns the trits at the places `from..to`, moved so that the first is worth 1.
fn Integer.trits_between(self, from: Int, to: Int) -> Integer {
  claim result.value() == run_value(@blocks, from, to - from)

  if to <= from { return Integer.zero() }

  (first, column) = (from.floor_div(block_size), from.floor_mod(block_size))
  var blocks = List.filled_by((to - from).ceil_div(block_size), i => {
    straddle(@block_at(first + i), @block_at(first + i + 1), column)
  })

  proof straddles_make_a_run(self, first, column, blocks, to - from)
  edit top = blocks[blocks.size - 1]
  top = top.up_to((to - from - 1) % block_size)
  Integer.from_blocks(blocks)
}

// Says whether a number is a multiple of 3^zeros, and of no higher power.
internal spec fn ends_in_zeros(n: Int, zeros: Int) -> Bool {
  n % power_of_three(zeros) == 0 and n / power_of_three(zeros) % 3 != 0
}

// Returns the place of the lowest trit that isn't 0, or none for zero.
pub fn Integer.trailing_zeros(self) -> Size? {
  claim (result is none) == (@value() == 0)
  claim if result is some(zeros) { ends_in_zeros(@value(), zeros) }

  index = try @blocks.find_where(each => not each.is_zero())
  proof first_block_has_first_trit(self, index)
  index * block_size + @blocks[index].trailing_zeros()
}
