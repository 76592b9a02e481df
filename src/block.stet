// A block of 64 trits in two bit masks, and the adder that resolves all of a block's carries at
// once.

part proofs/block

import ./meaning { fits_in, power_of_three, sign_of }

pub const block_size = 64

// A digit of balanced ternary.
pub type Trit = Int where -1 <= it <= 1

type Column = Int where 0 <= it < block_size
type Bit = u64 where it <= 1

// Bit i of `plus` is set if the trit that's worth 3^i is 1, and bit i of `minus` if it's -1.
pub type Block { pub readonly plus: u64, pub readonly minus: u64 }
  // No trit is ever both positive and negative.
  claim (@plus & @minus) == 0

pub Block is Equal

pub fn Block.zero() -> Block { Block { plus: 0, minus: 0 } }

// Returns none if the masks overlap.
pub fn Block.from_masks(plus: u64, minus: u64) -> Block? {
  claim (result is none) == ((plus & minus) != 0)
  claim if result is some(block) { block.plus == plus and block.minus == minus }

  if (plus & minus) == 0 { Block { plus, minus } } else { none }
}

// `nonzero` marks the trits that aren't 0, and `negative` says which of those are -1.
internal fn Block.from_signs(nonzero: u64, negative: u64) -> Block {
  Block { plus: nonzero & ~negative, minus: nonzero & negative }
}

pub fn Block.trit(self, column: Column) -> Trit {
  Int((@plus >> column) & 1) - Int((@minus >> column) & 1)
}

// The number that a block stands for.
pub spec fn Block.value(self) -> Int { @value_below(block_size) }

internal spec fn Block.value_below(self, column: Int) -> Int {
  if column <= 0 or column > block_size { return 0 }
  @value_below(column - 1) + @trit(column - 1) * power_of_three(column - 1)
}

pub fn Block.is_zero(self) -> Bool { (@plus | @minus) == 0 }

pub fn Block.negate(self) -> Block {
  claim result.plus == @minus and result.minus == @plus

  Block { plus: @minus, minus: @plus }
}

// Returns how many trits there are without the leading zeros.
pub fn Block.trit_count(self) -> Int { (@plus | @minus).bit_width() }

// Returns -1, 0 or 1 as this block is less than the other, equal to it or greater. The highest trit
// in which they differ decides, and it's the highest bit of either `greater` or `less`.
pub fn Block.compare(self, other: Block) -> Trit {
  claim result == sign_of(@value() - other.value())

  proof masks_give_order(self, other)
  greater = (@plus & ~other.plus) | (other.minus & ~@minus)
  less = (other.plus & ~@plus) | (@minus & ~other.minus)
  Int(greater > less) - Int(greater < less)
}

internal fn Block.trailing_zeros(self) -> Int { (@plus | @minus).trailing_zeros() }

// Clears the trits above `top`.
internal fn Block.up_to(self, top: Column) -> Block {
  kept = u64.max_value() >> (63 - top)
  Block { plus: @plus & kept, minus: @minus & kept }
}

// These three work on each column by itself.
internal fn Block.tritwise_min(self, other: Block) -> Block {
  Block { plus: @plus & other.plus, minus: @minus | other.minus }
}

internal fn Block.tritwise_max(self, other: Block) -> Block {
  Block { plus: @plus | other.plus, minus: @minus & other.minus }
}

internal fn Block.tritwise_product(self, other: Block) -> Block {
  Block.from_signs((@plus | @minus) & (other.plus | other.minus), @minus ^ other.minus)
}

// Returns the 64 trits that start at `column` of `low` and run on into `high`.
internal fn straddle(low: Block, high: Block, column: Column) -> Block {
  Block {
    plus: (low.plus >> column) | ((high.plus <<% 1) <<% (63 - column)),
    minus: (low.minus >> column) | ((high.minus <<% 1) <<% (63 - column)),
  }
}

// The carry from one block to the next is worth `up - down`. The two bits are kept apart because
// `down` doesn't depend on earlier blocks, so the processor can work on several blocks at a time.
internal data Carry { up: Bit = 0, down: Bit = 0 }

internal fn Carry.trit(self) -> Trit { Int(@up) - Int(@down) }

internal fn Carry.block(self) -> Block { Block.from_signs(@up ^ @down, @down) }

// Trit i of `carries` is the carry into column i.
internal data BlockSum { sum: Block, carries: Block, carry_out: Carry }

// Adds two blocks and a carry, with no loop over their trits.
//
// A ternary carry has three values, so a binary adder can't pass it along as it is. But a column
// whose two trits add up to less than zero can only send on -1 or 0, and any other only 0 or 1. So
// each column of the first kind sends -1 in advance. All that's left to decide is whether a column
// sends 1 on top of that, which is an ordinary binary carry, and one machine addition finds all 64.
internal inline fn add_blocks(a: Block, b: Block, carry: Carry) -> BlockSum {
  sends_down = (a.minus | b.minus) & ~(a.plus | b.plus)
  downs = (sends_down <<% 1) | carry.down

  // Each column now holds 0, 1 or 2, which `partial` shows as 0, 1 or -1, less the 1 that `downs`
  // may take from it. If that leaves 2 it sends 1 up, and if it leaves 1 it passes on what it gets.
  partial = add_without_carries(a, b)
  generates = partial.minus & ~downs
  propagates = (partial.minus & downs) | (partial.plus & ~downs)
  ups = ((generates | propagates) +% generates +% carry.up) ^ propagates

  carries = Block.from_signs(ups ^ downs, downs)
  BlockSum {
    sum: add_without_carries(partial, carries),
    carries,
    carry_out: Carry { up: (generates | (propagates & ups)) >> 63, down: sends_down >> 63 },
  }
}

// Adds each column modulo 3.
inline fn add_without_carries(a: Block, b: Block) -> Block {
  differ = (a.plus | b.minus) ^ (a.minus | b.plus)
  Block { plus: (a.minus | b.minus) ^ differ, minus: (a.plus | b.plus) ^ differ }
}
