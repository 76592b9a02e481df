// Why the adder is right: first for one column, and then for a block's whole value.

part of block

// The adder follows the schoolbook rule in every column.
internal proof fn adder_is_right_in_column(a: Block, b: Block, carry: Carry, column: Column) {
  spec added = add_blocks(a, b, carry)
  spec sent = if column == 63 { added.carry_out.trit() } else { added.carries.trit(column + 1) }

  claim added.carries.trit(0) == carry.trit()
  claim a.trit(column) + b.trit(column) + added.carries.trit(column)
    == added.sum.trit(column) + 3 * sent by bits
}

internal proof fn block_adds_up(a: Block, b: Block, carry: Carry) {
  spec added = add_blocks(a, b, carry)

  claim a.value() + b.value() + carry.trit()
    == added.sum.value() + added.carry_out.trit() * power_of_three(block_size)

  low_columns_add_up(a, b, carry, block_size)
}

spec fn BlockSum.carry_into(self, column: Int) -> Int {
  if 0 <= column < block_size { @carries.trit(column) } else { @carry_out.trit() }
}

proof fn low_columns_add_up(a: Block, b: Block, carry: Carry, count: Int) {
  require 0 <= count <= block_size

  spec added = add_blocks(a, b, carry)

  claim a.value_below(count) + b.value_below(count) + carry.trit()
    == added.sum.value_below(count) + added.carry_into(count) * power_of_three(count)

  adder_is_right_in_column(a, b, carry, max(0, count - 1))
  if count > 0 { low_columns_add_up(a, b, carry, count - 1) }
}

internal proof fn negation_negates(block: Block) {
  claim block.negate().value() == -block.value()

  prove every count in 0..=block_size {
    block.negate().value_below(count) == -block.value_below(count)
  }
}

internal proof fn carry_has_its_value(carry: Carry) {
  spec block = carry.block()

  claim block.value() == carry.trit()
}

internal proof fn zero_has_no_value() { claim Block.zero().value() == 0 }

// What `Block.compare` works out, for the lowest columns alone.
spec fn order_below(a: Block, b: Block, count: Int) -> Int {
  require 0 <= count <= block_size

  kept = if count == 0 { u64(0) } else { u64.max_value() >> (block_size - count) }
  greater = ((a.plus & ~b.plus) | (b.minus & ~a.minus)) & kept
  less = ((b.plus & ~a.plus) | (a.minus & ~b.minus)) & kept
  Int(greater > less) - Int(greater < less)
}

proof fn top_column_decides(a: Block, b: Block, column: Column) {
  claim order_below(a, b, column + 1)
    == if a.trit(column) == b.trit(column) {
      order_below(a, b, column)
    } else {
      sign_of(a.trit(column) - b.trit(column))
    } by bits
}

proof fn low_columns_give_order(a: Block, b: Block, count: Int) {
  require 0 <= count <= block_size
  claim order_below(a, b, count) == sign_of(a.value_below(count) - b.value_below(count))

  if count > 0 {
    low_columns_give_order(a, b, count - 1)
    top_column_decides(a, b, count - 1)
    low_columns_fit(a, count - 1)
    low_columns_fit(b, count - 1)
  }
}

internal proof fn low_columns_fit(block: Block, count: Int) {
  require 0 <= count <= block_size
  claim fits_in(block.value_below(count), count)

  if count > 0 { low_columns_fit(block, count - 1) }
}

internal proof fn masks_give_order(a: Block, b: Block) {
  claim order_below(a, b, block_size) == sign_of(a.value() - b.value())
  claim (a == b) == (a.value() == b.value())

  low_columns_give_order(a, b, block_size)
}

internal proof fn count_finds_leading_trit(block: Block, column: Column) {
  claim if column >= block.trit_count() { block.trit(column) == 0 } by bits
  claim if column == block.trit_count() - 1 { block.trit(column) != 0 } by bits
}

internal proof fn straddle_moves_trits(low: Block, high: Block, column: Column, at: Column) {
  spec moved = straddle(low, high, column).trit(at)

  claim if column + at < block_size { moved == low.trit(column + at) } by bits
  claim if column + at >= block_size { moved == high.trit(column + at - block_size) } by bits
}

internal proof fn up_to_clears_trits(block: Block, top: Column, at: Column) {
  claim block.up_to(top).trit(at) == if at <= top { block.trit(at) } else { 0 } by bits
}

internal proof fn zeros_end_at_a_trit(block: Block, column: Column) {
  claim if column < block.trailing_zeros() { block.trit(column) == 0 } by bits
  claim if column == block.trailing_zeros() { block.trit(column) != 0 } by bits
  claim block.is_zero() == (block.trailing_zeros() == block_size)
}
