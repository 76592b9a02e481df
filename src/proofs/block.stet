// Why the adder is right: first for one column, and then for a block's whole value.

part of block

// The adder follows the schoolbook rule in every column.
internal proof fn column_adds_up(a: Block, b: Block, carry: Carry, column: Column) {
  spec added = add_blocks(a, b, carry)
  spec sent = if column == 63 { added.carry_out.trit() } else { added.carries.trit(column + 1) }

  claim added.carries.trit(0) == carry.trit()
  claim a.trit(column) + b.trit(column) + added.carries.trit(column)
    == added.sum.trit(column) + 3 * sent by bits
}

internal proof fn block_adds_up(a: Block, b: Block, carry: Carry) {
  spec added = add_blocks(a, b, carry)

  claim a.value() + b.value() + carry.trit()
    == added.sum.value() + added.carry_out.trit() * power_of_three(block_size)

  low_columns_add_up(a, b, carry, block_size)
}

spec fn BlockSum.carry_into(self, column: Int) -> Int {
  if 0 <= column < block_size { @carries.trit(column) } else { @carry_out.trit() }
}

proof fn low_columns_add_up(a: Block, b: Block, carry: Carry, count: Int) {
  require 0 <= count <= block_size

  spec added = add_blocks(a, b, carry)

  claim a.value_below(count) + b.value_below(count) + carry.trit()
    == added.sum.value_below(count) + added.carry_into(count) * power_of_three(count)

  column_adds_up(a, b, carry, max(0, count - 1))
  if count > 0 { low_columns_add_up(a, b, carry, count - 1) }
}

internal proof fn negation_negates(block: Block) {
  claim block.negate().value() == -block.value()

  prove every count in 0..=block_size {
    block.negate().value_below(count) == -block.value_below(count)
  }
}

internal proof fn carry_has_its_value(carry: Carry) {
  spec block = carry.block()

  claim block.value() == carry.trit()
}

internal proof fn zero_has_no_value() { claim Block.zero().value() == 0 }
