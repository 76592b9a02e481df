// Carries what's proved of one block over to a list of them.

part of integer

proof fn same_blocks_same_value(a: [Block], b: [Block], count: Int) {
  require 0 <= count <= min(a.size, b.size), every i in 0..count { a[i] == b[i] }
  claim value_below(a, count) == value_below(b, count)

  if count > 0 { same_blocks_same_value(a, b, count - 1) }
}

proof fn nothing_above_the_top(blocks: [Block], count: Int) {
  require count >= blocks.size
  claim value_below(blocks, count) == value_below(blocks, blocks.size)

  if count > blocks.size { nothing_above_the_top(blocks, count - 1) }
}

proof fn negated_blocks_negate(a: [Block], b: [Block], count: Int) {
  require 0 <= count <= a.size, a.size == b.size, every i in 0..a.size { b[i] == a[i].negate() }
  claim value_below(b, count) == -value_below(a, count)

  if count > 0 {
    negated_blocks_negate(a, b, count - 1)
    block.negation_negates(a[count - 1])
  }
}

// The lowest blocks of `sum`, and the carry out of them, are the total of the operands' lowest.
spec fn adds_up_below(
  a: [Block],
  b: [Block],
  subtracts: Bool,
  sum: [Block],
  carry: Int,
  count: Int,
) -> Bool {
  addend = if subtracts { -value_below(b, count) } else { value_below(b, count) }
  value_below(a, count) + addend == value_below(sum, count) + carry * weight(count)
}

proof fn next_value(n: Integer, i: Size) {
  claim value_below(n.blocks, i + 1) == value_below(n.blocks, i) + n.block_at(i).value() * weight(i)

  block.zero_has_no_value()
}

proof fn next_block_adds_up(
  a: Integer,
  b: Integer,
  subtracts: Bool,
  sum: [Block],
  carry: Carry,
  i: Size,
) {
  require i < sum.size, adds_up_below(a.blocks, b.blocks, subtracts, sum, carry.trit(), i)

  spec addend = if subtracts { b.block_at(i).negate() } else { b.block_at(i) }
  spec added = add_blocks(a.block_at(i), addend, carry)
  spec longer = sum.with_item_at(i, added.sum)
  claim adds_up_below(a.blocks, b.blocks, subtracts, longer, added.carry_out.trit(), i + 1)

  block.negation_negates(b.block_at(i))
  block.block_adds_up(a.block_at(i), addend, carry)
  same_blocks_same_value(sum, longer, i)
  next_value(a, i)
  next_value(b, i)
  prove value_below(longer, i + 1) == value_below(sum, i) + added.sum.value() * weight(i)
  prove weight(i + 1) == power_of_three(block_size) * weight(i)
}

proof fn carry_completes_sum(a: Integer, b: Integer, subtracts: Bool, sum: [Block], carry: Carry) {
  spec size = max(a.blocks.size, b.blocks.size)

  require sum.size == size + 1
  require adds_up_below(a.blocks, b.blocks, subtracts, sum, carry.trit(), size)

  spec whole = sum.with_item_at(size, carry.block())
  claim value_below(whole, size + 1) == a.value() + if subtracts { -b.value() } else { b.value() }

  block.carry_has_its_value(carry)
  same_blocks_same_value(sum, whole, size)

  // Either operand may be the shorter one.
  nothing_above_the_top(a.blocks, size)
  nothing_above_the_top(b.blocks, size)
}
