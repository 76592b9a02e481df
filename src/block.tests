fn expect_schoolbook_sum(a: Block, b: Block, carry_in: Carry) {
  added = add_blocks(a, b, carry_in)
  var carry: Int = carry_in.trit()
  for column in 0..block_size {
    expect added.carries.trit(column) == carry
    total = a.trit(column) + b.trit(column) + carry
    carry = total / 2
    expect added.sum.trit(column) == total - 3 * carry
  }

  expect added.carry_out.trit() == carry
}

test "the adder agrees with adding a trit at a time" (masks: [u64; 4], carry: Carry) {
  a = Block.from_signs(masks[0], masks[1])
  b = Block.from_signs(masks[2], masks[3])
  expect_schoolbook_sum(a, b, carry)
}

test "a carry runs the whole length of a block" {
  // These give columns that all add up to the same, and columns that alternate in sign.
  a = Block.from_signs(u64.max_value(), each(0, u64.max_value(), 0x5555_5555_5555_5555))
  expect_schoolbook_sum(a, each(Block.zero(), a), Carry { up: each(0, 1), down: each(0, 1) })
}

expect Block.from_masks(0b011, 0b110) is none
expect Block.from_masks(0b001, 0b110)?.negate() == Block.from_masks(0b110, 0b001)
