test "every entry of the tables is right" {
  for value in -3280..=3280 {
    block = join_block(value, -value)
    expect List.filled_by(8, i => block.trit(i) * 3.pow(i)).sum() == value
    expect split_block(block) == [value, -value]
  }
}

test "any two limbs make a block that splits into them" (low: Limb, high: Limb) {
  expect split_block(join_block(low, high)) == [low, high]
}
