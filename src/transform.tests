// No test could afford a transform that's long enough to have such a column.
test "the largest column that there can be is put together exactly" {
  column = i128(ternary_base / 2) * (ternary_base / 2) * max_terms * each(1, -1)
  columns = Columns {
    by_first: [u64(column.floor_mod(first.prime))],
    by_second: [u64(column.floor_mod(second.prime))],
  }

  expect columns.at(0) == column
}

test "each root is a square root of the one before, down to -1" {
  field = each(first, second)
  expect field.roots[1] == field.factor(field.prime - 1)
  for k in 1..=32 { expect field.power(field.roots[k], 2) == field.roots[k - 1] }
}
