// Why carrying from column to column, and cutting a factor in two, give the product.

part of product

proof fn rows_outside_add_nothing(a: [Int], b: [Int], column: Int, from: Int, to: Int) {
  require column >= 0, from == max(0, column + 1 - b.size), to == min(column + 1, a.size)
  claim column_below(a, b, column, from) == 0
  claim column_of(a, b, column) == if from <= to { column_below(a, b, column, to) } else { 0 }
}

proof fn next_column_adds_up(
  was: [Int],
  columns: [Int],
  before: [Int],
  after: [Int],
  base: Int,
  at: Int,
  carry_in: Int,
  carry_out: Int,
) {
  require 0 <= at < after.size, before.size == after.size, after[..at] == before[..at]
  require after[at] + carry_out * base == limb_at(columns, at) + limb_at(was, at) + carry_in
  require value_below(before, base, at) + carry_in * base.power(at)
    == value_below(was, base, at) + value_below(columns, base, at)
  claim value_below(after, base, at + 1) + carry_out * base.power(at + 1)
    == value_below(was, base, at + 1) + value_below(columns, base, at + 1)

  limbs.same_limbs_same_value(after, before, base, at)
}

proof fn upper_piece_adds_up(before: [Int], after: [Int], a: [Int], b: [Int], cut: Int, base: Int) {
  require 0 <= cut <= min(after.size, b.size),
    before.size == after.size,
    after[..cut] == before[..cut]
  require value_of(after[cut..], base)
    == value_of(before[cut..], base) + value_of(a, base) * value_of(b[cut..], base)
  claim value_of(after, base)
    == value_of(before, base) + value_of(a, base) * (value_of(b, base) - value_of(b[..cut], base))

  limbs.value_splits(before, base, cut, before.size - cut)
  limbs.value_splits(after, base, cut, after.size - cut)
  limbs.value_splits(b, base, cut, b.size - cut)
}
