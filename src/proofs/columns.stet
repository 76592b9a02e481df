// Why the columns of a product add up to it, in any base.

part of limbs

// The first columns of a product, as if they were limbs.
internal spec fn columns_of(a: [Int], b: [Int], count: Int) -> [Int] {
  opaque

  claim result.size == max(count, 0) and every i in 0..count { result[i] == column_of(a, b, i) }

  range_list(0, max(count, 0)).map(column => column_of(a, b, column))
}

// What some rows and columns of the schoolbook's table are worth.
spec fn table_value(a: [Int], b: [Int], base: Int, rows: Int, count: Int) -> Int {
  if count <= 0 { return 0 }
  table_value(a, b, base, rows, count - 1)
    + column_below(a, b, count - 1, rows) * base.power(count - 1)
}

proof fn row_adds_its_product(a: [Int], b: [Int], base: Int, row: Int, count: Int) {
  require row >= 0
  claim table_value(a, b, base, row + 1, count)
    == table_value(a, b, base, row, count)
      + limb_at(a, row) * base.power(row) * value_below(b, base, count - row)

  if count > 0 {
    row_adds_its_product(a, b, base, row, count - 1)
    if count > row { power_of_sum(base, row, count - 1 - row) }
  }
}

proof fn rows_make_the_product(a: [Int], b: [Int], base: Int, rows: Int, count: Int) {
  require rows >= 0, count >= rows + b.size - 1
  claim table_value(a, b, base, rows, count) == value_below(a, base, rows) * value_of(b, base)

  if rows > 0 {
    rows_make_the_product(a, b, base, rows - 1, count)
    row_adds_its_product(a, b, base, rows - 1, count)
    zeros_add_nothing(b, base, b.size, count - rows + 1)
  } else {
    empty_table_has_no_value(a, b, base, count)
  }
}

proof fn empty_table_has_no_value(a: [Int], b: [Int], base: Int, count: Int) {
  claim table_value(a, b, base, 0, count) == 0

  if count > 0 { empty_table_has_no_value(a, b, base, count - 1) }
}

proof fn columns_make_the_table(a: [Int], b: [Int], base: Int, size: Int, count: Int) {
  require count <= size
  claim value_below(columns_of(a, b, size), base, count) == table_value(a, b, base, a.size, count)

  if count > 0 { columns_make_the_table(a, b, base, size, count - 1) }
}

internal proof fn columns_make_the_product(a: [Int], b: [Int], base: Int, size: Int) {
  require size >= 0, size >= a.size + b.size - 1
  claim value_of(columns_of(a, b, size), base) == value_of(a, base) * value_of(b, base)

  columns_make_the_table(a, b, base, size, size)
  rows_make_the_product(a, b, base, a.size, size)
}

// A column has at most one product for each limb of the shorter factor.
internal proof fn column_is_bounded(a: [Limb], b: [Limb], column: Int, rows: Int) {
  require 0 <= rows <= a.size

  spec terms = max(0, min(rows, column + 1) - max(0, column + 1 - b.size))
  claim magnitude(column_below(a, b, column, rows)) <= terms * (max_limb * max_limb)

  if rows > 0 { column_is_bounded(a, b, column, rows - 1) }
}

// Rows that don't reach a column add nothing to it.
internal proof fn rows_miss_the_column(a: [Int], b: [Int], column: Int, from: Int, to: Int) {
  require 0 <= from <= to, from == to or from > column or to <= column + 1 - b.size
  claim column_below(a, b, column, to) == column_below(a, b, column, from)

  if from < to { rows_miss_the_column(a, b, column, from, to - 1) }
}
