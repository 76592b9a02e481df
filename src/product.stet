// Multiplies lists of limbs.

import ./limbs { Base, Limb, split_column, trim }

internal fn multiply(a: [Limb], b: [Limb], base: Base) -> List<Limb> {
  var total = List.filled(a.size + b.size, Limb(0))
  add_product(edit total, a, b, base)
  trim(edit total)
  total
}

// Adds a × b to `total`, which has to have enough limbs for the sum.
internal fn add_product(edit total: [Limb], a: [Limb], b: [Limb], base: Base) {
  if a.is_empty() or b.is_empty() { return }
  add_columns(edit total, a.size + b.size - 1, base, column => column_of_product(a, b, column))
}

// Returns the sum of a[i] × b[j] for which i + j is `column`. Nothing is carried until a column is
// complete, since an i128 has room for 2^27 of those products.
internal inline fn column_of_product(a: [Limb], b: [Limb], column: Size) -> i128 {
  (from, to) = (max(0, column + 1 - b.size), min(column + 1, a.size))
  var sum: i128 = 0
  for i in from..to { sum += i128(a[i]) * b[column - i] }
  sum
}

inline fn add_columns(edit total: [Limb], count: Size, base: Base, column_at: fn(Size) -> i128) {
  var carry: i128 = 0, at: Size = 0
  while at < count or carry != 0 {
    column = if at < count { column_at(at) } else { 0 }
    (total[at], carry) = split_column(column + total[at] + carry, base)
    at += 1
  }
}
