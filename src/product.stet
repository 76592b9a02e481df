// Multiplies lists of limbs.

import ./limbs { Base, Limb, split_column, trim }
import ./transform { Columns }

// Transforms only pay if the shorter factor has more limbs than this.
const max_schoolbook = 128

internal fn multiply(a: [Limb], b: [Limb], base: Base) -> List<Limb> {
  var total = List.filled(a.size + b.size, Limb(0))
  add_product(edit total, a, b, base)
  trim(edit total)
  total
}

// Adds a × b to `total`, which has to have enough limbs for the sum.
internal fn add_product(edit total: [Limb], a: [Limb], b: [Limb], base: Base) {
  (short, long) = if a.size <= b.size { (a, b) } else { (b, a) }
  if short.is_empty() { return }

  count = short.size + long.size - 1
  if short.size <= max_schoolbook {
    add_columns(edit total, count, base, column => column_of_product(short, long, column))
  } else if cut_for(short.size, long.size) is some(cut) {
    // allow(may-not-terminate): both pieces are shorter, and most cuts are in the middle.
    add_product(edit total, short, long[..cut], base)
    add_product(edit total[cut..], short, long[cut..], base)
  } else {
    columns = Columns(short, long)
    add_columns(edit total, count, base, column => columns.at(column))
  }
}

// Returns where to cut the longer factor in two, or none if one transform should do all of it.
fn cut_for(short: Size, long: Size) -> Size? {
  if long > transform.max_terms or long > 8 * short { return long / 2 }

  // If the product is only just too long for a transform of half the size, cut off the excess.
  half = transform.size_for(short + long - 1) / 2
  excess = short + long - 1 - half
  if excess <= min(long / 2, max_schoolbook) { long - excess } else { none }
}

// Returns the sum of a[i] × b[j] for which i + j is `column`. Nothing is carried until a column is
// complete, since an i128 has room for 2^27 of those products.
internal inline fn column_of_product(a: [Limb], b: [Limb], column: Size) -> i128 {
  (from, to) = (max(0, column + 1 - b.size), min(column + 1, a.size))
  var sum: i128 = 0
  for i in from..to { sum += i128(a[i]) * b[column - i] }
  sum
}

inline fn add_columns(edit total: [Limb], count: Size, base: Base, column_at: fn(Size) -> i128) {
  var carry: i128 = 0, at: Size = 0
  while at < count or carry != 0 {
    column = if at < count { column_at(at) } else { 0 }
    (total[at], carry) = split_column(column + total[at] + carry, base)
    at += 1
  }
}
