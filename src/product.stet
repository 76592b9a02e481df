// Multiplies lists of limbs.

part proofs/product

import ./limbs {
  Base, Limb, column_below, column_of, columns_of, is_balanced, limb_at, split_column, trim,
  value_below, value_of,
}
import ./meaning { magnitude }
import ./transform { Columns }

// Transforms only pay if the shorter factor has more limbs than this.
const max_schoolbook = 128

internal fn multiply(a: [Limb], b: [Limb], base: Base) -> List<Limb> {
  claim value_of(result, base) == value_of(a, base) * value_of(b, base)
  claim is_balanced(result, base)

  var total = List.filled(a.size + b.size, Limb(0))
  proof limbs.zeros_add_nothing(total, base, 0, total.size)
  add_product(edit total, a, b, base)
  spec untrimmed = total
  trim(edit total)
  proof limbs.trimming_keeps_value(total, untrimmed, base)
  total
}

// Adds a × b to `total`, which has to have enough limbs for the sum.
internal fn add_product(edit total: [Limb], a: [Limb], b: [Limb], base: Base) {
  claim value_of(total, base) == value_of(old total, base) + value_of(a, base) * value_of(b, base)
  claim if is_balanced(old total, base) { is_balanced(total, base) }

  (short, long) = if a.size <= b.size { (a, b) } else { (b, a) }
  if short.is_empty() { return }

  proof limbs.columns_make_the_product(short, long, base, short.size + long.size - 1)
  if short.size <= max_schoolbook {
    add_columns(edit total, short, long, base, none)
  } else if cut_for(short.size, long.size) is some(cut) {
    // allow(may-not-terminate): both pieces are shorter, and most cuts are in the middle.
    add_product(edit total, short, long[..cut], base)
    spec halfway = total
    add_product(edit total[cut..], short, long[cut..], base)
    proof upper_piece_adds_up(halfway, total, short, long, cut, base)
  } else {
    add_columns(edit total, short, long, base, Columns(short, long))
  }
}

// Returns where to cut the longer factor in two, or none if one transform should do all of it.
fn cut_for(short: Size, long: Size) -> Size? {
  if long > transform.max_terms or long > 8 * short { return long / 2 }

  // If the product is only just too long for a transform of half the size, cut off the excess.
  half = transform.size_for(short + long - 1) / 2
  excess = short + long - 1 - half
  if excess <= min(long / 2, max_schoolbook) { long - excess } else { none }
}

// Returns the sum of a[i] × b[j] for which i + j is `column`. Nothing is carried until a column is
// complete, since an i128 has room for 2^27 of those products.
internal inline fn column_of_product(a: [Limb], b: [Limb], column: Size) -> i128 {
  claim result == column_of(a, b, column)

  (from, to) = (max(0, column + 1 - b.size), min(column + 1, a.size))
  proof rows_outside_add_nothing(a, b, column, from, to)
  var sum: i128 = 0
  for i in from..to { sum += i128(a[i]) * b[column - i] }
  sum
}

// Adds up the columns of a × b. If transforms haven't found them, each is worked out in its turn.
inline fn add_columns(edit total: [Limb], a: [Limb], b: [Limb], base: Base, found: Columns?) {
  spec columns = columns_of(a, b, a.size + b.size - 1)

  proved require if found is some(all) {
    every i in 0..a.size + b.size - 1 { all.value_at(i) == column_of(a, b, i) }
  }

  claim value_of(total, base) == value_of(old total, base) + value_of(columns, base)
  claim if is_balanced(old total, base) { is_balanced(total, base) }

  count = a.size + b.size - 1
  var carry: i128 = 0, at: Size = 0
  while at < count or carry != 0 {
    // The limbs so far and the carry are worth as much as the limbs and columns that were read.
    invariant value_below(total, base, at) + carry * Int(base).power(at)
      == value_below(old total, base, at) + value_below(columns, base, at)

    column = if at >= count {
      0
    } else if found is some(all) {
      all.at(at)
    } else {
      column_of_product(a, b, at)
    }

    spec (before, carried) = (total, carry)
    (total[at], carry) = split_column(column + total[at] + carry, base)
    proof next_column_adds_up(old total, columns, before, total, base, at, carried, carry)
    at += 1
  }

  proof limbs.same_top_same_difference(total, old total, base, at, total.size)
  proof limbs.zeros_add_nothing(columns, base, columns.size, at)
}
