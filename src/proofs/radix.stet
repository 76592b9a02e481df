// Why converting pieces of a number, and joining them in pairs, keeps its value.

part of radix

spec fn values_of(pieces: [List<Limb>], base: Int) -> [Int] {
  opaque

  claim result.size == pieces.size
  claim every i in 0..pieces.size { result[i] == value_of(pieces[i], base) }

  pieces.map(piece => value_of(piece, base))
}

// The values of a number's pieces are its limbs in a larger base.
proof fn grouping_keeps_value(items: [Int], groups: [Int], base: Int, width: Int, count: Int) {
  require width > 0, 0 <= count <= groups.size, width * (groups.size - 1) < items.size
  require every i in 0..groups.size {
    width * i < items.size
      and groups[i] == value_of(items[width * i..min(width * i + width, items.size)], base)
  }

  claim value_below(groups, base.power(width), count)
    == value_below(items, base, min(width * count, items.size))

  if count > 0 {
    i = count - 1
    (from, to) = (width * i, min(width * i + width, items.size))
    prove 0 <= from < items.size and groups[i] == value_of(items[from..to], base)
    grouping_keeps_value(items, groups, base, width, i)
    limbs.value_splits(items, base, from, to - from)
    limbs.same_limbs_same_value(items[from..], items[from..to], base, to - from)
    power_of_power(base, width, i)
  }
}

proof fn pieces_keep_value(number: [Limb], pieces: [List<Limb>], from: Int, to: Int) {
  spec width = limbs_per_piece

  require width * (pieces.size - 1) < number.size <= width * pieces.size
  require every i in 0..pieces.size {
    value_of(pieces[i], to)
      == value_of(number[width * i..min(width * i + width, number.size)], from)
  }

  claim value_of(values_of(pieces, to), from.power(width)) == value_of(number, from)

  grouping_keeps_value(number, values_of(pieces, to), from, width, pieces.size)
}

proof fn unit_is_a_power(unit: [Int], base: Int) {
  require unit.size > 0, unit[unit.size - 1] == 1, every i in 0..unit.size - 1 { unit[i] == 0 }
  claim value_of(unit, base) == base.power(unit.size - 1)
}

proof fn pairs_keep_value(pieces: [List<Limb>], pairs: [List<Limb>], weight: Int, base: Int) {
  require pairs.size == (pieces.size + 1) / 2
  require pieces.size % 2 == 0 or pairs[pairs.size - 1] == pieces[pieces.size - 1]
  require every i in 0..pieces.size / 2 {
    value_of(pairs[i], base)
      == value_of(pieces[2 * i], base) + value_of(pieces[2 * i + 1], base) * weight
  }

  claim value_of(values_of(pairs, base), weight * weight)
    == value_of(values_of(pieces, base), weight)

  (items, groups) = (values_of(pieces, base), values_of(pairs, base))
  prove every i in 0..groups.size {
    groups[i] == value_of(items[2 * i..min(2 * i + 2, items.size)], weight)
  } by {
    pair = items[2 * i..min(2 * i + 2, items.size)]
    unfold value_below(pair, weight, pair.size) 3
  }

  grouping_keeps_value(items, groups, weight, 2, groups.size)
}

proof fn next_limb_is_multiplied(
  before: [Int],
  after: [Int],
  base: Int,
  factor: Int,
  at: Int,
  carry_in: Int,
  carry_out: Int,
) {
  require 0 <= at < after.size, before.size == after.size, after[..at] == before[..at]
  require after[at] + carry_out * base == before[at] * factor + carry_in
  claim value_below(after, base, at + 1) + carry_out * base.power(at + 1)
    == value_below(before, base, at)
      + carry_in * base.power(at)
      + before[at] * base.power(at) * factor

  limbs.same_limbs_same_value(after, before, base, at)
}
