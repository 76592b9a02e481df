// Facts about the number that a list of limbs stands for.

part of limbs

internal proof fn same_limbs_same_value(a: [Int], b: [Int], base: Int, count: Int) {
  require every i in 0..count { limb_at(a, i) == limb_at(b, i) }
  claim value_below(a, base, count) == value_below(b, base, count)

  if count > 0 { same_limbs_same_value(a, b, base, count - 1) }
}

internal proof fn zeros_add_nothing(limbs: [Int], base: Int, from: Int, to: Int) {
  require 0 <= from <= to, every i in from..to { limb_at(limbs, i) == 0 }
  claim value_below(limbs, base, to) == value_below(limbs, base, from)

  if from < to { zeros_add_nothing(limbs, base, from, to - 1) }
}

internal spec fn is_trimmed_from(short: [Int], long: [Int]) -> Bool {
  short.size <= long.size
    and (short.size == 0 or short[short.size - 1] != 0)
    and every i in 0..long.size { limb_at(short, i) == long[i] }
}

internal proof fn trimming_keeps_value(short: [Int], long: [Int], base: Int) {
  require is_trimmed_from(short, long)
  claim value_of(short, base) == value_of(long, base)

  zeros_add_nothing(short, base, short.size, long.size)
}

spec fn is_pair_of(limbs: [Int], blocks: [Block], index: Int) -> Bool {
  blocks.get(index) is some(block)
    and block.value() == limb_at(limbs, 2 * index) + limb_at(limbs, 2 * index + 1) * ternary_base
}

proof fn pairs_make_blocks(limbs: [Int], blocks: [Block], count: Int) {
  require count >= 0, every k in 0..count { is_pair_of(limbs, blocks, k) }
  claim value_below(limbs, ternary_base, 2 * count) == integer.value_below(blocks, count)
  claim integer.weight(count) == Int(ternary_base).power(2 * count)

  if count > 0 { pairs_make_blocks(limbs, blocks, count - 1) }
}

internal proof fn value_splits(limbs: [Int], base: Int, at: Int, count: Int) {
  require 0 <= at <= limbs.size, count >= 0
  claim value_below(limbs, base, at + count)
    == value_of(limbs[..at], base) + value_below(limbs[at..], base, count) * base.power(at)

  if count > 0 {
    value_splits(limbs, base, at, count - 1)
    power_of_sum(base, at, count - 1)
  }
}

internal proof fn same_top_same_difference(a: [Int], b: [Int], base: Int, from: Int, to: Int) {
  require 0 <= from <= to, every i in from..to { limb_at(a, i) == limb_at(b, i) }
  claim value_below(a, base, to) - value_below(b, base, to)
    == value_below(a, base, from) - value_below(b, base, from)

  if from < to { same_top_same_difference(a, b, base, from, to - 1) }
}

internal proof fn lowest_limb_splits_off(limbs: [Int], base: Int, at: Int) {
  require 0 <= at < limbs.size
  claim value_of(limbs[at..], base) == limbs[at] + value_of(limbs[at + 1..], base) * base

  value_splits(limbs[at..], base, 1, limbs.size - at - 1)
}

internal proof fn limb_goes_on_top(limbs: [Int], base: Int, limb: Int) {
  claim value_of(limbs + [limb], base) == value_of(limbs, base) + limb * base.power(limbs.size)
}
