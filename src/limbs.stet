// The working form for products and quotients. A *limb* is the value of 32 trits as an ordinary
// signed number, so the processor's multiplier does the work of 1,024 products of trits at once.
// Lists of limbs have the lowest first.

part proofs/columns, proofs/limbs, proofs/tables

import ./block { Block }
import ./integer
import ./meaning { magnitude, power_of_three, sign_of }

internal const limb_size = 32
internal const ternary_base = 1_853_020_188_851_841  // 3^32
const max_limb = ternary_base / 2

internal type Limb = Int where -max_limb <= it <= max_limb

// What each limb is worth in terms of the one below it.
internal type Base = Int where 3 <= it <= ternary_base

// The number that some limbs stand for. It's also the value of a polynomial at `base`.
internal spec fn value_of(limbs: [Int], base: Int) -> Int { value_below(limbs, base, limbs.size) }

internal spec fn value_below(limbs: [Int], base: Int, count: Int) -> Int {
  if count <= 0 { return 0 }
  value_below(limbs, base, count - 1) + limb_at(limbs, count - 1) * base.power(count - 1)
}

internal spec fn limb_at(limbs: [Int], index: Int) -> Int { limbs.get(index) else 0 }

// Says whether no limb is more than half of the base, which is what `split_column` leaves.
internal spec fn is_balanced(limbs: [Int], base: Int) -> Bool {
  every i in 0..limbs.size { 2 * magnitude(limbs[i]) <= base }
}

// The sum of a[i] × b[j] for which i + j is `column`.
internal spec fn column_of(a: [Int], b: [Int], column: Int) -> Int {
  column_below(a, b, column, a.size)
}

internal spec fn column_below(a: [Int], b: [Int], column: Int, rows: Int) -> Int {
  if rows <= 0 { return 0 }
  column_below(a, b, column, rows - 1) + limb_at(a, rows - 1) * limb_at(b, column - rows + 1)
}

// Limbs are converted eight trits at a time, by these two tables.
const group_base: u64 = 6561  // 3^8

// The value of a byte of a mask, in which bit i is worth 3^i.
const byte_values: [u16; 256] = byte_value_table()

// For each value of eight trits, from the least, which trits aren't 0 and which are -1. The second
// mask is 32 bits above the first, so that four entries can be shifted into one word.
const group_signs: [u64; 6561] = group_sign_table()

fn byte_value_table() -> [u16; 256] {
  var values = [u16(0); 256]
  for byte in 1..256 { values[byte] = 3 * values[byte / 2] + u16(byte % 2) }
  values
}

fn group_sign_table() -> [u64; 6561] {
  var signs = [u64(0); 6561]
  for index, edit entry in signs {
    // Counting from the least value adds 1 to every trit, which makes it an ordinary digit.
    var digits = index
    for column in 0..8 {
      entry |= (u64(digits % 3 != 1) | (u64(digits % 3 == 0) << 32)) << column
      digits /= 3
    }
  }

  signs
}

// Returns the value of the trits in the low halves of two masks.
inline fn limb_of(plus: u64, minus: u64) -> Limb {
  claim result == half_value(plus, minus)

  var value = 0
  for group in reverse 0..4 {
    proof byte_table_is_right(u8.wrap(plus >> (8 * group)), u8.wrap(minus >> (8 * group)))
    value *= Int(group_base)
    value += Int(byte_values[u8.wrap(plus >> (8 * group))])
    value -= Int(byte_values[u8.wrap(minus >> (8 * group))])
  }

  value
}

// Returns a limb's trits, laid out like an entry of `group_signs`.
inline fn signs_of(limb: Limb) -> u64 {
  claim signs_value(result) == limb

  digits = u64(limb + max_limb)
  (low, high) = (digits % (group_base * group_base), digits / (group_base * group_base))
  proof four_groups_make_a_limb(
    low % group_base,
    low / group_base,
    high % group_base,
    high / group_base,
  )
  group_signs[Int(low % group_base)]
    | (group_signs[Int(low / group_base)] <<% 8)
    | (group_signs[Int(high % group_base)] <<% 16)
    | (group_signs[Int(high / group_base)] <<% 24)
}

internal inline fn split_block(block: Block) -> [Limb; 2] {
  claim result[0] + result[1] * ternary_base == block.value()

  proof halves_make_a_block(block)
  [limb_of(block.plus, block.minus), limb_of(block.plus >> 32, block.minus >> 32)]
}

internal inline fn join_block(low: Limb, high: Limb) -> Block {
  claim result.value() == low + high * ternary_base

  (below, above) = (signs_of(low), signs_of(high))
  block = Block.from_signs(
    (below & 0xffff_ffff) | (above <<% 32),
    (below >> 32) | (above & 0xffff_ffff_0000_0000),
  )

  proof signs_make_a_block(below, above, block)
  block
}

internal fn from_blocks(blocks: [Block]) -> List<Limb> {
  claim value_of(result, ternary_base) == integer.value_below(blocks, blocks.size)

  var limbs = List.filled(2 * blocks.size, Limb(0))
  for i, block in blocks { limbs[2 * i..2 * i + 2].copy_from(split_block(block)) }

  proof pairs_make_blocks(limbs, blocks, blocks.size)
  spec untrimmed = limbs
  trim(edit limbs)
  proof trimming_keeps_value(limbs, untrimmed, ternary_base)
  limbs
}

internal fn to_blocks(limbs: [Limb]) -> List<Block> {
  claim integer.value_below(result, result.size) == value_of(limbs, ternary_base)

  blocks = List.filled_by(limbs.size.ceil_div(2), i => {
    join_block(limbs[2 * i], limbs.get(2 * i + 1) else 0)
  })

  proof pairs_make_blocks(limbs, blocks, blocks.size)
  blocks
}

// Removes leading zeros.
internal fn trim(edit limbs: List<Limb>) {
  claim is_trimmed_from(limbs, old limbs)

  while limbs.last() == 0 { _ = limbs.pop() }
}

// Splits a column's total into the limb that stays there, and the carry to the next column.
internal inline fn split_column(total: i128, base: Base) -> (Limb, i128) {
  claim result.0 + result.1 * base == total and 2 * magnitude(result.0) <= base

  carry = (total + base / 2).floor_div(base)
  (Int(total - carry * base), carry)
}
