// Why the two tables convert between blocks and limbs.

part of limbs

// The value of a byte of a mask, in which bit i is worth 3^i.
fn byte_value(byte: u8) -> Int {
  Int(byte & 1)
    + 3 * Int((byte >> 1) & 1)
    + 9 * Int((byte >> 2) & 1)
    + 27 * Int((byte >> 3) & 1)
    + 81 * Int((byte >> 4) & 1)
    + 243 * Int((byte >> 5) & 1)
    + 729 * Int((byte >> 6) & 1)
    + 2187 * Int(byte >> 7)
}

spec fn group_value(plus: u8, minus: u8) -> Int {
  opaque
  byte_value(plus) - byte_value(minus)
}

// The value of the eight trits that start at a column of two masks.
spec fn group_at(plus: u64, minus: u64, column: Int) -> Int {
  require 0 <= column < 64

  group_value(u8.wrap(plus >> column), u8.wrap(minus >> column))
}

spec fn half_value(plus: u64, minus: u64) -> Int {
  group_at(plus, minus, 0) + 6561 * (
    group_at(plus, minus, 8) + 6561 * (group_at(plus, minus, 16) + 6561 * group_at(plus, minus, 24))
  )
}

// The same two, for a word that's laid out like an entry of `group_signs`.
spec fn signs_at(signs: u64, column: Int) -> Int {
  require 0 <= column < 32

  (nonzero, negative) = (u8.wrap(signs >> column), u8.wrap(signs >> (column + 32)))
  group_value(nonzero & ~negative, nonzero & negative)
}

spec fn signs_value(signs: u64) -> Int {
  signs_at(signs, 0)
    + 6561 * (signs_at(signs, 8) + 6561 * (signs_at(signs, 16) + 6561 * signs_at(signs, 24)))
}

fn is_entry_for(entry: u64, index: Int) -> Bool {
  (nonzero, negative) = (u8.wrap(entry), u8.wrap(entry >> 32))
  (entry & ~0xff_0000_00ff) == 0
    and byte_value(nonzero & ~negative) - byte_value(nonzero & negative) == index - 3280
}

// The build works these two out, by looking at every entry.
const are_bytes_right: Bool = every i in 0..256 { byte_values[i] == byte_value(u8(i)) }
const are_groups_right: Bool = every i in 0..6561 { is_entry_for(group_signs[i], i) }

proof fn byte_table_is_right(plus: u8, minus: u8) {
  claim Int(byte_values[plus]) - Int(byte_values[minus]) == group_value(plus, minus)

  prove are_bytes_right
}

proof fn group_table_is_right(index: Int) {
  require 0 <= index < 6561
  claim (group_signs[index] & ~0xff_0000_00ff) == 0
    and signs_at(group_signs[index], 0) == index - 3280

  prove are_groups_right
  prove is_entry_for(group_signs[index], index)
}

proof fn group_has_its_trits(block: Block, at: Int) {
  require 0 <= at <= 56

  spec value = group_at(block.plus, block.minus, at)
  claim block.value_below(at + 8) == block.value_below(at) + value * power_of_three(at)

  prove value
    == block.trit(at)
      + 3 * block.trit(at + 1)
      + 9 * block.trit(at + 2)
      + 27 * block.trit(at + 3)
      + 81 * block.trit(at + 4)
      + 243 * block.trit(at + 5)
      + 729 * block.trit(at + 6)
      + 2187 * block.trit(at + 7)
}

proof fn four_groups_make_a_half(block: Block, at: Int) {
  require at == 0 or at == 32

  spec value = half_value(block.plus >> at, block.minus >> at)
  claim block.value_below(at + 32) == block.value_below(at) + value * power_of_three(at)

  group_has_its_trits(block, at)
  group_has_its_trits(block, at + 8)
  group_has_its_trits(block, at + 16)
  group_has_its_trits(block, at + 24)
  prove power_of_three(8) == 6561
  meaning.powers_multiply(at, 8)
  meaning.powers_multiply(at + 8, 8)
  meaning.powers_multiply(at + 16, 8)
}

proof fn halves_make_a_block(block: Block) {
  claim block.value()
    == half_value(block.plus, block.minus)
      + half_value(block.plus >> 32, block.minus >> 32) * ternary_base

  four_groups_make_a_half(block, 0)
  prove power_of_three(32) == ternary_base
}

proof fn entries_stay_apart(a: u64, b: u64, c: u64, d: u64) {
  require (a & ~0xff_0000_00ff) == 0, (b & ~0xff_0000_00ff) == 0
  require (c & ~0xff_0000_00ff) == 0, (d & ~0xff_0000_00ff) == 0

  spec signs = a | (b <<% 8) | (c <<% 16) | (d <<% 24)
  claim signs_value(signs)
    == signs_at(a, 0) + 6561 * (signs_at(b, 0) + 6561 * (signs_at(c, 0) + 6561 * signs_at(d, 0)))

  prove u8.wrap(signs) == u8.wrap(a), u8.wrap(signs >> 32) == u8.wrap(a >> 32)
  prove u8.wrap(signs >> 8) == u8.wrap(b), u8.wrap(signs >> 40) == u8.wrap(b >> 32)
  prove u8.wrap(signs >> 16) == u8.wrap(c), u8.wrap(signs >> 48) == u8.wrap(c >> 32)
  prove u8.wrap(signs >> 24) == u8.wrap(d), u8.wrap(signs >> 56) == u8.wrap(d >> 32)
}

proof fn four_groups_make_a_limb(a: Int, b: Int, c: Int, d: Int) {
  require 0 <= a < 6561, 0 <= b < 6561, 0 <= c < 6561, 0 <= d < 6561

  spec signs =
    group_signs[a] | (group_signs[b] <<% 8) | (group_signs[c] <<% 16) | (group_signs[d] <<% 24)
  claim signs_value(signs) == a + 6561 * (b + 6561 * (c + 6561 * d)) - max_limb

  group_table_is_right(a)
  group_table_is_right(b)
  group_table_is_right(c)
  group_table_is_right(d)
  entries_stay_apart(group_signs[a], group_signs[b], group_signs[c], group_signs[d])
}

spec fn is_joined(block: Block, below: u64, above: u64) -> Bool {
  nonzero = (below & 0xffff_ffff) | (above <<% 32)
  negative = (below >> 32) | (above & 0xffff_ffff_0000_0000)
  block.plus == (nonzero & ~negative) and block.minus == (nonzero & negative)
}

proof fn signs_make_a_group(below: u64, above: u64, block: Block, at: Int) {
  require is_joined(block, below, above), at is 0 | 8 | 16 | 24
  claim group_at(block.plus, block.minus, at) == signs_at(below, at)
  claim group_at(block.plus >> 32, block.minus >> 32, at) == signs_at(above, at)

  (low_nonzero, low_negative) = (u8.wrap(below >> at), u8.wrap(below >> (at + 32)))
  (high_nonzero, high_negative) = (u8.wrap(above >> at), u8.wrap(above >> (at + 32)))
  prove u8.wrap(block.plus >> at) == (low_nonzero & ~low_negative)
  prove u8.wrap(block.minus >> at) == (low_nonzero & low_negative)
  prove u8.wrap((block.plus >> 32) >> at) == (high_nonzero & ~high_negative)
  prove u8.wrap((block.minus >> 32) >> at) == (high_nonzero & high_negative)
}

proof fn signs_make_a_block(below: u64, above: u64, block: Block) {
  require is_joined(block, below, above)
  claim block.value() == signs_value(below) + signs_value(above) * ternary_base

  halves_make_a_block(block)
  signs_make_a_group(below, above, block, 0)
  signs_make_a_group(below, above, block, 8)
  signs_make_a_group(below, above, block, 16)
  signs_make_a_group(below, above, block, 24)
}
