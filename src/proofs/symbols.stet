// Why a row of 64 symbols and a block stand for the same trits.

part of integer

spec fn has_bit(mask: u64, bit: Int) -> Bool {
  opaque
  0 <= bit < block_size and ((mask >> bit) & 1) != 0
}

proof fn zero_has_no_bits(bit: Int) {
  about has_bit(0, bit)
  claim not has_bit(0, bit)
}

proof fn setting_a_bit(mask: u64, bit: Int) {
  require 0 <= bit < block_size

  spec set = mask | (u64(1) << bit)
  claim every k in 0..block_size { has_bit(set, k) == (k == bit or has_bit(mask, k)) }
}

proof fn reversed_signs_give_trits(nonzero: u64, negative: u64) {
  spec trits = Block.from_signs(nonzero.reverse_bits(), negative.reverse_bits())

  claim every k in 0..block_size {
    trits.trit(block_size - 1 - k)
      == if not has_bit(nonzero, k) { 0 } else if has_bit(negative, k) { -1 } else { 1 }
  }
}

proof fn reversed_masks_give_trit(trits: Block, i: Int) {
  require 0 <= i < block_size
  claim (((trits.plus.reverse_bits() >> i) & 1) != 0)
    == (trits.trit(block_size - 1 - i) == 1) by bits
  claim (((trits.minus.reverse_bits() >> i) & 1) != 0)
    == (trits.trit(block_size - 1 - i) == -1) by bits
}

spec fn is_row_of(row: [u8], trits: Block) -> Bool {
  row.size == block_size
    and every i in 0..block_size { trit_of(row[i]) == trits.trit(block_size - 1 - i) }
}

// The trit that a text has at a place, where its last symbol is at 0.
spec fn written_trit(symbols: [u8], place: Int) -> Int {
  if 0 <= place < symbols.size { trit_of(symbols[symbols.size - 1 - place]) } else { 0 }
}

spec fn are_read_from(blocks: [Block], symbols: [u8]) -> Bool {
  every place in 0..block_size * blocks.size {
    trit_at(blocks, place) == written_trit(symbols, place)
  }
}

proof fn symbols_are_a_run(blocks: [Block], symbols: [u8], count: Int) {
  require count <= symbols.size,
    every place in 0..count { trit_at(blocks, place) == written_trit(symbols, place) }
  claim ternary_value(symbols, count) == run_value(blocks, 0, count)

  if count > 0 { symbols_are_a_run(blocks, symbols, count - 1) }
}

// The symbols are the first of those for the lowest `width` trits.
internal spec fn are_written_from(
  symbols: [u8],
  blocks: [Block],
  width: Int,
  notation: Notation,
) -> Bool {
  every i in 0..symbols.size {
    symbols[i] == notation.symbol(trit_at(blocks, width - 1 - i))
  }
}

internal proof fn symbols_spell_the_number(n: Integer, text: [u8], notation: Notation) {
  require text.size >= 1, fits_in(n.value(), text.size)
  require are_written_from(text, n.blocks, text.size, notation)
  claim is_ternary(text) and ternary_value(text, text.size) == n.value()

  nothing_above_the_width(n, text.size)
  symbols_are_a_run(n.blocks, text, text.size)
}
