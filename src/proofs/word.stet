// Why a word's shifts, logic and text keep within its width.

part of word

proof fn everything_is_shifted_out(word: Word, places: Int) {
  require places >= word.width
  claim fits_in(word.number(), places)
  claim (word.number() * power_of_three(places)) % power_of_three(word.width) == 0
}

proof fn kept_trits_move_up(kept: Int, n: Int, trits: Int, places: Int) {
  require trits >= 0, places >= 0, fits_in(kept, trits), (n - kept) % power_of_three(trits) == 0

  spec moved = kept * power_of_three(places)
  claim fits_in(moved, trits + places)
  claim (n * power_of_three(places) - moved) % power_of_three(trits + places) == 0
}

proof fn gate_works_by_column(gate: Gate, a: Block, b: Block, column: Int) {
  require 0 <= column < block_size
  claim gate.apply(a, b).trit(column) == gate.output(a.trit(column), b.trit(column))
}

proof fn blocks_give_output(gate: Gate, a: Word, b: Word, blocks: List<Block>) {
  require a.width == b.width, blocks.size == max(a.value.blocks.size, b.value.blocks.size)
  require every i in 0..blocks.size {
    blocks[i] == gate.apply(a.value.block_at(i), b.value.block_at(i))
  }

  spec output = Integer.from_blocks(blocks)
  claim fits_in(output.value(), a.width)
  claim every place in 0..a.width {
    trit_at(output.blocks, place)
      == gate.output(trit_at(a.value.blocks, place), trit_at(b.value.blocks, place))
  }

  prove every place in 0..max(a.width, block_size * blocks.size) {
    trit_at(blocks, place)
      == gate.output(trit_at(a.value.blocks, place), trit_at(b.value.blocks, place))
  } by {
    (index, column) = (place / block_size, place % block_size)
    gate_works_by_column(gate, a.value.block_at(index), b.value.block_at(index), column)
  }

  integer.nothing_above_the_width(a.value, a.width)
  integer.nothing_above_the_width(b.value, a.width)
  integer.value_is_a_run(blocks, a.width)
  integer.run_fits(blocks, 0, a.width)
}

proof fn symbols_fit(text: [u8], count: Int) {
  claim fits_in(ternary_value(text, count), count)

  if count > 0 { symbols_fit(text, count - 1) }
}
