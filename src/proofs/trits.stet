// Reads an integer as a row of trits, whatever blocks they're in.

part of integer

internal proof fn run_fits(blocks: [Block], from: Int, count: Int) {
  claim fits_in(run_value(blocks, from, count), count)

  if count > 0 { run_fits(blocks, from, count - 1) }
}

internal proof fn runs_join(blocks: [Block], from: Int, low: Int, high: Int) {
  require low >= 0, high >= 0
  claim run_value(blocks, from, low + high)
    == run_value(blocks, from, low) + run_value(blocks, from + low, high) * power_of_three(low)

  if high > 0 {
    runs_join(blocks, from, low, high - 1)
    meaning.powers_multiply(low, high - 1)
  }
}

internal proof fn zeros_have_no_value(blocks: [Block], from: Int, count: Int) {
  require every place in from..from + count { trit_at(blocks, place) == 0 }
  claim run_value(blocks, from, count) == 0

  if count > 0 { zeros_have_no_value(blocks, from, count - 1) }
}

proof fn block_is_a_run(blocks: [Block], index: Int, count: Int) {
  require 0 <= index < blocks.size, 0 <= count <= block_size
  claim blocks[index].value_below(count) == run_value(blocks, block_size * index, count)

  if count > 0 { block_is_a_run(blocks, index, count - 1) }
}

internal proof fn weight_is_a_power(index: Int) {
  require index >= 0
  claim weight(index) == power_of_three(block_size * index)

  if index > 0 {
    weight_is_a_power(index - 1)
    meaning.powers_multiply(block_size, block_size * (index - 1))
  }
}

proof fn blocks_are_a_run(blocks: [Block], count: Int) {
  require 0 <= count <= blocks.size
  claim value_below(blocks, count) == run_value(blocks, 0, block_size * count)

  if count > 0 {
    blocks_are_a_run(blocks, count - 1)
    block_is_a_run(blocks, count - 1, block_size)
    weight_is_a_power(count - 1)
    runs_join(blocks, 0, block_size * (count - 1), block_size)
  }
}

// Any run from place 0 that takes in all the trits that aren't 0 has the whole value.
internal proof fn value_is_a_run(blocks: [Block], count: Int) {
  spec all = block_size * blocks.size

  require count >= 0, every place in count..all { trit_at(blocks, place) == 0 }

  claim value_below(blocks, blocks.size) == run_value(blocks, 0, count)

  blocks_are_a_run(blocks, blocks.size)
  runs_join(blocks, 0, min(count, all), magnitude(count - all))
  zeros_have_no_value(blocks, min(count, all), magnitude(count - all))
}

// Says whether the leading trit is the last of that many.
internal spec fn ends_at(blocks: [Block], count: Int) -> Bool {
  count >= 0
    and (count == 0 or trit_at(blocks, count - 1) != 0)
    and every place in count..block_size * blocks.size { trit_at(blocks, place) == 0 }
}

proof fn leading_trit_decides(blocks: [Block], count: Int) {
  require ends_at(blocks, count)

  spec value = value_below(blocks, blocks.size)
  claim has_length(value, count) and sign_of(value) == trit_at(blocks, count - 1)

  value_is_a_run(blocks, count)
  run_fits(blocks, 0, count - 1)
}

// Where an integer's trits end, going by its top block.
spec fn Integer.length(self) -> Int {
  top = @blocks.last() else return 0
  (@blocks.size - 1) * block_size + top.trit_count()
}

proof fn top_block_decides(n: Integer) {
  claim ends_at(n.blocks, n.length()) and has_length(n.value(), n.length())
  claim sign_of(n.value()) == sign_of(n.block_at(n.blocks.size - 1).value())
  claim (n.value() == 0) == n.blocks.is_empty()

  if n.blocks.last() is some(top) {
    prove every column in 0..block_size {
      if column >= top.trit_count() { top.trit(column) == 0 }
    }

    block.count_finds_leading_trit(top, top.trit_count() - 1)
    leading_trit_decides(n.blocks, n.length())
    block_outweighs_the_rest(n.blocks, [], n.blocks.size - 1)
    block.masks_give_order(top, Block.zero())
  }

  block.zero_has_no_value()
}

// Two numbers' blocks up to an index are ordered as those at that index are, if those differ.
proof fn block_outweighs_the_rest(a: [Block], b: [Block], index: Int) {
  require 0 <= index

  spec gap = (a.get(index) else Block.zero()).value() - (b.get(index) else Block.zero()).value()
  spec below = value_below(a, index) - value_below(b, index)
  spec whole = value_below(a, index + 1) - value_below(b, index + 1)
  claim if gap == 0 { whole == below } else { sign_of(whole) == sign_of(gap) }

  block.zero_has_no_value()
  low_blocks_fit(a, index)
  low_blocks_fit(b, index)
}

proof fn low_blocks_fit(blocks: [Block], count: Int) {
  require count >= 0
  claim 2 * magnitude(value_below(blocks, count)) < weight(count)

  spec size = min(count, blocks.size)
  blocks_are_a_run(blocks, size)
  run_fits(blocks, 0, block_size * size)
  weight_is_a_power(count)
}

proof fn same_value_same_blocks(a: Integer, b: Integer, count: Size) {
  require value_below(a.blocks, count) == value_below(b.blocks, count)
  claim every i in 0..count { a.block_at(i) == b.block_at(i) }

  if count > 0 {
    block_outweighs_the_rest(a.blocks, b.blocks, count - 1)
    block.masks_give_order(a.block_at(count - 1), b.block_at(count - 1))
    same_value_same_blocks(a, b, count - 1)
  }
}

proof fn second_block_is_large(n: Integer) {
  claim if n.blocks.size > 1 {
    magnitude(n.value()) > 1 << 64
  } else {
    n.value() == n.block_at(0).value()
  }

  top_block_decides(n)
}

internal proof fn length_is_a_size(n: Integer) {
  claim length_of(n.value()) <= Size.largest()

  top_block_decides(n)
  meaning.length_is_unique(n.value(), n.length())
}

// A number that fits in that many trits has only zeros above them.
internal proof fn nothing_above_the_width(n: Integer, width: Int) {
  require width >= 0
  claim if fits_in(n.value(), width) {
    n.value() == run_value(n.blocks, 0, width)
      and every place in width..block_size * n.blocks.size { trit_at(n.blocks, place) == 0 }
  }

  top_block_decides(n)
  meaning.length_is_unique(n.value(), n.length())
  meaning.length_decides_fit(n.value(), width)
  if fits_in(n.value(), width) { value_is_a_run(n.blocks, width) }
}

internal proof fn same_value_same_trits(a: [Block], b: [Block], count: Int) {
  require run_value(a, 0, count) == run_value(b, 0, count)
  claim every place in 0..count { trit_at(a, place) == trit_at(b, place) }

  if count > 0 {
    run_fits(a, 0, count - 1)
    run_fits(b, 0, count - 1)
    same_value_same_trits(a, b, count - 1)
  }
}

proof fn signs_give_trits(nonzero: u64, negative: u64) {
  claim every k in 0..block_size {
    Block.from_signs(nonzero, negative).trit(k)
      == if not has_bit(nonzero, k) { 0 } else if has_bit(negative, k) { -1 } else { 1 }
  }
}

proof fn trits_are_a_run(trits: [Int], blocks: [Block], count: Int) {
  require every place in 0..count { trit_at(blocks, place) == limbs.limb_at(trits, place) }
  claim limbs.value_below(trits, 3, count) == run_value(blocks, 0, count)
  claim Int(3).power(count) == power_of_three(count)

  if count > 0 { trits_are_a_run(trits, blocks, count - 1) }
}

proof fn chunks_make_the_number(trits: [Int], blocks: [Block]) {
  require block_size * (blocks.size - 1) < trits.size <= block_size * blocks.size
  require every i in 0..blocks.size {
    chunk = trits[block_size * i..min(block_size * i + block_size, trits.size)]
    every k in 0..block_size { blocks[i].trit(k) == limbs.limb_at(chunk, k) }
  }

  claim value_below(blocks, blocks.size) == limbs.value_of(trits, 3)

  value_is_a_run(blocks, trits.size)
  trits_are_a_run(trits, blocks, trits.size)
}
