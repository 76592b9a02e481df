// Why moving or dropping trits scales a number, or rounds it.

part of integer

proof fn same_trits_same_value(a: [Block], from: Int, b: [Block], count: Int) {
  require every place in 0..count { trit_at(b, place) == trit_at(a, from + place) }
  claim run_value(b, 0, count) == run_value(a, from, count)

  if count > 0 { same_trits_same_value(a, from, b, count - 1) }
}

internal proof fn trit_is_in_its_block(n: Integer, index: Int, column: Int) {
  require 0 <= column < block_size
  claim trit_at(n.blocks, block_size * index + column) == n.block_at(index).trit(column)
}

proof fn straddles_make_a_run(n: Integer, first: Int, column: Int, blocks: [Block], count: Int) {
  require 0 <= column < block_size, -(1 << 57) <= first <= 1 << 57, 0 < count < 1 << 63
  require block_size * (blocks.size - 1) < count <= block_size * blocks.size
  require every i in 0..blocks.size {
    blocks[i] == straddle(n.block_at(first + i), n.block_at(first + i + 1), column)
  }

  spec from = block_size * first + column
  spec top = blocks.size - 1
  spec cut = blocks.with_item_at(top, blocks[top].up_to((count - 1) % block_size))
  claim value_below(cut, cut.size) == run_value(n.blocks, from, count)

  prove every place in 0..block_size * blocks.size {
    trit_at(cut, place) == if place < count { trit_at(blocks, place) } else { 0 }
  } by {
    block.up_to_clears_trits(blocks[top], (count - 1) % block_size, place % block_size)
  }

  prove every place in 0..count { trit_at(blocks, place) == trit_at(n.blocks, from + place) } by {
    (i, at) = (first + place / block_size, place % block_size)
    block.straddle_moves_trits(n.block_at(i), n.block_at(i + 1), column, at)
    if column + at >= block_size { trit_is_in_its_block(n, i + 1, column + at - block_size) }
  }

  value_is_a_run(cut, count)
  same_trits_same_value(n.blocks, from, cut, count)
}

proof fn zeros_in_front_multiply(n: Integer, places: Size) {
  claim run_value(n.blocks, -places, n.length() + places) == n.value() * power_of_three(places)

  value_is_a_run(n.blocks, n.length())
  zeros_have_no_value(n.blocks, -places, places)
  runs_join(n.blocks, -places, places, n.length())
}

proof fn value_splits_at(n: Integer, place: Size) {
  spec low = run_value(n.blocks, 0, place)
  spec high = run_value(n.blocks, place, n.length() - place)

  claim n.value() == high * power_of_three(place) + low and fits_in(low, place)
  claim (n.value() - low) % power_of_three(place) == 0
  claim low == run_value(n.blocks, 0, min(place, n.length()))

  value_is_a_run(n.blocks, n.length())
  if place < n.length() { runs_join(n.blocks, 0, place, n.length() - place) }
}

proof fn first_block_has_first_trit(n: Integer, index: Int) {
  spec blocks = n.blocks

  require 0 <= index < blocks.size, not blocks[index].is_zero()
  require every i in 0..index { blocks[i].is_zero() }

  spec zeros = index * block_size + blocks[index].trailing_zeros()
  claim ends_in_zeros(n.value(), zeros)

  first_trit_ends_the_zeros(n, zeros)
}

proof fn first_trit_ends_the_zeros(n: Integer, zeros: Size) {
  require trit_at(n.blocks, zeros) != 0, every place in 0..zeros { trit_at(n.blocks, place) == 0 }
  claim ends_in_zeros(n.value(), zeros)

  rest = run_value(n.blocks, zeros, n.length() - zeros)
  top_block_decides(n)
  value_splits_at(n, zeros)
  zeros_have_no_value(n.blocks, 0, zeros)
  runs_join(n.blocks, zeros, 1, n.length() - zeros - 1)
  prove rest % 3 != 0
  prove n.value() / power_of_three(zeros) == rest
}
