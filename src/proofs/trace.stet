// Why a trace's own loop over the blocks gives the sum and the carries of `Integer.add`.

part of trace

// The columns of the blocks so far add up, and `carry` is what the last of them sends on.
spec fn is_trace_so_far(
  a: Integer,
  b: Integer,
  carry_in: Int,
  carries: [Block],
  sum: [Block],
  carry: Carry,
) -> Bool {
  end = block_size * sum.size
  carries.size == sum.size and carry_into(carries, carry, 0) == carry_in and every place in 0..end {
    trit_at(a.blocks, place) + trit_at(b.blocks, place) + trit_at(carries, place)
      == trit_at(sum, place) + 3 * carry_into(carries, carry, place + 1)
  }
}

spec fn carry_into(carries: [Block], carry: Carry, place: Int) -> Int {
  if place == block_size * carries.size { carry.trit() } else { trit_at(carries, place) }
}

proof fn next_block_is_traced(
  a: Integer,
  b: Integer,
  carry_in: Int,
  carries: [Block],
  sum: [Block],
  carry: Carry,
) {
  require sum.size < Size.largest(), is_trace_so_far(a, b, carry_in, carries, sum, carry)

  spec (x, y) = (a.block_at(sum.size), b.block_at(sum.size))
  spec added = add_blocks(x, y, carry)
  spec (all_carries, all_sum) = (carries + [added.carries], sum + [added.sum])
  claim is_trace_so_far(a, b, carry_in, all_carries, all_sum, added.carry_out)

  block.adder_is_right_in_column(x, y, carry, 0)
  prove every place in 0..block_size * all_sum.size {
    trit_at(a.blocks, place) + trit_at(b.blocks, place) + trit_at(all_carries, place)
      == trit_at(all_sum, place) + 3 * carry_into(all_carries, added.carry_out, place + 1)
  } by {
    if place >= block_size * sum.size {
      block.adder_is_right_in_column(x, y, carry, place % block_size)
    }
  }
}

proof fn columns_make_the_sum(a: [Block], b: [Block], carries: [Block], sum: [Block], count: Int) {
  require count >= 0
  require every place in 0..count { column_adds_up(a, b, carries, sum, place) }
  claim run_value(a, 0, count) + run_value(b, 0, count) + trit_at(carries, 0)
    == run_value(sum, 0, count) + trit_at(carries, count) * power_of_three(count)

  if count > 0 { columns_make_the_sum(a, b, carries, sum, count - 1) }
}

// The last block is above both operands, so it takes the last carry and sends nothing on.
proof fn trace_is_complete(
  a: Integer,
  b: Integer,
  carry_in: Int,
  carries: List<Block>,
  sum: List<Block>,
  carry: Carry,
) {
  require sum.size > max(a.blocks.size, b.blocks.size),
    is_trace_so_far(a, b, carry_in, carries, sum, carry)

  spec (carried, total) = (Integer.from_blocks(carries), Integer.from_blocks(sum))
  claim total.value() == a.value() + b.value() + carry_in and carried.trit(0) == carry_in
  claim every place: Size {
    column_adds_up(a.blocks, b.blocks, carried.blocks, total.blocks, place)
  }

  spec end = block_size * sum.size
  prove trit_at(a.blocks, end - 1) == 0 and trit_at(b.blocks, end - 1) == 0
  columns_make_the_sum(a.blocks, b.blocks, carries, sum, end)
  integer.value_is_a_run(a.blocks, end)
  integer.value_is_a_run(b.blocks, end)
  integer.value_is_a_run(sum, end)
}

// Cutting the rows to a word's width leaves its columns as they were.
proof fn low_columns_are_kept(
  a: Word,
  b: Word,
  carries: Integer,
  sum: Integer,
  carried: Word,
  total: Word,
) {
  require b.width == a.width
  require every place: Size {
    column_adds_up(a.value.blocks, b.value.blocks, carries.blocks, sum.blocks, place)
  }

  require carried.holds(run_value(carries.blocks, 0, a.width + 1), a.width + 1)
  require total.holds(run_value(sum.blocks, 0, a.width), a.width)

  claim carried.value.trit(0) == carries.trit(0)
  claim every place in 0..a.width {
    column_adds_up(a.value.blocks, b.value.blocks, carried.value.blocks, total.value.blocks, place)
  }

  claim a.number() + b.number() + carries.trit(0)
    == total.number() + carried.value.trit(a.width) * power_of_three(a.width)

  // Each row's value is that of the columns that are shown.
  integer.nothing_above_the_width(a.value, a.width)
  integer.nothing_above_the_width(b.value, a.width)
  integer.nothing_above_the_width(carried.value, a.width + 1)
  integer.nothing_above_the_width(total.value, a.width)
  integer.same_value_same_trits(carried.value.blocks, carries.blocks, a.width + 1)
  integer.same_value_same_trits(total.value.blocks, sum.blocks, a.width)
  columns_make_the_sum(a.value.blocks, b.value.blocks, carries.blocks, sum.blocks, a.width)
}
