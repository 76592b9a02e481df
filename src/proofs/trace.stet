// Why a trace's own loop over the blocks gives the sum and the carries of `Integer.add`.

part of trace

// The columns of the blocks so far add up, and `carry` is what the last of them sends on.
spec fn is_trace_so_far(
  a: Integer,
  b: Integer,
  carries: [Block],
  sum: [Block],
  carry: Carry,
) -> Bool {
  end = block_size * sum.size
  carries.size == sum.size and carry_into(carries, carry, 0) == 0 and every place in 0..end {
    trit_at(a.blocks, place) + trit_at(b.blocks, place) + trit_at(carries, place)
      == trit_at(sum, place) + 3 * carry_into(carries, carry, place + 1)
  }
}

spec fn carry_into(carries: [Block], carry: Carry, place: Int) -> Int {
  if place == block_size * carries.size { carry.trit() } else { trit_at(carries, place) }
}

proof fn next_block_is_traced(
  a: Integer,
  b: Integer,
  carries: [Block],
  sum: [Block],
  carry: Carry,
) {
  require sum.size < 1 << 56, is_trace_so_far(a, b, carries, sum, carry)

  spec (x, y) = (a.block_at(sum.size), b.block_at(sum.size))
  spec added = add_blocks(x, y, carry)
  spec (all_carries, all_sum) = (carries + [added.carries], sum + [added.sum])
  claim is_trace_so_far(a, b, all_carries, all_sum, added.carry_out)

  block.column_adds_up(x, y, carry, 0)
  prove every place in 0..block_size * all_sum.size {
    trit_at(a.blocks, place) + trit_at(b.blocks, place) + trit_at(all_carries, place)
      == trit_at(all_sum, place) + 3 * carry_into(all_carries, added.carry_out, place + 1)
  } by {
    if place >= block_size * sum.size { block.column_adds_up(x, y, carry, place % block_size) }
  }
}

proof fn columns_make_the_sum(a: [Block], b: [Block], carries: [Block], sum: [Block], count: Int) {
  require count >= 0, trit_at(carries, 0) == 0
  require every place in 0..count { column_adds_up(a, b, carries, sum, place) }
  claim run_value(a, 0, count) + run_value(b, 0, count)
    == run_value(sum, 0, count) + trit_at(carries, count) * power_of_three(count)

  if count > 0 { columns_make_the_sum(a, b, carries, sum, count - 1) }
}

// The last block is above both operands, so it takes the last carry and sends nothing on.
proof fn trace_is_complete(
  a: Integer,
  b: Integer,
  carries: List<Block>,
  sum: List<Block>,
  carry: Carry,
) {
  require sum.size > max(a.blocks.size, b.blocks.size), is_trace_so_far(a, b, carries, sum, carry)

  spec (carried, total) = (Integer.from_blocks(carries), Integer.from_blocks(sum))
  claim total.value() == a.value() + b.value() and carried.trit(0) == 0
  claim every place: Size {
    column_adds_up(a.blocks, b.blocks, carried.blocks, total.blocks, place)
  }

  spec end = block_size * sum.size
  prove trit_at(a.blocks, end - 1) == 0 and trit_at(b.blocks, end - 1) == 0
  columns_make_the_sum(a.blocks, b.blocks, carries, sum, end)
  integer.value_is_a_run(a.blocks, end)
  integer.value_is_a_run(b.blocks, end)
  integer.value_is_a_run(sum, end)
}
