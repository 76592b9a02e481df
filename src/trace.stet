// Shows the carries of an addition, column by column.

part proofs/trace

import ./block { Block, Carry, Trit, add_blocks, block_size }
import ./integer { Integer, run_value, trit_at }
import ./meaning { power_of_three }
import ./notation { Notation }
import ./word { WidthMismatch, Word }

// Trit i of `carries` is the carry into column i.
pub type Trace {
  pub readonly left: Integer,
  pub readonly right: Integer,
  pub readonly carries: Integer,
  pub readonly sum: Integer,
}
  // `Integer.add` claims the same value, and a value has only one form.
  claim @sum.value() == @left.value() + @right.value()
  // Nothing is carried into the first column, and each column follows the schoolbook rule. Only one
  // row of carries can do that, so these are the ones that the addition makes.
  claim @carries.trit(0) == 0
  claim every place: Size {
    column_adds_up(@left.blocks, @right.blocks, @carries.blocks, @sum.blocks, place)
  }

spec fn column_adds_up(a: [Block], b: [Block], carries: [Block], sum: [Block], place: Int) -> Bool {
  trit_at(a, place) + trit_at(b, place) + trit_at(carries, place)
    == trit_at(sum, place) + 3 * trit_at(carries, place + 1)
}

pub fn Trace.of_sum(left: Integer, right: Integer) -> Trace {
  claim result.left == left and result.right == right

  (carries, sum) = carries_and_sum(left, right, 0)
  Trace { left, right, carries, sum }
}

// Runs the same adder as `Integer.add`, and keeps its carries too.
fn carries_and_sum(left: Integer, right: Integer, carry_in: Trit) -> (Integer, Integer) {
  claim result.1.value() == left.value() + right.value() + carry_in and result.0.trit(0) == carry_in
  claim every place: Size {
    column_adds_up(left.blocks, right.blocks, result.0.blocks, result.1.blocks, place)
  }

  var sum = List<Block>(), carries = List<Block>()
  var carry = Carry { up: u64(carry_in > 0), down: u64(carry_in < 0) }
  for i in 0..max(left.blocks.size, right.blocks.size) + 1 {
    // Every column of the blocks so far adds up.
    invariant sum.size == i and is_trace_so_far(left, right, carry_in, carries, sum, carry)

    added = add_blocks(left.block_at(i), right.block_at(i), carry)
    proof next_block_is_traced(left, right, carry_in, carries, sum, carry)
    sum.push(added.sum)
    carries.push(added.carries)
    carry = added.carry_out
  }

  proof trace_is_complete(left, right, carry_in, carries, sum, carry)
  (Integer.from_blocks(carries), Integer.from_blocks(sum))
}

// There are no borrows in balanced ternary. The trace is of adding the negation of `right`.
pub fn Trace.of_difference(left: Integer, right: Integer) -> Trace {
  claim result.left == left and result.right.value() == -right.value()

  Trace.of_sum(left, right.negate())
}

// Lays the addition out in four lines, with each carry above the column that it goes into.
pub fn Trace.layout(self, notation: Notation = :signs) -> Text {
  width = max(max(@left.trit_count(), @right.trit_count()), max(@carries.trit_count(), 1))
  lay_out(
    @carries.padded_ternary(width, notation),
    @left.ternary(notation),
    @right.ternary(notation),
    @sum.ternary(notation),
  )
}

// The row of carries is the longest.
fn lay_out(carries: Str, left: Str, right: Str, sum: Str) -> Text {
  """
    carry {carries.replace("0", ".")}
    left  {left.pad_start(carries.size)}
    right {right.pad_start(carries.size)}
    sum   {sum.pad_start(carries.size)}
    """
}

pub Trace is Shown {
  fn text(self) -> Text { @layout() }
}

// `carries` is one trit wider than the others. Its highest trit is the carry out, and its lowest is
// the carry in.
pub type WordTrace {
  pub readonly left: Word,
  pub readonly right: Word,
  pub readonly carries: Word,
  pub readonly sum: Word,
}
  claim @right.width == @left.width
    and @sum.width == @left.width
    and @carries.width == @left.width + 1
  // `Word.add` claims the same, which only one word and carry out can meet.
  claim @sum.number() + @carries.value.trit(@left.width) * power_of_three(@left.width)
    == @left.number() + @right.number() + @carries.value.trit(0)
  claim every place in 0..@left.width {
    column_adds_up(
      @left.value.blocks, @right.value.blocks, @carries.value.blocks, @sum.value.blocks, place,
    )
  }

pub fn WordTrace.of_sum(left: Word, right: Word, carry: Trit = 0) -> WordTrace fails WidthMismatch {
  claim fails == (right.width != left.width)
  claim if succeeds {
    result.left == left and result.right == right and result.carries.value.trit(0) == carry
  }

  right.expect_width(left.width)
  (carries, sum) = carries_and_sum(left.value, right.value, carry)
  (carried, total) = (Word.low_trits(carries, left.width + 1), Word.low_trits(sum, left.width))
  proof low_columns_are_kept(left, right, carries, sum, carried, total)
  WordTrace { left, right, carries: carried, sum: total }
}

// As for integers, the trace is of adding the negation of `right`.
pub fn WordTrace.of_difference(left: Word, right: Word, carry: Trit = 0) -> WordTrace
    fails WidthMismatch {
  claim fails == (right.width != left.width)
  claim if succeeds {
    result.left == left
      and result.right.number() == -right.number()
      and result.carries.value.trit(0) == carry
  }

  WordTrace.of_sum(left, right.negate(), carry)
}

// The same four lines as a Trace's, with every trit of each word.
pub fn WordTrace.layout(self, notation: Notation = :signs) -> Text {
  lay_out(
    @carries.ternary(notation),
    @left.ternary(notation),
    @right.ternary(notation),
    @sum.ternary(notation),
  )
}

pub WordTrace is Shown {
  fn text(self) -> Text { @layout() }
}
