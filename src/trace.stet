// Shows the carries of an addition, column by column.

part proofs/trace

import ./block { Block, Carry, add_blocks, block_size }
import ./integer { Integer, run_value, trit_at }
import ./meaning { power_of_three }
import ./notation { Notation }

// Trit i of `carries` is the carry into column i.
pub type Trace {
  pub readonly left: Integer,
  pub readonly right: Integer,
  pub readonly carries: Integer,
  pub readonly sum: Integer,
}
  // `Integer.add` claims the same value, and a value has only one form.
  claim @sum.value() == @left.value() + @right.value()
  // Nothing is carried into the first column, and each column follows the schoolbook rule. Only one
  // row of carries can do that, so these are the ones that the addition makes.
  claim @carries.trit(0) == 0
  claim every place: Size {
    column_adds_up(@left.blocks, @right.blocks, @carries.blocks, @sum.blocks, place)
  }

spec fn column_adds_up(a: [Block], b: [Block], carries: [Block], sum: [Block], place: Int) -> Bool {
  trit_at(a, place) + trit_at(b, place) + trit_at(carries, place)
    == trit_at(sum, place) + 3 * trit_at(carries, place + 1)
}

// Runs the same adder as `Integer.add`, and keeps its carries too.
pub fn Trace.of_sum(left: Integer, right: Integer) -> Trace {
  claim result.left == left and result.right == right

  var sum = List<Block>(), carries = List<Block>(), carry = Carry {}
  for i in 0..max(left.blocks.size, right.blocks.size) + 1 {
    // Every column of the blocks so far adds up.
    invariant sum.size == i and is_trace_so_far(left, right, carries, sum, carry)

    added = add_blocks(left.block_at(i), right.block_at(i), carry)
    proof next_block_is_traced(left, right, carries, sum, carry)
    sum.push(added.sum)
    carries.push(added.carries)
    carry = added.carry_out
  }

  proof trace_is_complete(left, right, carries, sum, carry)
  Trace { left, right, carries: Integer.from_blocks(carries), sum: Integer.from_blocks(sum) }
}

// There are no borrows in balanced ternary. The trace is of adding the negation of `right`.
pub fn Trace.of_difference(left: Integer, right: Integer) -> Trace {
  claim result.left == left and result.right.value() == -right.value()

  Trace.of_sum(left, right.negate())
}

// Lays the addition out in four lines, with each carry above the column that it goes into.
pub fn Trace.layout(self, notation: Notation = :signs) -> Text {
  width = max(max(@left.trit_count(), @right.trit_count()), max(@carries.trit_count(), 1))
  carries = @carries.padded_ternary(width, notation).replace("0", ".")
  """
    carry {carries}
    left  {@left.ternary(notation).pad_start(width)}
    right {@right.ternary(notation).pad_start(width)}
    sum   {@sum.ternary(notation).pad_start(width)}
    """
}

pub Trace is Shown {
  fn text(self) -> Text { @layout() }
}
