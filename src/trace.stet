// Shows the carries of an addition, column by column.

import ./block { Block, Carry, add_blocks }
import ./integer { Integer }
import ./notation { Notation }

// Trit i of `carries` is the carry into column i.
pub type Trace {
  pub readonly left: Integer,
  pub readonly right: Integer,
  pub readonly carries: Integer,
  pub readonly sum: Integer,
}

// Runs the same adder as `Integer.add`, and keeps its carries too.
pub fn Trace.of_sum(left: Integer, right: Integer) -> Trace {
  var sum = List<Block>(), carries = List<Block>(), carry = Carry {}
  for i in 0..=max(left.blocks.size, right.blocks.size) {
    added = add_blocks(left.block_at(i), right.block_at(i), carry)
    sum.push(added.sum)
    carries.push(added.carries)
    carry = added.carry_out
  }

  Trace { left, right, carries: Integer.from_blocks(carries), sum: Integer.from_blocks(sum) }
}

// There are no borrows in balanced ternary. The trace is of adding the negation of `right`.
pub fn Trace.of_difference(left: Integer, right: Integer) -> Trace {
  Trace.of_sum(left, right.negate())
}

// Lays the addition out in four lines, with each carry above the column that it goes into.
pub fn Trace.layout(self, notation: Notation = :signs) -> Text {
  width = max(max(@left.trit_count(), @right.trit_count()), max(@carries.trit_count(), 1))
  carries = @carries.padded_ternary(width, notation).replace("0", ".")
  """
    carry {carries}
    left  {@left.ternary(notation).pad_start(width)}
    right {@right.ternary(notation).pad_start(width)}
    sum   {@sum.ternary(notation).pad_start(width)}
    """
}

pub Trace is Shown {
  fn text(self) -> Text { @layout() }
}
