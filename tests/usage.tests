// Uses the package as another program would, through its public names alone.

import ternary { Block, DivisionByZero, Float, Integer, ParseError, Trace }

test "the README's example" {
  (a, b) = (Integer.parse_decimal("11"), Integer.parse_ternary("++"))
  expect "{a} times {b} is {a.multiply(b).decimal()}" == "++- times ++ is 44"
  expect a.divide(b).quotient.decimal() == "3" and a.divide(b).remainder.decimal() == "-1"

  root = Float.from_int(2).sqrt(9)
  expect "{root} is about {root.decimal(4)}" == "+.++-+-- is about 1.414"
  expect "{root.round(3)}" == "+.++"
  expect Trace.of_sum(a, b).carries.ternary() == "++00"
}

test "a caller can see the masks, and that negation swaps them" {
  eight = Integer.from_int(8)
  expect Block.from_masks(0b100, 0b001) == eight.blocks[0]
  expect Block.from_masks(0b001, 0b100) == eight.negate().blocks[0]
}

expect Integer.from_int(1).divide(Integer.zero()) fails DivisionByZero {}
expect Integer.parse_decimal("1.5") fails ParseError.unexpected_character(1)
