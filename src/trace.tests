import ./reference { Sample, TestWidth, word_of }

test "every column of a trace adds up, to the real sum" (x: Sample, y: Sample) {
  (a, b) = (x.integer(), y.integer())
  traced = Trace.of_sum(a, b)
  expect traced.sum == a.add(b)
  expect traced.carries.trit(0) == 0
  for i in 0..max(x.size, y.size) + 2 {
    total = a.trit(i) + b.trit(i) + traced.carries.trit(i)
    expect total == traced.sum.trit(i) + 3 * traced.carries.trit(i + 1)
  }

  expect Trace.of_difference(a, b).sum == a.subtract(b)
}

test "the layout lines up its columns" {
  (eleven, four, zero) = (Integer.from_int(11), Integer.from_int(4), Integer.zero())
  expect "{Trace.of_sum(eleven, four)}" == "carry ++..\nleft   ++-\nright   ++\nsum   +--0"
  expect Trace.of_difference(four, four).layout(:letters)
    == "carry ..\nleft  11\nright TT\nsum    0"
  expect "{Trace.of_sum(zero, zero)}" == "carry .\nleft  0\nright 0\nsum   0"
}

test "each row of a layout ends at the same column" (x: Sample, y: Sample, notation: Notation) {
  (a, b) = (each(x.integer(), Integer.zero()), each(y.integer(), Integer.zero()))
  traced = Trace.of_sum(a, b)
  layout = traced.layout(notation)
  rows = layout.lines().map(line => line["carry ".size..])
  expect rows.size == 4 and rows.all(row => row.size == rows[0].size)
  for i, number in [traced.carries, a, b, traced.sum] {
    expect Integer.parse_ternary(rows[i].trim().replace(".", "0")) == number
    expect rows[i].bytes.all(byte => byte is ' ' | '.' or notation.symbols.bytes.has(byte))
  }
}

expect "{Trace.of_sum(Integer.zero(), Integer.from_int(8))}"
  == "carry ...\nleft    0\nright +0-\nsum   +0-"

expect "{Trace.of_difference(Integer.from_int(-5), Integer.from_int(8))}"
  == "carry ++.\nleft  -++\nright -0+\nsum   ---"

test "a word's trace shows every trit, with the carry out first and the carry in last" {
  expect "{WordTrace.of_sum(word_of("+0+"), word_of("+0-"), carry: -1)}"
    == "carry +..-\nleft   +0+\nright  +0-\nsum    -0-"
  expect WordTrace.of_difference(word_of("0+0"), word_of("00+"), carry: 1).layout(:letters)
    == "carry ...1\nleft   010\nright  00T\nsum    010"
  expect "{WordTrace.of_sum(word_of("0"), word_of("0"))}"
    == "carry ..\nleft   0\nright  0\nsum    0"
}

test "a word's trace has the real carries" (x: Sample, y: Sample, any_width: TestWidth) {
  (width, carry) = (each(any_width, 64), each(-1, 0, 1))
  (a, b) = (x.word(width), y.word(width))
  traced = WordTrace.of_sum(a, b, carry)
  carries = traced.carries.value
  expect traced.left == a and traced.right == b and traced.sum == a.add(b, carry).word
  expect traced.carries.width == width + 1
  expect carries.trit(0) == carry and carries.trit(width) == a.add(b, carry).carry
  for i in 0..width {
    total = a.value.trit(i) + b.value.trit(i) + carries.trit(i)
    expect total == traced.sum.value.trit(i) + 3 * carries.trit(i + 1)
  }

  expect WordTrace.of_difference(a, b, carry).sum == a.subtract(b, carry).word
}

expect WordTrace.of_sum(word_of("0+"), word_of("00+")) fails WidthMismatch { .. }
expect WordTrace.of_difference(word_of("00+"), word_of("0+")) fails WidthMismatch { .. }
