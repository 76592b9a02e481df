import ./reference { Sample }

test "every column of a trace adds up, to the real sum" (x: Sample, y: Sample) {
  (a, b) = (x.integer(), y.integer())
  traced = Trace.of_sum(a, b)
  expect traced.sum == a.add(b)
  expect traced.carries.trit(0) == 0
  for i in 0..max(x.size, y.size) + 2 {
    total = a.trit(i) + b.trit(i) + traced.carries.trit(i)
    expect total == traced.sum.trit(i) + 3 * traced.carries.trit(i + 1)
  }

  expect Trace.of_difference(a, b).sum == a.subtract(b)
}

test "the layout lines up its columns" {
  (eleven, four, zero) = (Integer.from_int(11), Integer.from_int(4), Integer.zero())
  expect "{Trace.of_sum(eleven, four)}" == "carry ++..\nleft   ++-\nright   ++\nsum   +--0"
  expect Trace.of_difference(four, four).layout(:letters)
    == "carry ..\nleft  11\nright TT\nsum    0"
  expect "{Trace.of_sum(zero, zero)}" == "carry .\nleft  0\nright 0\nsum   0"
}

test "each row of a layout ends at the same column" (x: Sample, y: Sample, notation: Notation) {
  (a, b) = (each(x.integer(), Integer.zero()), each(y.integer(), Integer.zero()))
  traced = Trace.of_sum(a, b)
  layout = traced.layout(notation)
  rows = layout.lines().map(line => line["carry ".size..])
  expect rows.size == 4 and rows.all(row => row.size == rows[0].size)
  for i, number in [traced.carries, a, b, traced.sum] {
    expect Integer.parse_ternary(rows[i].trim().replace(".", "0")) == number
    expect rows[i].bytes.all(byte => byte is ' ' | '.' or notation.symbols.bytes.has(byte))
  }
}

expect "{Trace.of_sum(Integer.zero(), Integer.from_int(8))}"
  == "carry ...\nleft    0\nright +0-\nsum   +0-"
