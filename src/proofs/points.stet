// The roots of unity at which a transform finds a polynomial's values.

part of transform

// A root whose order is 2^order.
spec fn Field.root(self, order: Int) -> Int {
  if 2 <= order <= 32 { @plain(@roots[order]) } else { -1 }
}

// Each root is a square root of the one before, down to -1.
spec fn Field.has_roots(self) -> Bool {
  every order in 2..33 {
    @roots[order] < @prime and @residue(@root(order) * @root(order)) == @residue(@root(order - 1))
  }
}

// The product of a root for each bit of k, starting with that order for the lowest.
spec fn Field.turn(self, k: Int, order: Int) -> Int {
  decreases k

  if k <= 0 { return 1 }
  @turn(k / 2, order + 1) * if k % 2 == 1 { @root(order) } else { 1 }
}

spec fn Field.twiddle(self, k: Int) -> Int {
  opaque
  @residue(@turn(k, 2))
}

// Item i of a whole transform is the value at this point. Span k of size n has the points from
// k × n on, which are the nth roots of point k.
spec fn Field.point(self, i: Int) -> Int {
  if i % 2 == 0 { @twiddle(i / 2) } else { -@twiddle(i / 2) }
}

spec fn Field.has_twiddles(self, table: [u64], count: Int) -> Bool {
  every k in 0..min(count, table.size) {
    table[k] < @prime and @residue(@plain(table[k])) == @twiddle(k)
  }
}

spec fn Field.is_table(self, twiddles: [u64]) -> Bool {
  @has_roots() and twiddles.size <= 1 << 31 and @has_twiddles(twiddles, twiddles.size)
}

// Says whether a transform can have that size.
spec fn is_size(n: Int) -> Bool {
  opaque

  claim if result { 1 <= n <= 1 << 32 }

  1 <= n <= 1 << 32 and (n & (n - 1)) == 0
}

spec fn Field.is_span(self, twiddles: [u64], span: Int, size: Int) -> Bool {
  @is_table(twiddles) and is_size(size) and size >= 2 and (span + 1) * size <= 2 * twiddles.size
}

proof fn size_halves(n: Int) {
  require is_size(n), n >= 2
  claim n % 2 == 0 and is_size(n / 2)
}

proof fn size_is_a_shift(n: Size) {
  claim if is_size(n) { n.trailing_zeros() <= 32 and n == 1 << n.trailing_zeros() }
}

proof fn quarters_are_spans(field: Field, twiddles: [u64], span: Int, size: Int) {
  require span >= 0, field.is_span(twiddles, span, size), size != 2
  claim size % 4 == 0 and is_size(size / 4)
  claim size == 4 or every k in 0..4 { field.is_span(twiddles, 4 * span + k, size / 4) }
}

proof fn top_bit_turns(field: Field, k: Int, level: Int, order: Int) {
  require 0 <= level < 63, 0 <= k < 1 << level
  decreases level
  claim field.turn((1 << level) + k, order) == field.turn(k, order) * field.root(order + level)

  if level > 0 { top_bit_turns(field, k / 2, level - 1, order + 1) }
}

proof fn next_twiddle(field: Field, entry: u64, k: Int, level: Int) {
  require 0 <= level <= 30, 0 <= k < 1 << level
  require field.residue(field.plain(entry)) == field.twiddle(k)

  spec root = field.root(level + 2)
  claim field.residue(field.plain(field.residue(entry * root))) == field.twiddle((1 << level) + k)

  top_bit_turns(field, k, level, 2)
  plains_agree(field, field.residue(entry * root), entry * root)
  plain_is_a_multiple(field, entry)
  multiples_agree(field, field.plain(entry), field.turn(k, 2), root)
}

proof fn turns_square(field: Field, k: Int, order: Int) {
  require field.has_roots(), 1 <= order <= 32, 0 <= k < 1 << (32 - order)
  decreases k

  spec half = field.turn(k, order + 1)
  claim field.residue(half * half) == field.residue(field.turn(k, order))

  if k > 0 {
    turns_square(field, k / 2, order + 1)
    (rest, root) = (field.turn(k / 2, order + 2), field.root(order + 1))
    products_agree(field, rest * rest, root * root, field.turn(k / 2, order + 1), field.root(order))
  }
}

proof fn points_square(field: Field, i: Int) {
  require field.has_roots(), 0 <= i < 1 << 32
  claim field.residue(field.point(i) * field.point(i)) == field.residue(field.point(i / 2))

  k = i / 2
  (turn, below) = (field.turn(k, 2), field.turn(k / 2, 2))
  turns_square(field, k, 1)
  products_agree(field, field.twiddle(k), field.twiddle(k), turn, turn)
  multiples_agree(field, field.twiddle(k / 2), below, -1)
}

proof fn powers_agree(field: Field, a: Int, b: Int, n: Int) {
  require field.residue(a) == field.residue(b)
  claim field.residue(a.power(n)) == field.residue(b.power(n))

  if n > 0 {
    powers_agree(field, a, b, n - 1)
    products_agree(field, a, a.power(n - 1), b, b.power(n - 1))
  }
}

proof fn even_power_of_point(field: Field, i: Int, n: Int) {
  require field.has_roots(), 0 <= i < 1 << 32, n >= 0
  claim field.residue(field.point(i).power(2 * n)) == field.residue(field.point(i / 2).power(n))

  point = field.point(i)
  points_square(field, i)
  powers_agree(field, point * point, field.point(i / 2), n)
  power_of_product(point, point, n)
  power_of_sum(point, n, n)
}

proof fn points_are_roots(field: Field, span: Int, size: Int, i: Int) {
  require field.has_roots(), is_size(size), span >= 0, 0 <= i < size, span * size + i < 1 << 32
  decreases size
  claim field.residue(field.point(span * size + i).power(size)) == field.residue(field.point(span))

  if size > 1 {
    size_halves(size)
    half = size / 2
    points_are_roots(field, span, half, i / 2)
    even_power_of_point(field, span * size + i, half)
  }
}
