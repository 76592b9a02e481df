// Why Montgomery's products are right modulo the prime.

part of transform

// Two numbers are congruent if they have the same residue.
spec fn Field.residue(self, n: Int) -> Int {
  opaque

  claim 0 <= result < @prime

  (n % @prime + @prime) % @prime
}

// The number that a factor stands for. The multiplier is the inverse of 2^64.
spec fn Field.plain(self, factor: Int) -> Int {
  opaque
  factor * (@prime / (1 << 32)) * (@prime / (1 << 32))
}

// What the two kinds of butterfly work out.
spec fn Field.fold(self, x: Int, y: Int, by: Int) -> Int {
  opaque
  @residue(x + y * by)
}

spec fn Field.sum(self, x: Int, y: Int) -> Int { @residue(x + y) }

spec fn Field.gap(self, x: Int, y: Int, by: Int) -> Int {
  opaque
  @residue((x - y) * by)
}

// How many times the prime has to be taken from a number to leave its residue.
spec fn Field.quotient(self, n: Int) -> Int {
  opaque

  claim n == result * @prime + @residue(n) by { unfold @residue(n) }

  n / @prime - Int(n % @prime < 0)
}

proof fn residue_is(field: Field, n: Int, quotient: Int) {
  claim if 0 <= n - quotient * field.prime < field.prime {
    field.residue(n) == n - quotient * field.prime
  }
}

proof fn multiples_vanish(field: Field, n: Int, times: Int) {
  claim field.residue(n + times * field.prime) == field.residue(n)
}

proof fn residue_is_reduced(field: Field, n: Int) {
  about field.residue(field.residue(n))
  claim field.residue(field.residue(n)) == field.residue(n)
}

proof fn sums_agree(field: Field, a: Int, b: Int, c: Int, d: Int) {
  require field.residue(a) == field.residue(c), field.residue(b) == field.residue(d)
  claim field.residue(a + b) == field.residue(c + d), field.residue(a - b) == field.residue(c - d)

  (m, n) = (field.quotient(a) - field.quotient(c), field.quotient(b) - field.quotient(d))
  multiples_vanish(field, c + d, m + n)
  multiples_vanish(field, c - d, m - n)
}

proof fn multiples_agree(field: Field, a: Int, b: Int, by: Int) {
  require field.residue(a) == field.residue(b)
  claim field.residue(a * by) == field.residue(b * by)
}

proof fn products_agree(field: Field, a: Int, b: Int, c: Int, d: Int) {
  require field.residue(a) == field.residue(c), field.residue(b) == field.residue(d)
  claim field.residue(a * b) == field.residue(c * d)

  multiples_agree(field, a, c, b)
  multiples_agree(field, b, d, c)
}

proof fn plain_undoes_scaling(field: Field, n: Int) {
  claim field.residue(field.plain(n * (1 << 64))) == field.residue(n)
}

proof fn plain_is_a_multiple(field: Field, n: Int) { claim field.plain(n) == n * field.plain(1) }

proof fn plains_agree(field: Field, a: Int, b: Int) {
  require field.residue(a) == field.residue(b)
  claim field.residue(field.plain(a)) == field.residue(field.plain(b))
}

// The multiple of the prime that `times` takes away has the same low half as x × y.
proof fn low_halves_cancel(field: Field, x: u64, y: u64) {
  spec times = x *% (y *% field.inverse)
  spec high = x * y / (1 << 64) - times * field.prime / (1 << 64)

  claim field.residue(high + field.prime) == field.residue(x * field.plain(y))
  claim if y < field.prime or max(x, y) < 2 * field.prime { x * y / (1 << 64) < field.prime }
  claim 0 <= times * field.prime / (1 << 64) < field.prime

  word = 1 << 64
  top = field.prime / (1 << 32)
  unit = field.prime - top * top

  // The inverse is right modulo 2^64, because the prime is 1 more than a multiple of 2^32.
  prove field.inverse * field.prime == 1 + unit * word
  wraps = x * (y * field.inverse / word) + x * (y *% field.inverse) / word
  prove times * field.prime == x * y + (x * y * unit - wraps * field.prime) * word

  multiples_vanish(field, x * field.plain(y), wraps + 1 - x * y)
  product_grows(times, field.prime, word - 1, field.prime)
  product_grows(x, y, word, field.prime - 1)
  product_grows(x, y, 1 << 63, 2 * field.prime - 1)
}

proof fn scale_makes_a_factor(field: Field, x: Int) {
  spec factor = field.residue(x * field.plain(field.scale))

  claim factor == field.residue(x * (1 << 64))
  claim field.residue(field.plain(factor)) == field.residue(x)

  residue_is(field, 1 << 128, (1 << 128) / field.prime)
  plains_agree(field, field.scale, 1 << 128)
  plain_undoes_scaling(field, 1 << 64)
  multiples_agree(field, field.plain(field.scale), 1 << 64, x)
  plains_agree(field, factor, x * (1 << 64))
}

proof fn split_folds(field: Field, x: Int, y: Int, twiddle: Int, low: Int, high: Int) {
  require low == x or low == x - 2 * field.prime, field.residue(high) == field.residue(y * twiddle)

  spec (a, b, by) = (field.residue(x), field.residue(y), field.residue(twiddle))
  claim field.residue(low + high) == field.fold(a, b, by)
  claim field.residue(low - high + 2 * field.prime) == field.fold(a, b, -by)

  multiples_vanish(field, low - high, 2)
  products_agree(field, y, twiddle, b, by)
  sums_agree(field, low, high, a, b * by)
}

proof fn merge_adds_and_subtracts(field: Field, x: Int, y: Int, twiddle: Int) {
  spec (a, b, by) = (field.residue(x), field.residue(y), field.residue(twiddle))

  claim field.residue(x + y) == field.sum(a, b)
  claim field.residue(x + y - 2 * field.prime) == field.sum(a, b)
  claim field.residue((x - y + 2 * field.prime) * twiddle) == field.gap(a, b, by)

  sums_agree(field, x, y, a, b)
  multiples_vanish(field, x + y, -2)
  multiples_vanish(field, x - y, 2)
  products_agree(field, x - y + 2 * field.prime, twiddle, a - b, by)
}
