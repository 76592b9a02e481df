// Finds the columns of a long product in n log n time, by number-theoretic transforms. Each column
// is worked out modulo two primes, and then put together by the Chinese remainder theorem.

part proofs/backward, proofs/field, proofs/forward, proofs/inversion, proofs/points, proofs/primes

import ./limbs { Limb, column_of, columns_of, limb_at, ternary_base, value_below, value_of }
import ./meaning { magnitude }

// The primes tell apart the numbers within 2^122.9 of zero, and a product of limbs is within
// 2^99.5. So a column can be the sum of this many products.
internal const max_terms = 1 << 23

// Each prime is 1 more than a multiple of 2^32, and four times it still fits in a u64.
const first = Field.new(0x3fff_ffee_0000_0001, 3)
const second = Field.new(0x3fff_ffb4_0000_0001, 17)
const inverse_of_first = second.power(second.factor(first.prime), second.prime - 2)

// Arithmetic modulo a prime. A *factor* is a residue that has been multiplied by 2^64 and fully
// reduced, which is Montgomery's form. Other residues are only kept below 2 or 4 times the prime.
type Field {
  prime: u64,
  inverse: u64,      // Of the prime, modulo 2^64.
  scale: u64,        // 2^128, modulo the prime.
  roots: [u64; 33],  // Item k is a factor whose order is 2^k.
}
  claim @prime % (1 << 32) == 1 and 1 << 61 < @prime < 1 << 62 and @inverse == 2 -% @prime
  claim @scale == (1 << 128) % @prime

fn Field.new(prime: u64, non_square: u64) -> Field {
  require prime % (1 << 32) == 1, 1 << 61 < prime < 1 << 62

  (_, one) = u64(1).div_wide(0, prime)
  (_, scale) = one.div_wide(0, prime)
  var field = Field { prime, inverse: 2 -% prime, scale, roots: [0; 33] }
  for k in 0..=32 {
    field.roots[k] = field.power(field.factor(non_square), (prime - 1) >> k)
  }

  field
}

// Returns x × y / 2^64, below twice the prime. It needs x × y to be below the prime × 2^64.
inline fn Field.times(self, x: u64, y: u64) -> u64 {
  claim if y < @prime or max(x, y) < 2 * @prime {
    result < 2 * @prime and @residue(result) == @residue(x * @plain(y))
  }

  proof low_halves_cancel(self, x, y)
  x.mul_high(y) -% (x *% (y *% @inverse)).mul_high(@prime) +% @prime
}

// Takes a number that's below twice the limit to one that's below it, without a branch.
inline fn reduce(x: u64, limit: u64) -> u64 {
  claim result == if x < limit { x } else { x - limit }

  min(x, x -% limit)
}

inline fn Field.reduced_times(self, x: u64, y: u64) -> u64 {
  claim if y < @prime { result == @residue(x * @plain(y)) }

  reduce(@times(x, y), @prime)
}

fn Field.factor(self, x: u64) -> u64 {
  claim result == @residue(x * (1 << 64)) and @residue(@plain(result)) == @residue(x)

  proof scale_makes_a_factor(self, x)
  @reduced_times(x, @scale)
}

// Takes and returns a factor.
fn Field.power(self, base: u64, exponent: u64) -> u64 {
  var value = @factor(1)
  for bit in reverse 0..exponent.bit_width() {
    value = @reduced_times(value, value)
    if ((exponent >> bit) & 1) != 0 { value = @reduced_times(value, base) }
  }

  value
}

// Returns the powers of a root of order `size`, in bit-reversed order. That way each span of a
// transform uses one of them throughout, and span k splits into spans 2k and 2k + 1.
fn Field.twiddles(self, size: Size) -> List<u64> {
  spec is_ready = @has_roots() and is_size(size) and size >= 2

  claim if is_ready { 2 * result.size == size and @is_table(result) }

  proof size_is_a_shift(size)
  proof if is_ready { size_halves(size) }

  var table = List.filled(size / 2, @factor(1))
  for level in 0..size.trailing_zeros() - 1 {
    invariant if is_ready { @has_twiddles(table, 1 << level) }

    done = 1 << level
    for k in 0..done {
      invariant if is_ready { @has_twiddles(table, done + k) }

      proof if is_ready { next_twiddle(self, table[k], k, level) }
      table[done + k] = @reduced_times(table[k], @roots[level + 2])
    }
  }

  table
}

// Takes and returns residues below four times the prime.
inline fn Field.split(self, x: u64, y: u64, twiddle: u64) -> (u64, u64) {
  spec by = @residue(@plain(twiddle))

  claim if x < 4 * @prime and twiddle < @prime {
    result.0 < 4 * @prime
      and @residue(result.0) == @fold(@residue(x), @residue(y), by)
      and result.1 < 4 * @prime
      and @residue(result.1) == @fold(@residue(x), @residue(y), -by)
  }

  (low, high) = (reduce(x, 2 *% @prime), @times(y, twiddle))
  proof if twiddle < @prime { split_folds(self, x, y, @plain(twiddle), low, high) }
  (low +% high, low -% high +% 2 *% @prime)
}

// Takes and returns residues below twice the prime.
inline fn Field.merge(self, x: u64, y: u64, twiddle: u64) -> (u64, u64) {
  spec by = @residue(@plain(twiddle))

  claim if x < 2 * @prime and y < 2 * @prime and twiddle < @prime {
    result.0 < 2 * @prime
      and @residue(result.0) == @sum(@residue(x), @residue(y))
      and result.1 < 2 * @prime
      and @residue(result.1) == @gap(@residue(x), @residue(y), by)
  }

  proof merge_adds_and_subtracts(self, x, y, @plain(twiddle))
  prove if max(x, y) < 2 * @prime { x -% y +% 2 *% @prime == x - y + 2 * @prime }
  (reduce(x +% y, 2 *% @prime), @times(x -% y +% 2 *% @prime, twiddle))
}

// Transforms a span whose size is a power of two. It does two levels in each pass, and finishes
// one quarter before it starts the next, so that most passes stay in the cache.
fn Field.forward(self, edit xs: [u64], twiddles: [u64], span: Size) {
  spec is_ready = @is_span(twiddles, span, xs.size) and is_below(old xs, 4 * @prime)

  claim if is_ready { @has_values(xs, old xs, span, xs.size) }

  if xs.size == 2 {
    proof if is_ready { pair_gives_values(self, xs, span) }
    (xs[0], xs[1]) = @split(xs[0], xs[1], twiddles[span])
    return
  }

  n = xs.size / 4
  proof if is_ready { quarters_are_spans(self, twiddles, span, xs.size) }
  @split_quarters(edit xs, twiddles, span)
  spec quarters = xs
  if n == 1 {
    proof if is_ready { single_items_are_values(self, xs, old xs, span) }
    return
  }

  for k in 0..4 {
    // The first k quarters hold their values, and the others are waiting.
    invariant if is_ready {
      @has_values(xs, old xs, span, k * n) and xs[k * n..] == quarters[k * n..]
    }

    spec before = xs

    // allow(may-not-terminate): each span is a quarter of the one before.
    @forward(edit xs[k * n..(k + 1) * n], twiddles, 4 * span + k)
    proof if is_ready {
      quarter_gives_values(self, old xs, quarters, before, xs, span, k)
    }
  }
}

inline fn Field.split_quarters(self, edit xs: [u64], twiddles: [u64], span: Size) {
  spec is_ready = @is_table(twiddles) and is_below(old xs, 4 * @prime) and xs.size % 4 == 0

  claim if is_ready { @has_quarters(xs, old xs, span) }

  n = xs.size / 4
  (outer, left, right) = (twiddles[span], twiddles[2 * span], twiddles[2 * span + 1])
  for i in 0..n {
    invariant is_untouched_from(xs, old xs, i)
    invariant if is_ready {
      every j in 0..i { @is_split_at(xs, old xs, span, j) }
    }

    (a, c) = @split(xs[i], xs[2 * n + i], outer)
    (b, d) = @split(xs[n + i], xs[3 * n + i], outer)
    (xs[i], xs[n + i]) = @split(a, b, left)
    (xs[2 * n + i], xs[3 * n + i]) = @split(c, d, right)
  }
}

// Undoes `forward`, except that the items come out multiplied by their count. It uses the same
// twiddles and not their inverses, which puts item i at -i, modulo that count.
fn Field.backward(self, edit xs: [u64], twiddles: [u64], span: Size) {
  spec is_ready = @is_span(twiddles, span, xs.size) and is_below(old xs, 2 * @prime)

  claim if is_ready { @has_moments(xs, old xs, span) }

  if xs.size == 2 {
    proof if is_ready { pair_gives_moments(self, xs, span) }
    (xs[0], xs[1]) = @merge(xs[0], xs[1], twiddles[span])
    return
  }

  n = xs.size / 4
  proof if is_ready { quarters_are_spans(self, twiddles, span, xs.size) }
  if n > 1 {
    for k in 0..4 {
      invariant if is_ready {
        @has_quarter_moments(xs, old xs, span, k) and xs[k * n..] == (old xs)[k * n..]
      }

      // allow(may-not-terminate): each span is a quarter of the one before.
      @backward(edit xs[k * n..(k + 1) * n], twiddles, 4 * span + k)
    }
  }

  proof if is_ready and n == 1 { single_items_are_moments(self, xs, span) }
  spec quarters = xs
  @merge_quarters(edit xs, twiddles, span)
  proof if is_ready {
    merged_quarters_are_moments(self, old xs, quarters, xs, span)
  }
}

inline fn Field.merge_quarters(self, edit xs: [u64], twiddles: [u64], span: Size) {
  spec is_ready = @is_table(twiddles) and is_below(old xs, 2 * @prime) and xs.size % 4 == 0

  claim if is_ready {
    is_below(xs, 2 * @prime) and every i in 0..xs.size / 4 { @is_merged_at(xs, old xs, span, i) }
  }

  n = xs.size / 4
  (outer, left, right) = (twiddles[span], twiddles[2 * span], twiddles[2 * span + 1])
  for i in 0..n {
    invariant is_untouched_from(xs, old xs, i)
    invariant if is_ready {
      every j in 0..i { @is_merged_at(xs, old xs, span, j) }
    }

    (a, b) = @merge(xs[i], xs[n + i], left)
    (c, d) = @merge(xs[2 * n + i], xs[3 * n + i], right)
    (xs[i], xs[2 * n + i]) = @merge(a, c, outer)
    (xs[n + i], xs[3 * n + i]) = @merge(b, d, outer)
  }
}

fn Field.spectrum(self, limbs: [Limb], twiddles: [u64]) -> List<u64> {
  spec is_ready = @is_span(twiddles, 0, 2 * twiddles.size)

  claim result.size == 2 * twiddles.size
  claim if is_ready { @is_spectrum(result, limbs) }

  var xs = List.filled(2 * twiddles.size, u64(0))
  for i, limb in limbs { xs[i] = u64.wrap(limb) +% @prime }

  spec terms = xs
  @forward(edit xs, twiddles, 0)
  proof if is_ready { transform_is_a_spectrum(self, limbs, terms, xs) }
  xs
}

// Multiplies two items of spectra.
inline fn Field.item_product(self, x: u64, y: u64) -> u64 {
  claim if max(x, y) < 4 * @prime {
    result < 2 * @prime and @residue(result) == @residue(x * @plain(y))
  }

  (left, right) = (reduce(x, 2 *% @prime), reduce(y, 2 *% @prime))
  proof reducing_keeps_product(self, x, y, left, right)
  @times(left, right)
}

// Returns each column of a × b modulo the prime, followed by zeros up to `size`.
fn Field.columns(self, a: [Limb], b: [Limb], size: Size) -> List<u64> {
  spec is_ready = @has_roots() and is_size(size) and size >= max(2, a.size + b.size - 1)

  claim if is_ready {
    result.size == size and every i in 0..size { result[i] == @residue(column_of(a, b, i)) }
  }

  twiddles = @twiddles(size)
  var xs = @spectrum(a, twiddles)
  spec left = xs
  if a == b {
    for i, edit x in xs {
      invariant xs[i..] == left[i..] and if is_ready { @has_products(xs, a, b, i) }

      proof if is_ready { values_multiply(self, a, b, size, i, x, x) }
      x = @item_product(x, x)
    }
  } else {
    for i, y in @spectrum(b, twiddles) {
      invariant xs[i..] == left[i..] and if is_ready { @has_products(xs, a, b, i) }

      proof if is_ready { values_multiply(self, a, b, size, i, xs[i], y) }
      xs[i] = @item_product(xs[i], y)
    }
  }

  spec values = xs
  @backward(edit xs, twiddles, 0)
  spec moments = xs
  xs[1..].reverse()

  // This divides by `size`, and puts back the 2^64 that the products above lost.
  correction = @factor(@factor(@prime - (@prime - 1) / u64(size)))
  proof if is_ready {
    moments_are_columns(self, a, b, values, moments, xs, correction)
  }

  for edit x in xs { x = @reduced_times(x, correction) }
  xs
}

// The columns of a product, before any carries.
internal type Columns { by_first: List<u64>, by_second: List<u64> }

// The one number within 2^122.9 of zero that has a column's two residues.
internal spec fn Columns.value_at(self, column: Int) -> Int {
  opaque
  combined(limb_at(@by_first, column), limb_at(@by_second, column))
}

// Returns how many columns the transforms for such a product have room for.
internal fn size_for(count: Size) -> Size {
  claim if count <= 1 << 32 { is_size(result) and result >= max(2, count) }

  1 << max(1, count - 1).bit_width()
}

internal fn Columns.new(a: [Limb], b: [Limb]) -> Columns {
  require 1 <= min(a.size, b.size) <= max_terms, a.size + b.size <= 1 << 32
  claim every i in 0..a.size + b.size - 1 { result.value_at(i) == column_of(a, b, i) }

  size = size_for(a.size + b.size - 1)
  proof both_fields_have_roots()
  columns = Columns { by_first: first.columns(a, b, size), by_second: second.columns(a, b, size) }
  proof residues_give_columns(columns, a, b, size)
  columns
}

internal inline fn Columns.at(self, column: Size) -> i128 {
  claim result == @value_at(column)

  low = @by_first[column]
  steps = second.reduced_times(@by_second[column] + 2 * second.prime - low, inverse_of_first)
  signed_steps = Int(steps) - if steps > second.prime / 2 { Int(second.prime) } else { 0 }
  i128(signed_steps) * Int(first.prime) + low
}
