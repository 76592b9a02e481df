// What the backward transform works out. Its item e is a *moment* of the span: the sum of each item
// times the eth power of that item's point.

part of transform

spec fn Field.moment_below(self, xs: [Int], start: Int, e: Int, count: Int) -> Int {
  if count <= 0 { return 0 }
  @moment_below(xs, start, e, count - 1)
    + limb_at(xs, count - 1) * @point(start + count - 1).power(e)
}

spec fn Field.moment(self, xs: [Int], span: Int, e: Int) -> Int {
  opaque
  @residue(@moment_below(xs, span * xs.size, e, xs.size))
}

spec fn Field.has_moments(self, xs: [u64], was: [u64], span: Int) -> Bool {
  is_below(xs, 2 * @prime) and every e in 0..xs.size { @residue(xs[e]) == @moment(was, span, e) }
}

spec fn quarter_of(xs: [u64], k: Int) -> [u64] {
  n = xs.size / 4
  if k <= 0 {
    xs[..n]
  } else if k == 1 {
    xs[n..2 * n]
  } else if k == 2 {
    xs[2 * n..3 * n]
  } else {
    xs[3 * n..]
  }
}

// The first quarters of `xs` hold the moments of those of `was`.
spec fn Field.has_quarter_moments(self, xs: [u64], was: [u64], span: Int, count: Int) -> Bool {
  is_below(xs, 2 * @prime) and every k in 0..count {
    @has_moments(quarter_of(xs, k), quarter_of(was, k), 4 * span + k)
  }
}

spec fn Field.is_merge(self, low: Int, high: Int, x: Int, y: Int, span: Int) -> Bool {
  @residue(low) == @sum(x, y) and @residue(high) == @gap(x, y, @twiddle(span))
}

spec fn Field.is_merged_at(self, xs: [u64], quarters: [u64], span: Int, i: Int) -> Bool {
  n = quarters.size / 4
  (w, x) = (@residue(limb_at(quarters, i)), @residue(limb_at(quarters, n + i)))
  (y, z) = (@residue(limb_at(quarters, 2 * n + i)), @residue(limb_at(quarters, 3 * n + i)))
  (left, right) = (@gap(w, x, @twiddle(2 * span)), @gap(y, z, @twiddle(2 * span + 1)))
  @is_merge(limb_at(xs, i), limb_at(xs, 2 * n + i), @sum(w, x), @sum(y, z), span)
    and @is_merge(limb_at(xs, n + i), limb_at(xs, 3 * n + i), left, right, span)
}

proof fn moment_splits(field: Field, xs: [Int], start: Int, e: Int, at: Int, count: Int) {
  require 0 <= at <= xs.size, count >= 0
  claim field.moment_below(xs, start, e, at + count)
    == field.moment_below(xs[..at], start, e, at)
      + field.moment_below(xs[at..], start + at, e, count)

  if count > 0 { moment_splits(field, xs, start, e, at, count - 1) }
}

// All of a span's points have the same nth power, so that comes out of the sum.
proof fn later_moments_repeat(field: Field, xs: [Int], span: Int, e: Int, count: Int) {
  spec n = xs.size

  require field.has_roots(), is_size(n), span >= 0, span * n + n <= 1 << 32, e >= 0, count <= n

  claim field.residue(field.moment_below(xs, span * n, e + n, count))
    == field.residue(field.moment_below(xs, span * n, e, count) * field.point(span))

  if count > 0 {
    i = count - 1
    (point, by) = (field.point(span * n + i), field.point(span))
    term = limb_at(xs, i) * point.power(e)
    below = field.moment_below(xs, span * n, e, i)
    later_moments_repeat(field, xs, span, e, i)
    points_are_roots(field, span, n, i)
    power_of_sum(point, e, n)
    multiples_agree(field, point.power(n), by, term)
    sums_agree(
      field,
      field.moment_below(xs, span * n, e + n, i),
      point.power(n) * term,
      below * by,
      by * term,
    )
    prove field.moment_below(xs, span * n, e, count) * by == below * by + by * term
  }
}

proof fn halves_merge(field: Field, xs: [Int], span: Int, e: Int) {
  spec n = xs.size / 2

  require field.has_roots(), is_size(n), xs.size == 2 * n
  require span >= 0, (span + 1) * xs.size <= 1 << 32, e >= 0

  spec (x, y) = (field.moment(xs[..n], 2 * span, e), field.moment(xs[n..], 2 * span + 1, e))
  claim field.moment(xs, span, e) == field.sum(x, y)
  claim field.moment(xs, span, e + n) == field.gap(x, y, field.twiddle(span))

  (start, by) = (2 * span * n, field.twiddle(span))
  prove span * xs.size == start and (2 * span + 1) * n == start + n
  (low, high) =
    (field.moment_below(xs[..n], start, e, n), field.moment_below(xs[n..], start + n, e, n))
  sums_agree(field, low, high, x, y)
  moment_splits(field, xs, start, e, n, n)

  moment_splits(field, xs, start, e + n, n, n)
  later_moments_repeat(field, xs[..n], 2 * span, e, n)
  later_moments_repeat(field, xs[n..], 2 * span + 1, e, n)
  sums_agree(
    field,
    field.moment_below(xs[..n], start, e + n, n),
    field.moment_below(xs[n..], start + n, e + n, n),
    low * by,
    high * -by,
  )
  multiples_agree(field, low - high, x - y, by)
}

proof fn item_is_its_moment(field: Field, xs: [Int], span: Int) {
  require xs.size == 1
  claim field.moment(xs, span, 0) == field.residue(xs[0])
}

proof fn pair_gives_moments(field: Field, xs: [u64], span: Int) {
  require field.has_roots(), xs.size == 2, 0 <= span < 1 << 31

  spec (x, y) = (field.residue(xs[0]), field.residue(xs[1]))
  claim field.moment(xs, span, 0) == field.sum(x, y)
  claim field.moment(xs, span, 1) == field.gap(x, y, field.twiddle(span))

  halves_merge(field, xs, span, 0)
  item_is_its_moment(field, xs[..1], 2 * span)
}

proof fn single_items_are_moments(field: Field, xs: [u64], span: Int) {
  require xs.size == 4, is_below(xs, 2 * field.prime)
  claim field.has_quarter_moments(xs, xs, span, 4)
}

proof fn quarters_merge(field: Field, whole: [u64], quarters: [u64], xs: [u64], span: Int, i: Int) {
  spec n = whole.size / 4

  require field.has_roots(), is_size(whole.size), whole.size == 4 * n, quarters.size == whole.size
  require span >= 0, (span + 1) * whole.size <= 1 << 32, 0 <= i < n
  require field.has_quarter_moments(quarters, whole, span, 4),
    field.is_merged_at(xs, quarters, span, i)

  claim field.residue(limb_at(xs, i)) == field.moment(whole, span, i)
    and field.residue(limb_at(xs, n + i)) == field.moment(whole, span, n + i)
    and field.residue(limb_at(xs, 2 * n + i)) == field.moment(whole, span, 2 * n + i)
    and field.residue(limb_at(xs, 3 * n + i)) == field.moment(whole, span, 3 * n + i)

  size_halves(4 * n)
  (low, high) = (whole[..2 * n], whole[2 * n..])
  prove every k in 0..4 {
    field.residue(quarter_of(quarters, k)[i]) == field.moment(quarter_of(whole, k), 4 * span + k, i)
  }

  prove field.residue(quarters[i]) == field.moment(low[..n], 4 * span, i)

  prove field.residue(quarters[n + i]) == field.moment(low[n..], 4 * span + 1, i)

  prove field.residue(quarters[2 * n + i]) == field.moment(high[..n], 4 * span + 2, i)

  prove field.residue(quarters[3 * n + i]) == field.moment(high[n..], 4 * span + 3, i)

  halves_merge(field, low, 2 * span, i)
  halves_merge(field, high, 2 * span + 1, i)
  halves_merge(field, whole, span, i)
  halves_merge(field, whole, span, n + i)
}

proof fn merged_quarters_are_moments(
  field: Field,
  whole: [u64],
  quarters: [u64],
  xs: [u64],
  span: Int,
) {
  spec n = whole.size / 4

  require field.has_roots(), is_size(whole.size), whole.size == 4 * n
  require quarters.size == whole.size, xs.size == whole.size
  require span >= 0, (span + 1) * whole.size <= 1 << 32
  require field.has_quarter_moments(quarters, whole, span, 4)
  require every i in 0..n { field.is_merged_at(xs, quarters, span, i) }

  claim every e in 0..xs.size { field.residue(xs[e]) == field.moment(whole, span, e) } by {
    i = if e < n {
      e
    } else if e < 2 * n {
      e - n
    } else if e < 3 * n {
      e - 2 * n
    } else {
      e - 3 * n
    }

    quarters_merge(field, whole, quarters, xs, span, i)
  }
}
