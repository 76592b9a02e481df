// Why the forward transform finds a polynomial's value at each point of its span.

part of transform

spec fn is_below(xs: [u64], limit: Int) -> Bool {
  every i in 0..xs.size { xs[i] < limit }
}

// The first items of `xs` are the values of a polynomial at the first points of the span.
spec fn Field.has_values(self, xs: [u64], polynomial: [u64], span: Int, count: Int) -> Bool {
  count <= xs.size and every i in 0..count {
    xs[i] < 4 * @prime and @residue(xs[i]) == @value_at(polynomial, span * polynomial.size + i)
  }
}

spec fn Field.value_at(self, polynomial: [Int], index: Int) -> Int {
  opaque
  @residue(value_of(polynomial, @point(index)))
}

// Item i of a polynomial whose upper half has been folded onto the lower, for a span half as long.
spec fn Field.half_item(self, xs: [u64], span: Int, i: Int) -> Int {
  @fold(@residue(limb_at(xs, i)), @residue(limb_at(xs, xs.size / 2 + i)), @point(span))
}

// The same after two folds.
spec fn Field.quarter_item(self, xs: [u64], span: Int, i: Int) -> Int {
  @fold(@half_item(xs, span / 2, i), @half_item(xs, span / 2, xs.size / 4 + i), @point(span))
}

spec fn Field.is_quarter_item(self, item: Int, xs: [u64], span: Int, i: Int) -> Bool {
  opaque
  item < 4 * @prime and @residue(item) == @quarter_item(xs, span, i)
}

spec fn Field.is_split_at(self, xs: [u64], whole: [u64], span: Int, i: Int) -> Bool {
  n = whole.size / 4
  @is_quarter_item(limb_at(xs, i), whole, 4 * span, i)
    and @is_quarter_item(limb_at(xs, n + i), whole, 4 * span + 1, i)
    and @is_quarter_item(limb_at(xs, 2 * n + i), whole, 4 * span + 2, i)
    and @is_quarter_item(limb_at(xs, 3 * n + i), whole, 4 * span + 3, i)
}

spec fn Field.has_quarters(self, xs: [u64], whole: [u64], span: Int) -> Bool {
  is_below(xs, 4 * @prime) and every i in 0..whole.size / 4 { @is_split_at(xs, whole, span, i) }
}

// Each quarter is as it was, from its item i on.
spec fn is_untouched_from(xs: [u64], was: [u64], i: Int) -> Bool {
  n = xs.size / 4
  xs.size == was.size and every j in 0..xs.size {
    if i <= j < n or n + i <= j < 2 * n or 2 * n + i <= j < 3 * n or 3 * n + i <= j {
      xs[j] == was[j]
    }
  }
}

proof fn folding_is_linear(
  field: Field,
  folded: [Int],
  low: [Int],
  high: [Int],
  by: Int,
  point: Int,
  count: Int,
) {
  require every i in 0..count {
    field.residue(limb_at(folded, i)) == field.residue(limb_at(low, i) + limb_at(high, i) * by)
  }

  claim field.residue(value_below(folded, point, count))
    == field.residue(value_below(low, point, count) + value_below(high, point, count) * by)

  if count > 0 {
    i = count - 1
    folding_is_linear(field, folded, low, high, by, point, i)
    item = limb_at(low, i) + limb_at(high, i) * by
    multiples_agree(field, limb_at(folded, i), item, point.power(i))
    below = value_below(low, point, i) + value_below(high, point, i) * by
    sums_agree(
      field,
      value_below(folded, point, i),
      limb_at(folded, i) * point.power(i),
      below,
      item * point.power(i),
    )
    prove below + item * point.power(i)
      == value_below(low, point, count) + value_below(high, point, count) * by
  }
}

proof fn fold_of_residues(field: Field, x: Int, y: Int, by: Int) {
  spec folded = field.fold(field.residue(x), field.residue(y), by)

  claim folded == field.residue(x + y * by) and field.residue(folded) == folded

  sums_agree(field, field.residue(x), field.residue(y) * by, x, y * by)
}

// Folding a polynomial in half leaves its values at the points of the shorter span as they were.
proof fn folding_keeps_values(field: Field, folded: [Int], whole: [Int], span: Int, at: Int) {
  spec n = folded.size

  require field.has_roots(), is_size(n), whole.size == 2 * n
  require span >= 0, 0 <= at < n, span * n + at < 1 << 32
  require every i in 0..n {
    field.residue(folded[i])
      == field.fold(field.residue(whole[i]), field.residue(whole[n + i]), field.point(span))
  }

  claim field.value_at(folded, span * n + at) == field.value_at(whole, span * n + at)

  (point, by) = (field.point(span * n + at), field.point(span))
  (low, high) = (whole[..n], whole[n..])
  prove every i in 0..n {
    field.residue(limb_at(folded, i)) == field.residue(limb_at(low, i) + limb_at(high, i) * by)
  } by {
    fold_of_residues(field, whole[i], whole[n + i], by)
  }

  folding_is_linear(field, folded, low, high, by, point, n)
  limbs.value_splits(whole, point, n, n)
  points_are_roots(field, span, n, at)
  multiples_agree(field, point.power(n), by, value_of(high, point))
  sums_agree(
    field,
    value_of(low, point),
    value_of(high, point) * point.power(n),
    value_of(low, point),
    value_of(high, point) * by,
  )
}

proof fn item_is_its_value(field: Field, item: Int, index: Int) {
  claim field.value_at([item], index) == field.residue(item)
}

proof fn pair_gives_values(field: Field, xs: [u64], span: Int) {
  require field.has_roots(), xs.size == 2, 0 <= span < 1 << 31
  claim every i in 0..2 {
    field.half_item(xs, 2 * span + i, 0) == field.value_at(xs, 2 * span + i)
  } by {
    item = field.half_item(xs, 2 * span + i, 0)
    fold_of_residues(field, xs[0], xs[1], field.point(2 * span + i))
    item_is_its_value(field, item, 2 * span + i)
  }
}

proof fn two_folds_keep_values(field: Field, quarter: [u64], whole: [u64], span: Int, at: Int) {
  spec n = quarter.size

  require field.has_roots(), is_size(4 * n), whole.size == 4 * n
  require span >= 0, 0 <= at < n, span * n + at < 1 << 32
  require every i in 0..n { field.is_quarter_item(quarter[i], whole, span, i) }

  claim field.value_at(quarter, span * n + at) == field.value_at(whole, span * n + at)

  half = range_list(0, 2 * n).map(i => field.half_item(whole, span / 2, i))
  prove every i in 0..2 * n { field.residue(half[i]) == half[i] } by {
    fold_of_residues(field, whole[i], whole[2 * n + i], field.point(span / 2))
  }

  folding_keeps_values(field, quarter, half, span, at)
  in_half = if span % 2 == 0 { at } else { n + at }
  folding_keeps_values(field, half, whole, span / 2, in_half)
}

proof fn quarter_has_the_same_values(
  field: Field,
  whole: [u64],
  quarters: [u64],
  span: Int,
  k: Int,
  at: Int,
) {
  spec n = whole.size / 4

  require field.has_roots(), is_size(whole.size), whole.size == 4 * n, quarters.size == whole.size
  require span >= 0, (span + 1) * whole.size <= 1 << 32, 0 <= k < 4, 0 <= at < n
  require field.has_quarters(quarters, whole, span)

  claim field.value_at(quarters[k * n..(k + 1) * n], (4 * span + k) * n + at)
    == field.value_at(whole, span * whole.size + k * n + at)

  quarter = quarters[k * n..(k + 1) * n]

  two_folds_keep_values(field, quarter, whole, 4 * span + k, at)
}

proof fn single_items_are_values(field: Field, xs: [u64], whole: [u64], span: Int) {
  require field.has_roots(), is_size(4), xs.size == 4, whole.size == 4, 0 <= span < 1 << 30
  require field.has_quarters(xs, whole, span)
  claim field.has_values(xs, whole, span, 4)

  prove every k in 0..4 { field.residue(xs[k]) == field.value_at(whole, 4 * span + k) } by {
    quarter_has_the_same_values(field, whole, xs, span, k, 0)
    item_is_its_value(field, xs[k], 4 * span + k)
  }
}

proof fn quarter_gives_values(
  field: Field,
  whole: [u64],
  quarters: [u64],
  before: [u64],
  after: [u64],
  span: Int,
  k: Int,
) {
  spec n = whole.size / 4
  spec (from, to) = (k * n, (k + 1) * n)

  require field.has_roots(), is_size(whole.size), whole.size == 4 * n
  require quarters.size == whole.size, before.size == whole.size, after.size == whole.size
  require span >= 0, (span + 1) * whole.size <= 1 << 32, 0 <= k < 4
  require field.has_quarters(quarters, whole, span), field.has_values(before, whole, span, from)
  require before[from..] == quarters[from..], after[..from] == before[..from]
  require field.has_values(after[from..to], before[from..to], 4 * span + k, n)

  claim field.has_values(after, whole, span, to)

  prove every i in 0..to {
    after[i] < 4 * field.prime
      and field.residue(after[i]) == field.value_at(whole, span * whole.size + i)
  } by {
    if i >= from {
      quarter_has_the_same_values(field, whole, quarters, span, k, i - from)
    }
  }
}
