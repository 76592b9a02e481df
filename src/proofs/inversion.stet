// Why the backward transform undoes the forward one, and so gives a product's columns.

part of transform

// The sum of the eth powers of the first points.
spec fn Field.power_sum(self, e: Int, count: Int) -> Int {
  if count <= 0 { 0 } else { @power_sum(e, count - 1) + @point(count - 1).power(e) }
}

proof fn negation_has_powers(x: Int, e: Int) {
  require e >= 0
  claim (-x).power(e) == if e % 2 == 0 { x.power(e) } else { -x.power(e) }

  if e > 0 { negation_has_powers(x, e - 1) }
}

// The points come in pairs of opposite signs, whose squares are the points before them.
proof fn points_pair_up(field: Field, e: Int, pairs: Int) {
  require field.has_roots(), e >= 0, 0 <= pairs <= 1 << 31
  claim if e % 2 == 1 { field.power_sum(e, 2 * pairs) == 0 }
  claim if e % 2 == 0 {
    field.residue(field.power_sum(e, 2 * pairs)) == field.residue(2 * field.power_sum(e / 2, pairs))
  }

  if pairs > 0 {
    k = pairs - 1
    points_pair_up(field, e, k)
    (even, odd) = (field.point(2 * k), field.point(2 * k + 1))
    negation_has_powers(even, e)

    if e % 2 == 0 {
      even_power_of_point(field, 2 * k, e / 2)
      multiples_agree(field, even.power(e), field.point(k).power(e / 2), 2)
      sums_agree(
        field,
        field.power_sum(e, 2 * k),
        2 * even.power(e),
        2 * field.power_sum(e / 2, k),
        2 * field.point(k).power(e / 2),
      )
    }
  }
}

proof fn power_sums_cancel(field: Field, e: Int, size: Int) {
  require field.has_roots(), is_size(size), 0 <= e < 2 * size
  decreases size
  claim field.residue(field.power_sum(e, size))
    == field.residue(if e == 0 or e == size { size } else { 0 })

  if size > 1 {
    size_halves(size)
    points_pair_up(field, e, size / 2)
    power_sums_cancel(field, e / 2, size / 2)
    multiples_agree(
      field,
      field.power_sum(e / 2, size / 2),
      if e / 2 == 0 or e / 2 == size / 2 { size / 2 } else { 0 },
      2,
    )
  } else {
    residue_is(field, 1, 0)
    prove field.point(0) == 1
    unfold field.power_sum(e, 1) 2
  }
}

// The moment of the values that a polynomial's first terms have at the first points.
spec fn Field.moment_of_terms(self, polynomial: [Int], terms: Int, e: Int, count: Int) -> Int {
  if count <= 0 { return 0 }
  point = @point(count - 1)
  @moment_of_terms(polynomial, terms, e, count - 1)
    + value_below(polynomial, point, terms) * point.power(e)
}

proof fn term_adds_its_powers(field: Field, polynomial: [Int], term: Int, e: Int, count: Int) {
  require term >= 0, e >= 0
  claim field.moment_of_terms(polynomial, 0, e, count) == 0
  claim field.moment_of_terms(polynomial, term + 1, e, count)
    == field.moment_of_terms(polynomial, term, e, count)
      + limb_at(polynomial, term) * field.power_sum(term + e, count)

  if count > 0 {
    term_adds_its_powers(field, polynomial, term, e, count - 1)
    point = field.point(count - 1)
    power_of_sum(point, term, e)
  }
}

// This is -i, modulo the size.
spec fn opposite(i: Int, size: Int) -> Int {
  if i == 0 { 0 } else { size - i }
}

proof fn one_term_is_left(field: Field, polynomial: [Int], terms: Int, e: Int) {
  spec size = polynomial.size

  require field.has_roots(), is_size(size), 0 <= terms <= size, 0 <= e < size

  spec left = opposite(e, size)
  claim field.residue(field.moment_of_terms(polynomial, terms, e, size))
    == field.residue(if left < terms { polynomial[left] * size } else { 0 })

  term_adds_its_powers(field, polynomial, max(0, terms - 1), e, size)
  if terms > 0 {
    term = terms - 1
    one_term_is_left(field, polynomial, term, e)
    power_sums_cancel(field, term + e, size)
    powers = if term == left { size } else { 0 }
    multiples_agree(field, field.power_sum(term + e, size), powers, polynomial[term])
    sums_agree(
      field,
      field.moment_of_terms(polynomial, term, e, size),
      polynomial[term] * field.power_sum(term + e, size),
      if left < term { polynomial[left] * size } else { 0 },
      polynomial[term] * powers,
    )
  }
}

// Each item is a polynomial's value at its point, but has lost a factor of 2^64.
spec fn Field.is_scaled_value(self, item: Int, polynomial: [Int], i: Int) -> Bool {
  opaque
  @residue(item) == @residue(value_of(polynomial, @point(i)) * @plain(1))
}

proof fn values_have_that_moment(field: Field, xs: [u64], polynomial: [Int], e: Int, count: Int) {
  require count <= xs.size, every i in 0..count { field.is_scaled_value(xs[i], polynomial, i) }
  claim field.residue(field.moment_below(xs, 0, e, count))
    == field.residue(field.moment_of_terms(polynomial, polynomial.size, e, count) * field.plain(1))

  if count > 0 {
    i = count - 1
    values_have_that_moment(field, xs, polynomial, e, i)
    (value, power) =
      (value_of(polynomial, field.point(i)) * field.plain(1), field.point(i).power(e))
    below = field.moment_of_terms(polynomial, polynomial.size, e, i) * field.plain(1)
    multiples_agree(field, xs[i], value, power)
    sums_agree(field, field.moment_below(xs, 0, e, i), xs[i] * power, below, value * power)
    prove field.moment_of_terms(polynomial, polynomial.size, e, count) * field.plain(1)
      == below + value * power
  }
}

proof fn size_divides(n: Int) {
  require is_size(n)
  claim (1 << 32) % n == 0

  size_is_a_shift(n)
}

// The correction turns a moment of the values into one of the polynomial's terms.
proof fn moment_is_a_term(
  field: Field,
  values: [u64],
  polynomial: [Int],
  e: Int,
  item: Int,
  correction: Int,
) {
  spec size = polynomial.size

  require field.has_roots(), is_size(size), values.size == size, 0 <= e < size
  require every i in 0..size { field.is_scaled_value(values[i], polynomial, i) }
  require field.residue(item) == field.moment(values, 0, e), field.is_correction(correction, size)

  claim field.residue(item * field.plain(correction))
    == field.residue(polynomial[opposite(e, size)])

  term = polynomial[opposite(e, size)]
  values_have_that_moment(field, values, polynomial, e, size)
  one_term_is_left(field, polynomial, size, e)
  multiples_agree(
    field,
    field.moment_of_terms(polynomial, size, e, size),
    term * size,
    field.plain(1),
  )
  multiples_agree(field, item, term * size * field.plain(1), field.plain(correction))
  multiples_agree(field, size * field.plain(1) * field.plain(correction), 1, term)
}

spec fn Field.is_correction(self, correction: Int, size: Int) -> Bool {
  @residue(size * @plain(1) * @plain(correction)) == @residue(1)
}

proof fn correction_is_right(field: Field, correction: Int, size: Int) {
  require is_size(size)

  spec inverse = field.prime - (field.prime - 1) / size

  require field.residue(field.plain(correction)) == field.residue(inverse * (1 << 64))

  claim field.is_correction(correction, size)

  size_divides(size)
  division_is_unique(field.prime - 1, size, field.prime / (1 << 32) * ((1 << 32) / size), 0)
  multiples_vanish(field, 1, size - 1)
  multiples_agree(field, field.plain(correction), inverse * (1 << 64), size * field.plain(1))
  plain_undoes_scaling(field, size * inverse)
}

// A spectrum holds a number's value at each point.
spec fn Field.is_spectrum(self, xs: [u64], number: [Int]) -> Bool {
  every i in 0..xs.size {
    xs[i] < 4 * @prime and @residue(xs[i]) == @value_at(number, i)
  }
}

proof fn congruent_terms_same_value(field: Field, a: [Int], b: [Int], index: Int) {
  require a.size >= b.size,
    every i in 0..a.size { field.residue(a[i]) == field.residue(limb_at(b, i)) }
  claim field.value_at(a, index) == field.value_at(b, index)

  folding_is_linear(field, a, b, [], 0, field.point(index), a.size)
  limbs.zeros_add_nothing(b, field.point(index), b.size, a.size)
}

proof fn values_multiply(field: Field, a: [Int], b: [Int], size: Int, i: Int, x: Int, y: Int) {
  require size >= 0, size >= a.size + b.size - 1
  require field.residue(x) == field.value_at(a, i), field.residue(y) == field.value_at(b, i)
  claim every item: u64 {
    if field.residue(item) == field.residue(x * field.plain(y)) {
      field.is_scaled_value(item, columns_of(a, b, size), i)
    }
  }

  (left, right) = (value_of(a, field.point(i)), value_of(b, field.point(i)))
  limbs.columns_make_the_product(a, b, field.point(i), size)
  products_agree(field, x, y, left, right)
  multiples_agree(field, x * y, left * right, field.plain(1))
}

proof fn transform_is_a_spectrum(field: Field, number: [Limb], terms: [u64], xs: [u64]) {
  require number.size <= terms.size, terms.size == xs.size, field.has_values(xs, terms, 0, xs.size)
  require every k in 0..terms.size {
    terms[k] == if k < number.size { number[k] + field.prime } else { 0 }
  }

  claim field.is_spectrum(xs, number)

  prove every i in 0..xs.size { field.value_at(terms, i) == field.value_at(number, i) } by {
    congruent_terms_same_value(field, terms, number, i)
  }
}

proof fn reducing_keeps_product(field: Field, x: Int, y: Int, left: Int, right: Int) {
  require left == x or left == x - 2 * field.prime, right == y or right == y - 2 * field.prime
  claim field.residue(left * field.plain(right)) == field.residue(x * field.plain(y))

  plains_agree(field, right, y)
  products_agree(field, left, field.plain(right), x, field.plain(y))
}

// The first items are the values of the product's columns.
spec fn Field.has_products(self, xs: [u64], a: [Int], b: [Int], count: Int) -> Bool {
  every i in 0..min(count, xs.size) {
    xs[i] < 2 * @prime and @is_scaled_value(xs[i], columns_of(a, b, xs.size), i)
  }
}

proof fn moments_are_columns(
  field: Field,
  a: [Int],
  b: [Int],
  values: [u64],
  moments: [u64],
  xs: [u64],
  correction: Int,
) {
  spec size = values.size

  require field.has_roots(), is_size(size), moments.size == size, xs.size == size
  require field.has_products(values, a, b, size), field.has_moments(moments, values, 0)
  require xs[0] == moments[0], xs[1..] == moments[1..].reversed()
  require field.residue(field.plain(correction))
    == field.residue((field.prime - (field.prime - 1) / size) * (1 << 64))

  claim every i in 0..size {
    field.residue(xs[i] * field.plain(correction)) == field.residue(column_of(a, b, i))
  } by {
    correction_is_right(field, correction, size)
    moment_is_a_term(field, values, columns_of(a, b, size), opposite(i, size), xs[i], correction)
  }
}
