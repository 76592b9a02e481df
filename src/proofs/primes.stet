// Why the two primes suit the transforms, and why a column's two residues give the column.

part of transform

fn Field.roots_square(self) -> Bool {
  @reduced_times(@roots[2], @roots[2]) == @factor(@prime - 1)
    and (every k in 2..33 { @roots[k] < @prime })
    and every k in 3..33 { @reduced_times(@roots[k], @roots[k]) == @roots[k - 1] }
}

// The build works these out.
const are_roots_right: Bool = first.roots_square() and second.roots_square()
const is_inverse_right: Bool = second.reduced_times(first.prime, inverse_of_first) == 1

proof fn factors_square(field: Field, root: Int) {
  claim field.residue(field.plain(field.residue(root * field.plain(root))))
    == field.residue(field.plain(root) * field.plain(root))
}

proof fn squares_give_roots(field: Field) {
  require field.roots_square()
  claim field.has_roots()

  multiples_vanish(field, -1, 1)
  prove every order in 2..33 {
    field.residue(field.root(order) * field.root(order)) == field.residue(field.root(order - 1))
  } by {
    factors_square(field, field.roots[order])
  }
}

proof fn both_fields_have_roots() {
  claim first.has_roots() and second.has_roots()

  prove are_roots_right

  squares_give_roots(first)
  squares_give_roots(second)
}

spec fn combined(low: Int, high: Int) -> Int {
  steps = second.residue((high + 2 * second.prime - low) * second.plain(inverse_of_first))
  (steps - if steps > second.prime / 2 { Int(second.prime) } else { 0 }) * first.prime + low
}

// This is the Chinese remainder theorem.
proof fn residues_combine(n: Int) {
  require magnitude(n) <= max_terms * (ternary_base / 2) * (ternary_base / 2)
  claim combined(first.residue(n), second.residue(n)) == n

  (steps, inverse) = (first.quotient(n), second.plain(inverse_of_first))
  gap = second.residue(n) + 2 * second.prime - first.residue(n)
  prove is_inverse_right
  multiples_agree(second, gap, steps * first.prime, inverse)
  multiples_agree(second, first.prime * inverse, 1, steps)
  residue_is(second, steps, if steps < 0 { -1 } else { 0 })
}

proof fn residues_give_columns(columns: Columns, a: [Limb], b: [Limb], size: Int) {
  require min(a.size, b.size) <= max_terms,
    columns.by_first.size == size,
    columns.by_second.size == size
  require every i in 0..size { columns.by_first[i] == first.residue(column_of(a, b, i)) }
  require every i in 0..size { columns.by_second[i] == second.residue(column_of(a, b, i)) }
  claim every i in 0..size { columns.value_at(i) == column_of(a, b, i) } by {
    limbs.column_is_bounded(a, b, i, a.size)
    residues_combine(column_of(a, b, i))
  }
}
