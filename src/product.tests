import random
import ./limbs { ternary_base }

const largest: Limb = ternary_base / 2

fn random_limbs(size: Size, seed: Int) -> List<Limb> {
  var rng = random.new(seed)
  List.filled_by(size, _ => Limb(rng.between(-largest, largest)))
}

// Multiplies a row at a time, and carries after every product.
fn plain_product(a: [Limb], b: [Limb]) -> List<Limb> {
  var total = List.filled(a.size + b.size, Limb(0))
  for i, x in a {
    var carry: i128 = 0
    for j, y in b {
      sum = i128(x) * y + total[i + j] + carry
      carry = sum.div_round(ternary_base, :half_even) else panic("the base isn't zero")
      total[i + j] = Int(sum - carry * ternary_base)
    }

    total[i + b.size] = Int(carry)
  }

  trim(edit total)
  total
}

test "transforms give the same columns as the schoolbook" (a: List<Limb>, b: List<Limb>) {
  if a.is_empty() or b.is_empty() { return }

  other = each(a, b)
  columns = Columns(a, other)
  for at in 0..a.size + other.size - 1 { expect columns.at(at) == column_of_product(a, other, at) }
}

test "long products are exact, whichever way they're cut" {
  (m, n) = each((128, 300), (129, 129), (256, 257), (257, 257), (200, 500), (130, 1100))
  (a, b) = (random_limbs(m, 1), random_limbs(n, 2))
  expect multiply(a, b, ternary_base) == plain_product(a, b)
}

test "the largest limbs multiply exactly" {
  (a, b) = (List.filled(250, largest), List.filled(250, each(largest, Limb(-largest))))
  expect multiply(a, b, ternary_base) == plain_product(a, b)
}

test "a cut leaves limbs on both sides, and no transform is too long" (m: u32, n: u32) {
  (short, long) = (Int(min(m, n)) + max_schoolbook + 1, Int(max(m, n)) + max_schoolbook + 1)
  match cut_for(short, long) {
    some(cut) => expect 0 < cut < long
    none => expect long <= transform.max_terms
  }
}
