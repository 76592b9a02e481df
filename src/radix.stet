// Converts between limbs of 32 trits and decimal digits. Fifteen digits make a limb of nearly the
// same size, so one routine does both directions, by multiplying in the base that it's going to.

part proofs/radix

import ./limbs {
  Base, Limb, is_balanced, limb_at, split_column, ternary_base, trim, value_below, value_of,
}
import ./product

const digits_per_limb = 15
const decimal_base = 1_000_000_000_000_000

// This is just under a power of two, so that the products nearly fill their transforms.
const limbs_per_piece = 7

// The caller has checked that each byte is a decimal digit.
internal fn from_decimal(digits: [u8]) -> List<Limb> {
  var groups = List<Limb>(), carry = 0
  for start in 0..digits.size by digits_per_limb {
    end = digits.size - start
    group = digits[max(0, end - digits_per_limb)..end].to_int() else panic("these are digits")
    value = group + carry
    carry = Int(value >= decimal_base / 2)
    groups.push(value - carry * decimal_base)
  }

  if carry != 0 { groups.push(carry) }
  convert(groups, decimal_base, ternary_base)
}

internal fn to_decimal(number: [Limb]) -> Text {
  signed = convert(number, ternary_base, decimal_base)
  sign = signed.last()?.sign() else return "0"

  var groups = List<Int>(), borrow = 0
  for limb in signed {
    value = sign * limb - borrow
    borrow = Int(value < 0)
    groups.push(value + borrow * decimal_base)
  }

  top = groups.find_last_where(group => group != 0) else panic("the number isn't zero")
  var text = "{sign * groups[top]}"
  for group in reverse groups[..top] { text.add(group.zero_pad(digits_per_limb)) }
  text
}

// Converts short pieces, and then joins them in pairs until one is left.
fn convert(number: [Limb], from: Base, to: Base) -> List<Limb> {
  claim value_of(result, to) == value_of(number, from) and is_balanced(result, to)

  if number.size <= limbs_per_piece { return convert_piece(number, from, to) }

  var pieces = number.chunks(limbs_per_piece).map(piece => convert_piece(piece, from, to))
  var weight = convert_piece(List.filled(limbs_per_piece, Limb(0)) + [1], from, to)
  proof pieces_keep_value(number, pieces, from, to)
  proof unit_is_a_power(List.filled(limbs_per_piece, Limb(0)) + [1], from)
  while pieces.size > 2 {
    invariant pieces.size >= 2 and every piece in pieces { is_balanced(piece, to) }
    invariant value_of(values_of(pieces, to), value_of(weight, to)) == value_of(number, from)

    spec unpaired = pieces
    pieces = List.filled_by(pieces.size.ceil_div(2), i => {
      if 2 * i + 1 < pieces.size {
        join(pieces[2 * i], pieces[2 * i + 1], weight, to)
      } else {
        copy pieces[2 * i]
      }
    })

    proof pairs_keep_value(unpaired, pieces, value_of(weight, to), to)
    weight = product.multiply(weight, weight, to)
  }

  proof unfold value_below(values_of(pieces, to), value_of(weight, to), 2) 3
  join(pieces[0], pieces[1], weight, to)
}

// Returns low + high × weight.
fn join(low: [Limb], high: [Limb], weight: [Limb], base: Base) -> List<Limb> {
  claim value_of(result, base)
    == value_of(low, base) + value_of(high, base) * value_of(weight, base)
  claim if is_balanced(low, base) { is_balanced(result, base) }

  var total = List.filled(max(low.size, high.size + weight.size) + 1, Limb(0))
  total[..low.size].copy_from(low)
  proof limbs.same_limbs_same_value(total, low, base, low.size)
  proof limbs.zeros_add_nothing(total, base, low.size, total.size)
  product.add_product(edit total, high, weight, base)
  spec untrimmed = total
  trim(edit total)
  proof limbs.trimming_keeps_value(total, untrimmed, base)
  total
}

// This is Horner's rule, which takes quadratic time.
fn convert_piece(number: [Limb], from: Base, to: Base) -> List<Limb> {
  claim value_of(result, to) == value_of(number, from) and is_balanced(result, to)

  var total = List<Limb>()
  for at, next in reverse number {
    invariant value_of(total, to) == value_of(number[at..], from) and is_balanced(total, to)

    proof limbs.lowest_limb_splits_off(number, from, at)
    multiply_and_add(edit total, from, next, to)
  }

  total
}

inline fn multiply_and_add(edit total: List<Limb>, factor: Base, addend: Limb, base: Base) {
  spec wanted = value_of(old total, base) * factor + addend

  claim value_of(total, base) == wanted and is_balanced(total, base)

  var carry: i128 = addend
  for at, edit limb in total {
    invariant total[at..] == (old total)[at..] and is_balanced(total[..at], base)
    invariant value_below(total, base, at) + carry * Int(base).power(at)
      == value_below(old total, base, at) * factor + addend

    spec (before, carried) = (total, carry)
    (limb, carry) = split_column(i128(limb) * factor + carry, base)
    proof next_limb_is_multiplied(before, total, base, factor, at, carried, carry)
  }

  while carry != 0 {
    invariant value_of(total, base) + carry * Int(base).power(total.size) == wanted
    invariant is_balanced(total, base)

    (limb, rest) = split_column(carry, base)
    proof limbs.limb_goes_on_top(total, base, limb)
    total.push(limb)
    carry = rest
  }
}
