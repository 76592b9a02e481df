// Converts between limbs of 32 trits and decimal digits. Fifteen digits make a limb of nearly the
// same size, so one routine does both directions, by multiplying in the base that it's going to.

part proofs/digits, proofs/radix

import ./limbs {
  Base, Limb, is_balanced, limb_at, split_column, ternary_base, trim, value_below, value_of,
}
import ./meaning { magnitude, sign_of }
import ./product

const digits_per_limb = 15
const decimal_base = 1_000_000_000_000_000

// This is just under a power of two, so that the products nearly fill their transforms.
const limbs_per_piece = 7

// The caller has checked that each byte is a decimal digit.
internal fn from_decimal(digits: [u8]) -> List<Limb> {
  claim if are_digits(digits) {
    value_of(result, ternary_base) == value_of_digits(digits, 10)
  }

  var groups = List<Limb>(), carry = 0
  for i in 0..digits.size.ceil_div(digits_per_limb) {
    invariant groups.size == i and if are_digits(digits) { are_last_groups(groups, carry, digits) }

    end = digits.size - i * digits_per_limb
    group = digits[max(0, end - digits_per_limb)..end].to_int() else panic("these are digits")
    value = group + carry
    spec carried = carry
    carry = Int(value >= decimal_base / 2)
    proof if are_digits(digits) { next_group_is_read(groups, carried, digits, group, carry) }
    groups.push(value - carry * decimal_base)
  }

  if carry != 0 { groups.push(carry) }
  convert(groups, decimal_base, ternary_base)
}

internal spec fn are_digits(text: [u8]) -> Bool {
  every c in text { '0' <= c <= '9' }
}

internal fn to_decimal(number: [Limb]) -> Text {
  claim result == signed_decimal(value_of(number, ternary_base))

  signed = convert(number, ternary_base, decimal_base)
  proof if signed.all(limb => limb == 0) {
    limbs.zeros_add_nothing(signed, decimal_base, 0, signed.size)
  }

  leading = signed.find_last_where(limb => limb != 0) else return "0"
  proof leading_limb_gives_sign(signed, leading)
  sign = signed[leading].sign()
  write_groups(unsigned_groups(signed, sign), sign)
}

// Turns limbs of either sign into the groups of digits of their number's magnitude.
inline fn unsigned_groups(signed: [Limb], sign: Int) -> List<Int> {
  proved require is_balanced(signed, decimal_base)
  proved require sign != 0 and sign == sign_of(value_of(signed, decimal_base))
  claim are_groups(result)
  claim value_of(result, decimal_base) == magnitude(value_of(signed, decimal_base))

  var groups = List<Int>(), borrow = 0
  for at, limb in signed {
    invariant groups.size == at and are_groups(groups) and 0 <= borrow <= 1
    invariant value_of(groups, decimal_base) - borrow * Int(decimal_base).power(at)
      == sign * value_below(signed, decimal_base, at)

    value = sign * limb - borrow
    borrow = Int(value < 0)
    proof limbs.limb_goes_on_top(groups, decimal_base, value + borrow * decimal_base)
    groups.push(value + borrow * decimal_base)
  }

  proof groups_are_bounded(groups, groups.size)
  groups
}

inline fn write_groups(groups: [Int], sign: Int) -> Text {
  proved require are_groups(groups) and magnitude(sign) == 1
  claim result == signed_decimal(sign * value_of(groups, decimal_base))

  top = groups.find_last_where(group => group != 0) else panic("the number isn't zero")
  proof top_group_starts_the_text(groups, top)
  var text = "{sign * groups[top]}"
  for at, group in reverse groups[..top] {
    invariant text == signed_decimal(sign * value_of(groups[at..], decimal_base))

    proof limbs.lowest_limb_splits_off(groups, decimal_base, at)
    proof next_group_is_written(value_of(groups[at + 1..], decimal_base), group, sign)
    text.add(group.zero_pad(digits_per_limb))
  }

  text
}

// Converts short pieces, and then joins them in pairs until one is left.
fn convert(number: [Limb], from: Base, to: Base) -> List<Limb> {
  claim value_of(result, to) == value_of(number, from) and is_balanced(result, to)

  if number.size <= limbs_per_piece { return convert_piece(number, from, to) }

  var pieces = number.chunks(limbs_per_piece).map(piece => convert_piece(piece, from, to))
  var weight = convert_piece(List.filled(limbs_per_piece, Limb(0)) + [1], from, to)
  proof pieces_keep_value(number, pieces, from, to)
  proof unit_is_a_power(List.filled(limbs_per_piece, Limb(0)) + [1], from)
  while pieces.size > 2 {
    invariant pieces.size >= 2 and every piece in pieces { is_balanced(piece, to) }
    invariant value_of(values_of(pieces, to), value_of(weight, to)) == value_of(number, from)

    spec unpaired = pieces
    pieces = List.filled_by(pieces.size.ceil_div(2), i => {
      if 2 * i + 1 < pieces.size {
        join(pieces[2 * i], pieces[2 * i + 1], weight, to)
      } else {
        copy pieces[2 * i]
      }
    })

    proof pairs_keep_value(unpaired, pieces, value_of(weight, to), to)
    weight = product.multiply(weight, weight, to)
  }

  proof unfold value_below(values_of(pieces, to), value_of(weight, to), 2) 3
  join(pieces[0], pieces[1], weight, to)
}

// Returns low + high × weight.
fn join(low: [Limb], high: [Limb], weight: [Limb], base: Base) -> List<Limb> {
  claim value_of(result, base)
    == value_of(low, base) + value_of(high, base) * value_of(weight, base)
  claim if is_balanced(low, base) { is_balanced(result, base) }

  var total = List.filled(max(low.size, high.size + weight.size) + 1, Limb(0))
  total[..low.size].copy_from(low)
  proof limbs.zeros_add_nothing(total, base, low.size, total.size)
  product.add_product(edit total, high, weight, base)
  spec untrimmed = total
  trim(edit total)
  proof limbs.trimming_keeps_value(total, untrimmed, base)
  total
}

// This is Horner's rule, which takes quadratic time.
fn convert_piece(number: [Limb], from: Base, to: Base) -> List<Limb> {
  claim value_of(result, to) == value_of(number, from) and is_balanced(result, to)

  var total = List<Limb>()
  for at, next in reverse number {
    // The total is worth as much as the limbs that have been read.
    invariant value_of(total, to) == value_of(number[at..], from)

    proof limbs.lowest_limb_splits_off(number, from, at)
    multiply_and_add(edit total, from, next, to)
  }

  total
}

inline fn multiply_and_add(edit total: List<Limb>, factor: Base, addend: Limb, base: Base) {
  spec wanted = value_of(old total, base) * factor + addend

  claim value_of(total, base) == wanted and is_balanced(total, base)

  var carry: i128 = addend
  for at, edit limb in total {
    invariant total[at..] == (old total)[at..] and is_balanced(total[..at], base)
    invariant value_below(total, base, at) + carry * Int(base).power(at)
      == value_below(old total, base, at) * factor + addend

    spec (before, carried) = (total, carry)
    (limb, carry) = split_column(i128(limb) * factor + carry, base)
    proof next_limb_is_multiplied(before, total, base, factor, at, carried, carry)
  }

  while carry != 0 {
    invariant value_of(total, base) + carry * Int(base).power(total.size) == wanted

    (limb, rest) = split_column(carry, base)
    total.push(limb)
    carry = rest
  }
}
