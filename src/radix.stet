// Converts between limbs of 32 trits and decimal digits. Fifteen digits make a limb of nearly the
// same size, so one routine does both directions, by multiplying in the base that it's going to.

import ./limbs { Base, Limb, split_column, ternary_base, trim }
import ./product

const digits_per_limb = 15
const decimal_base = 1_000_000_000_000_000

// This is just under a power of two, so that the products nearly fill their transforms.
const limbs_per_piece = 7

// The caller has checked that each byte is a decimal digit.
internal fn from_decimal(digits: [u8]) -> List<Limb> {
  var groups = List<Limb>(), carry = 0
  for start in 0..digits.size by digits_per_limb {
    end = digits.size - start
    group = digits[max(0, end - digits_per_limb)..end].to_int() else panic("these are digits")
    value = group + carry
    carry = Int(value >= decimal_base / 2)
    groups.push(value - carry * decimal_base)
  }

  if carry != 0 { groups.push(carry) }
  convert(groups, decimal_base, ternary_base)
}

internal fn to_decimal(number: [Limb]) -> Text {
  signed = convert(number, ternary_base, decimal_base)
  sign = signed.last()?.sign() else return "0"

  var groups = List<Int>(), borrow = 0
  for limb in signed {
    value = sign * limb - borrow
    borrow = Int(value < 0)
    groups.push(value + borrow * decimal_base)
  }

  top = groups.find_last_where(group => group != 0) else panic("the number isn't zero")
  var text = "{sign * groups[top]}"
  for group in reverse groups[..top] { text.add(group.zero_pad(digits_per_limb)) }
  text
}

// Converts short pieces, and then joins them in pairs until one is left.
fn convert(number: [Limb], from: Base, to: Base) -> List<Limb> {
  if number.size <= limbs_per_piece { return convert_piece(number, from, to) }

  var pieces = number.chunks(limbs_per_piece).map(piece => convert_piece(piece, from, to))
  var weight = convert_piece(List.filled(limbs_per_piece, Limb(0)) + [1], from, to)
  while pieces.size > 2 {
    pieces = pieces.chunks(2).map(pair => match pair {
      [low, high] => join(low, high, weight, to)
      else => copy pair[0]
    })

    weight = product.multiply(weight, weight, to)
  }

  join(pieces[0], pieces[1], weight, to)
}

// Returns low + high × weight.
fn join(low: [Limb], high: [Limb], weight: [Limb], base: Base) -> List<Limb> {
  var total = List.filled(max(low.size, high.size + weight.size) + 1, Limb(0))
  total[..low.size].copy_from(low)
  product.add_product(edit total, high, weight, base)
  trim(edit total)
  total
}

// This is Horner's rule, which takes quadratic time.
fn convert_piece(number: [Limb], from: Base, to: Base) -> List<Limb> {
  var total = List<Limb>()
  for next in reverse number {
    var carry: i128 = next
    for edit limb in total { (limb, carry) = split_column(i128(limb) * from + carry, to) }
    while carry != 0 {
      (limb, rest) = split_column(carry, to)
      total.push(limb)
      carry = rest
    }
  }

  total
}
