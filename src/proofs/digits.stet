// Why groups of fifteen digits are read and written rightly.

part of radix

proof fn digits_join(high: [u8], low: [u8]) {
  decreases low.size
  claim value_of_digits(high + low, 10)
    == value_of_digits(high, 10) * Int(10).power(low.size) + value_of_digits(low, 10)

  if low.size > 0 { digits_join(high, low[..low.size - 1]) }
}

proof fn base_is_a_power(count: Int) {
  require count >= 0
  claim Int(10).power(digits_per_limb) == decimal_base
  claim Int(10).power(digits_per_limb * count) == Int(decimal_base).power(count)

  power_of_power(10, digits_per_limb, count)
}

// The groups and their carry are worth as much as the digits that they were read from.
spec fn are_last_groups(groups: [Int], carry: Int, digits: [u8]) -> Bool {
  value_of(groups, decimal_base) + carry * Int(decimal_base).power(groups.size)
    == value_of_digits(digits[max(0, digits.size - groups.size * digits_per_limb)..], 10)
}

proof fn next_group_is_read(
  groups: [Int],
  carry_in: Int,
  digits: [u8],
  group: Int,
  carry_out: Int,
) {
  spec end = digits.size - groups.size * digits_per_limb
  spec start = max(0, end - digits_per_limb)

  require are_digits(digits), end > 0, are_last_groups(groups, carry_in, digits)
  require parsed_int(digits[start..end]) == group

  claim are_last_groups(groups + [group + carry_in - carry_out * decimal_base], carry_out, digits)

  digits_join(digits[start..end], digits[end..])
  base_is_a_power(groups.size)
}

proof fn low_limbs_are_small(signed: [Int], count: Int) {
  require is_balanced(signed, decimal_base), 0 <= count <= signed.size
  claim magnitude(value_below(signed, decimal_base, count)) < Int(decimal_base).power(count)

  if count > 0 {
    low_limbs_are_small(signed, count - 1)
    mul_monotonic(signed[count - 1], decimal_base / 2, Int(decimal_base).power(count - 1))
  }
}

proof fn leading_limb_gives_sign(signed: [Int], leading: Int) {
  require is_balanced(signed, decimal_base), 0 <= leading < signed.size, signed[leading] != 0
  require every i in leading + 1..signed.size { signed[i] == 0 }
  claim sign_of(value_of(signed, decimal_base)) == sign_of(signed[leading])

  low_limbs_are_small(signed, leading)
}

spec fn are_groups(groups: [Int]) -> Bool {
  every i in 0..groups.size { 0 <= groups[i] < decimal_base }
}

proof fn groups_are_bounded(groups: [Int], count: Int) {
  require are_groups(groups), 0 <= count <= groups.size
  claim value_below(groups, decimal_base, count) < Int(decimal_base).power(count)

  if count > 0 { groups_are_bounded(groups, count - 1) }
}

proof fn top_group_starts_the_text(groups: [Int], top: Int) {
  require 0 <= top < groups.size, every i in top + 1..groups.size { groups[i] == 0 }
  claim value_of(groups[top..], decimal_base) == groups[top]
}

proof fn digits_are_appended(n: Int, group: Int, width: Int) {
  require n > 0, width >= 1, 0 <= group < Int(10).power(width)
  decreases width
  claim decimal(n * Int(10).power(width) + group) == decimal(n) + zero_padded(group, width)

  if width > 1 { digits_are_appended(n, group / 10, width - 1) }
}

proof fn next_group_is_written(n: Int, group: Int, sign: Int) {
  require n > 0, 0 <= group < decimal_base, magnitude(sign) == 1
  claim signed_decimal(sign * (group + n * decimal_base))
    == signed_decimal(sign * n) + zero_padded(group, digits_per_limb)

  digits_are_appended(n, group, digits_per_limb)
}
