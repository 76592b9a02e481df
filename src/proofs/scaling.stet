// Why a power of ten stays between its bounds, and why an answer that both of them give is right.

part of scaling

// The gap is at most `error` parts in 2^70 of the upper bound. That keeps the lower one above zero.
spec fn Bounds.are_close(self, error: Int) -> Bool {
  (@high.value() - @low.value()) * (1 << 70) <= error * @high.value()
}

proof fn next_bit_is_enclosed(before: Bounds, after: Bounds, tens: Int, error: Int) {
  spec factor = if tens % 2 == 1 { 10 } else { 1 }
  spec (low, high) = (before.low.value(), before.high.value())

  require tens >= 0, before.enclose(Int(10).power(tens / 2)), before.are_close(error)
  require after.low.value() == low * low * factor, after.high.value() == high * high * factor
  require after.exponent == 2 * before.exponent

  claim after.enclose(Int(10).power(tens)) and after.are_close(2 * error)

  (unit, half) = (power_of_three(before.exponent), Int(10).power(tens / 2))
  power_of_sum(10, tens / 2, tens / 2)
  meaning.powers_multiply(before.exponent, before.exponent)
  product_grows(low * unit, low * unit, half, half)
  product_grows(half, half, high * unit, high * unit)
  product_grows((high - low) * (1 << 70), high + low, error * high, 2 * high)
}

proof fn shorter_bounds_enclose(long: Bounds, short: Bounds, n: Int, excess: Int, error: Int) {
  spec (low, high) = (short.low.value(), short.high.value())

  require long.enclose(n), long.are_close(error), 0 <= error < 1 << 64
  require excess > 0, length_of(long.high.value()) - excess >= power_guard_trits
  require is_shortened(low + 1, long.low.value(), excess),
    is_shortened(high - 1, long.high.value(), excess)
  require short.exponent == long.exponent + excess

  claim short.enclose(n) and short.are_close(error + 1)

  (unit, step) = (power_of_three(long.exponent), power_of_three(excess))
  prove long.high.value() > 0
  meaning.dropping_shortens(high - 1, long.high.value(), excess)
  meaning.length_decides_fit(high - 1, power_guard_trits - 1)

  prove low * step <= long.low.value() and long.high.value() <= high * step
  mul_monotonic(long.high.value(), high * step, error)
  prove (high - low - 3) * (1 << 70) <= error * high
  mul_monotonic(error + 1, 1 << 64, high)

  meaning.powers_multiply(excess, long.exponent)
}

spec fn is_scaled_by(answer: Int, n: Int, places: Int, factor: Int, divides: Bool) -> Bool {
  (numerator, denominator) = (n * power_of_three(places), power_of_three(-places))
  if divides {
    is_nearest(answer, numerator, denominator * factor)
  } else {
    is_nearest(answer, numerator * factor, denominator)
  }
}

proof fn exponent_joins_factor(
  answer: Int,
  n: Int,
  threes: Int,
  factor: Int,
  exponent: Int,
  divides: Bool,
) {
  spec places = if divides { threes - exponent } else { threes + exponent }

  require exponent >= 0, is_scaled_by(answer, n, places, factor, divides)

  claim is_scaled_by(answer, n, threes, factor * power_of_three(exponent), divides)

  (up, down) = (max(threes, 0), max(-threes, 0))
  if divides {
    meaning.powers_multiply(down, exponent)
    meaning.common_power_cancels(answer, n, up, factor, down + exponent)
  } else {
    meaning.powers_multiply(up, exponent)
    meaning.common_power_cancels(answer, n * factor, up + exponent, 1, down)
  }
}

proof fn nearest_by_its_halves(answer: Int, n: Int, divisor: Int) {
  require divisor > 0

  spec (below, above) = ((2 * answer - 1) * divisor, (2 * answer + 1) * divisor)
  claim is_nearest(answer, n, divisor)
    == ((below < 2 * n or (below == 2 * n and n < 0))
      and (2 * n < above or (2 * n == above and n > 0)))
}

proof fn answer_holds_between(
  answer: Int,
  n: Int,
  threes: Int,
  low: Int,
  exact: Int,
  high: Int,
  divides: Bool,
) {
  require 0 < low <= exact <= high
  require is_scaled_by(answer, n, threes, low, divides),
    is_scaled_by(answer, n, threes, high, divides)
  claim is_scaled_by(answer, n, threes, exact, divides)

  (top, bottom) = (n * power_of_three(threes), power_of_three(-threes))
  if divides { nearest_by_its_halves(answer, top, bottom * high) }
}

proof fn bounds_decide(answer: Int, n: Int, threes: Int, tens: Int, power: Bounds) {
  spec places = if tens >= 0 { threes + power.exponent } else { threes - power.exponent }
  spec (low, high, exact) = (power.low.value(), power.high.value(), Int(10).power(magnitude(tens)))

  require power.enclose(exact)
  require is_scaled_by(answer, n, places, low, tens < 0),
    is_scaled_by(answer, n, places, high, tens < 0)

  claim is_scaled(answer, n, threes, tens)

  unit = power_of_three(power.exponent)
  exponent_joins_factor(answer, n, threes, low, power.exponent, tens < 0)
  exponent_joins_factor(answer, n, threes, high, power.exponent, tens < 0)
  answer_holds_between(answer, n, threes, low * unit, exact, high * unit, tens < 0)
}
