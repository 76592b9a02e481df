// Multiplies by powers of ten and three at once, for floats in decimal. The powers can be far too
// long to write out, so only their leading trits are found, and more of them if that doesn't
// decide.

part proofs/scaling

import ./integer { Integer }
import ./meaning { is_nearest, is_shortened, length_of, magnitude, power_of_three }

// These logarithms have 62 bits after the point.
const log3_of_10: i128 = 9_665_647_826_016_537_572
const log10_of_3: i128 = 2_200_333_419_485_199_624

// Squaring doubles an error, so the largest power loses about 42 trits.
const power_guard_trits = 56

// Returns tens × log₃ 10, to within 2. The argument has to be within 2^61 of zero.
internal fn trits_for(tens: Int) -> Int { Int((tens * log3_of_10).floor_div(1 << 62)) }

// Returns threes × log₁₀ 3, to within 2. The argument has to be within 2^61 of zero.
internal fn digits_for(threes: Int) -> Int { Int((threes * log10_of_3).floor_div(1 << 62)) }

// A power counts as 1 if its exponent is negative, so each is on one side of the fraction.
spec fn is_scaled(answer: Int, n: Int, threes: Int, tens: Int) -> Bool {
  numerator = n * power_of_three(threes) * Int(10).power(tens)
  is_nearest(answer, numerator, power_of_three(-threes) * Int(10).power(-tens))
}

// Returns the integer nearest to n × 3^threes × 10^tens, with a tie going toward zero. The time
// depends on the lengths of n and the answer, and hardly on the exponents.
internal fn nearest(n: Integer, threes: Int, tens: Int) -> Integer {
  claim is_scaled(result.value(), n.value(), threes, tens)

  var precision = max(0, n.trit_count() + threes + trits_for(tens)) + power_guard_trits

  // This ends at the latest when the power is exact. A tie needs that, but then the power is short.
  loop {
    power = power_of_ten(tens.abs(), precision)
    places = if tens >= 0 { threes + power.exponent } else { threes - power.exponent }
    answer = scale(n, places, power.low, tens < 0)
    if power.low == power.high or answer == scale(n, places, power.high, tens < 0) {
      proof bounds_decide(answer.value(), n.value(), threes, tens, power)
      return answer
    }

    precision *= 2
  }
}

// Multiplies n × 3^places by the factor, or divides it, and rounds to nearest.
fn scale(n: Integer, places: Int, factor: Integer, divides: Bool) -> Integer {
  claim is_scaled_by(result.value(), n.value(), places, factor.value(), divides)

  (up, down) = (max(places, 0), max(-places, 0))
  if divides {
    n.shift_left(up).divide_by_nonzero(factor.shift_left(down)).quotient
  } else {
    n.multiply(factor).shift_left(up).shift_right(down)
  }
}

// A number from low × 3^exponent to high × 3^exponent.
data Bounds { low: Integer, high: Integer, exponent: Int }

spec fn Bounds.enclose(self, n: Int) -> Bool {
  unit = power_of_three(@exponent)
  @exponent >= 0 and @low.value() > 0 and @low.value() * unit <= n <= @high.value() * unit
}

fn power_of_ten(tens: Int, precision: Size) -> Bounds {
  proved require precision >= power_guard_trits
  claim result.enclose(Int(10).power(tens))

  (one, ten) = (Integer.from_int(1), Integer.from_int(10))
  var bounds = Bounds { low: one, high: one, exponent: 0 }
  for bit in reverse 0..tens.bit_width() {
    invariant bounds.enclose(Int(10).power(tens >> bit))
    invariant bounds.are_close((1 << (tens.bit_width() - bit)) - 1)

    spec before = bounds
    bounds = Bounds {
      low: bounds.low.multiply(bounds.low),
      high: bounds.high.multiply(bounds.high),
      exponent: 2 * bounds.exponent,
    }

    if ((tens >> bit) & 1) != 0 {
      (bounds.low, bounds.high) = (bounds.low.multiply(ten), bounds.high.multiply(ten))
    }

    spec error = (1 << (tens.bit_width() - bit)) - 2
    proof next_bit_is_enclosed(before, bounds, tens >> bit, error / 2)
    excess = bounds.high.trit_count() - precision
    if excess > 0 {
      spec long = bounds
      bounds.low = bounds.low.shift_right(excess).subtract(one)
      bounds.high = bounds.high.shift_right(excess).add(one)
      bounds.exponent += excess
      proof shorter_bounds_enclose(long, bounds, Int(10).power(tens >> bit), excess, error)
    }
  }

  bounds
}
