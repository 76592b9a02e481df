// Division. Fast code estimates the quotient, and then `settle` applies the rule to the remainder.

part of integer

// An estimate keeps this many trits more than it needs, so that what it drops costs it under 1/100.
const quotient_guard_trits = 8

pub data Division { quotient: Integer, remainder: Integer }

// The quotient is the nearest, with a tie going toward zero, and the remainder is what it leaves.
pub spec fn Division.is_of(self, dividend: Int, divisor: Int) -> Bool {
  @quotient.value() * divisor + @remainder.value() == dividend
    and is_nearest(@quotient.value(), dividend, divisor)
}

pub data DivisionByZero {}

pub DivisionByZero is Shown {
  fn text(self) -> Text { "division by zero" }
}

// Returns the nearest quotient, and so the remainder of smallest magnitude. If two quotients are
// equally near, it's the one that's closer to zero.
pub fn Integer.divide(self, divisor: Integer) -> Division fails DivisionByZero {
  claim fails == (divisor.value() == 0)
  claim if succeeds { result.is_of(@value(), divisor.value()) }

  if divisor.is_zero() { fail DivisionByZero {} }
  @divide_by_nonzero(divisor)
}

internal fn Integer.divide_by_nonzero(self, divisor: Integer) -> Division {
  require not divisor.is_zero()
  claim result.is_of(@value(), divisor.value())

  if @to_small() is some(a) and divisor.to_small() is some(b) { return divide_small(a, b) }

  // Nothing is proved about the estimate, since a poor one would only be slow to settle.
  quotient = estimate_quotient(self, divisor)
  settle(quotient, @subtract(quotient.multiply(divisor)), divisor)
}

fn divide_small(a: i128, b: i128) -> Division {
  claim result.is_of(a, b)

  quotient = a.div_round(b, :half_down) else panic("the divisor isn't zero")
  Division {
    quotient: Integer.from_small(quotient),
    remainder: Integer.from_small(a - quotient * b),
  }
}

// Steps the quotient for as long as that makes the remainder smaller, or breaks a tie toward zero.
fn settle(take quotient: Integer, take remainder: Integer, divisor: Integer) -> Division {
  spec dividend = (old quotient).value() * divisor.value() + (old remainder).value()

  claim if divisor.value() != 0 { result.is_of(dividend, divisor.value()) }

  while not remainder.is_zero() {
    invariant quotient.value() * divisor.value() + remainder.value() == dividend

    proof meaning.magnitudes_multiply(quotient.value(), divisor.value())
    step = remainder.sign() * divisor.sign()
    next = if step > 0 { remainder.subtract(divisor) } else { remainder.add(divisor) }
    order = next.abs().compare(remainder.abs())
    if order > 0 or (order == 0 and step != -quotient.sign()) { break }
    quotient = quotient.add(Integer.from_int(step))
    remainder = next
  }

  Division { quotient, remainder }
}

// Returns a number that's less than 1 away from dividend / divisor.
fn estimate_quotient(dividend: Integer, divisor: Integer) -> Integer {
  // The quotient has this many trits, give or take one.
  size = dividend.trit_count() - divisor.trit_count()
  if size < -1 { return Integer.zero() }

  // The low trits of a divisor that's longer than the quotient hardly affect it.
  excess = divisor.trit_count() - size - quotient_guard_trits
  if excess > 0 {
    // allow(may-not-terminate): each call shortens the divisor or about halves the quotient.
    estimate_quotient(dividend.shift_right(excess), divisor.shift_right(excess))
  } else if divisor.trit_count() <= long_division.max_limbs * limbs.limb_size {
    estimate_by_limbs(dividend, divisor)
  } else {
    estimate_by_reciprocal(dividend, divisor, size)
  }
}

fn estimate_by_limbs(dividend: Integer, divisor: Integer) -> Integer {
  padding = long_division.padded_size(divisor.trit_count()) - divisor.trit_count()
  quotient = long_division.estimate(
    dividend.shift_left(padding).to_limbs(),
    divisor.shift_left(padding).to_limbs(),
  )

  Integer.from_limbs(quotient)
}

// Karp and Markstein's form of Newton's method. A reciprocal that's half as long as the quotient
// gives its high half, and then gives its low half from what's left over.
fn estimate_by_reciprocal(dividend: Integer, divisor: Integer, size: Size) -> Integer {
  half = size / 2
  scale = divisor.trit_count() + half + quotient_guard_trits
  reciprocal = estimate_quotient(Integer.from_int(1).shift_left(scale), divisor)

  ignored = divisor.trit_count() - quotient_guard_trits
  high = dividend.shift_right(ignored + half).multiply(reciprocal).shift_right(scale - ignored)
  rest = dividend.subtract(high.multiply(divisor).shift_left(half))
  low = rest.shift_right(ignored).multiply(reciprocal).shift_right(scale - ignored)
  high.shift_left(half).add(low)
}
