import ./reference { power, to_big }

test "a power of ten lies between its bounds" (tens: u8, extra: u8) {
  bounds = power_of_ten(4 * Int(tens), power_guard_trits + extra)
  (exact, unit) = (power(10, 4 * Int(tens)), power(3, bounds.exponent))
  expect to_big(bounds.low).mul(unit).compare(exact) <= 0
  expect to_big(bounds.high).mul(unit).compare(exact) >= 0
}
