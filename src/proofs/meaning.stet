// Facts about powers of three.

part of meaning

internal proof fn powers_multiply(m: Int, n: Int) {
  require m >= 0, n >= 0
  claim power_of_three(m + n) == power_of_three(m) * power_of_three(n)

  if n > 0 { powers_multiply(m, n - 1) }
}

internal proof fn powers_grow(m: Int, n: Int) {
  require m <= n
  decreases n - m
  claim power_of_three(m) <= power_of_three(n)

  if m < n { powers_grow(m, n - 1) }
}

// This is why dropping trits never meets a tie.
internal proof fn powers_are_odd(n: Int) { claim power_of_three(n) % 2 == 1 }

internal proof fn powers_of_ten_are_known(tens: Int) {
  require tens >= 0
  claim Int(10).power(tens) >= power_of_three(2 * tens) and Int(10).power(tens) % 3 == 1

  if tens > 0 { powers_of_ten_are_known(tens - 1) }
}

internal proof fn magnitudes_multiply(a: Int, b: Int) {
  claim magnitude(a * b) == magnitude(a) * magnitude(b)
    and sign_of(a * b) == sign_of(a) * sign_of(b)
  claim a == 0 or magnitude(a * b) >= magnitude(b)
}

internal proof fn length_decides_fit(n: Int, trits: Int) {
  require trits >= 0
  claim fits_in(n, trits) == (length_of(n) <= trits)
}

internal proof fn length_is_unique(n: Int, trits: Int) {
  require has_length(n, trits)
  claim length_of(n) == trits
}

internal proof fn negation_keeps_length(n: Int) { claim length_of(-n) == length_of(n) }

internal proof fn shortened_fits(kept: Int, n: Int, dropped: Int, trits: Int) {
  require dropped >= 0, trits >= 0, is_shortened(kept, n, dropped)
  claim fits_in(kept, trits) == fits_in(n, trits + dropped)

  (unit, limit) = (power_of_three(dropped), power_of_three(trits))
  powers_multiply(trits, dropped)
  powers_are_odd(trits)
  if fits_in(kept, trits) {
    mul_monotonic(2 * magnitude(kept) + 1, limit, unit)
  } else {
    mul_monotonic(limit + 1, 2 * magnitude(kept), unit)
  }
}

internal proof fn dropping_shortens(kept: Int, n: Int, dropped: Int) {
  require dropped >= 0, is_shortened(kept, n, dropped)
  claim length_of(kept) == max(0, length_of(n) - dropped)
  claim kept == 0 or sign_of(kept) == sign_of(n)

  length_decides_fit(n, length_of(kept) + dropped)
  if kept != 0 { shortened_fits(kept, n, dropped, length_of(kept) - 1) }
}

// Dropping trits twice is the same as dropping them all at once.
internal proof fn dropping_adds_up(kept: Int, between: Int, n: Int, earlier: Int, later: Int) {
  require earlier >= 0,
    later >= 0,
    is_shortened(between, n, earlier),
    is_shortened(kept, between, later)
  claim is_shortened(kept, n, earlier + later)

  powers_multiply(later, earlier)
}

internal proof fn scaling_keeps_nearest(quotient: Int, n: Int, divisor: Int, by: Int) {
  require by >= 1
  claim is_nearest(quotient, n * by, divisor * by) == is_nearest(quotient, n, divisor)

  remainder = n - quotient * divisor
  magnitudes_multiply(2 * magnitude(remainder) - magnitude(divisor), by)
}

internal proof fn common_power_cancels(quotient: Int, a: Int, i: Int, b: Int, j: Int) {
  require i >= 0, j >= 0
  claim is_nearest(quotient, a * power_of_three(i), b * power_of_three(j))
    == is_nearest(quotient, a * power_of_three(i - j), b * power_of_three(j - i))

  (up, down, common) = (power_of_three(i - j), power_of_three(j - i), power_of_three(min(i, j)))
  powers_multiply(magnitude(i - j), min(i, j))
  scaling_keeps_nearest(quotient, a * up, b * down, common)
}

internal proof fn quotient_fits(quotient: Int, n: Int, b: Int, trits: Int) {
  require is_nearest(quotient, n, b)
  claim fits_in(quotient, trits) == (2 * magnitude(n) <= magnitude(b) * power_of_three(trits))

  magnitudes_multiply(quotient, b)
  powers_are_odd(trits)
}

internal proof fn product_fits(a: Int, a_trits: Int, b: Int, b_trits: Int) {
  require a_trits >= 0, b_trits >= 0, fits_in(a, a_trits), fits_in(b, b_trits)
  claim fits_in(a * b, a_trits + b_trits)

  powers_multiply(a_trits, b_trits)
}
