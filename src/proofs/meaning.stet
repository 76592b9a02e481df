// Facts about powers of three.

part of meaning

internal proof fn powers_multiply(m: Int, n: Int) {
  require m >= 0, n >= 0
  claim power_of_three(m + n) == power_of_three(m) * power_of_three(n)

  if n > 0 { powers_multiply(m, n - 1) }
}

internal proof fn powers_grow(m: Int, n: Int) {
  require m <= n
  decreases n - m
  claim power_of_three(m) <= power_of_three(n)

  if m < n { powers_grow(m, n - 1) }
}

// This is why dropping trits never meets a tie.
internal proof fn powers_are_odd(n: Int) { claim power_of_three(n) % 2 == 1 }

internal proof fn magnitudes_multiply(a: Int, b: Int) {
  claim magnitude(a * b) == magnitude(a) * magnitude(b)
    and sign_of(a * b) == sign_of(a) * sign_of(b)
  claim a == 0 or magnitude(a * b) >= magnitude(b)

  cases a < 0, b < 0, a == 0, b == 0
}
