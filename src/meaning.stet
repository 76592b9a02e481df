// The words that the package's claims are written in. They're about ordinary whole numbers of any
// size, and none of them is ever run.

part proofs/meaning

internal spec fn power_of_three(n: Int) -> Int {
  claim result >= 1

  if n <= 0 { 1 } else { 3 * power_of_three(n - 1) }
}

internal spec fn magnitude(n: Int) -> Int { max(n, -n) }

internal spec fn sign_of(n: Int) -> Int { Int(n > 0) - Int(n < 0) }

// Says whether the number can be written in that many trits.
internal spec fn fits_in(n: Int, trits: Int) -> Bool { 2 * magnitude(n) < power_of_three(trits) }

// Says whether the number needs exactly that many trits.
internal spec fn has_length(n: Int, trits: Int) -> Bool {
  trits >= 0 and fits_in(n, trits) and (trits == 0 or not fits_in(n, trits - 1))
}

// How many trits the number needs.
internal spec fn length_of(n: Int) -> Int {
  opaque

  decreases magnitude(n)
  claim has_length(n, result) and (result == 0) == (n == 0) by {
    powers_are_odd(result - 1)
    powers_are_odd(result - 2)
  }

  if n == 0 { 0 } else { 1 + length_of((magnitude(n) + 1) / 3) }
}

// Says whether a × 3^i and b × 3^j are equal, for any i and j.
internal spec fn are_equal(a: Int, i: Int, b: Int, j: Int) -> Bool {
  a * power_of_three(i - j) == b * power_of_three(j - i)
}

// Says whether `kept` is what's left of n without its lowest trits. That's so if it differs from n
// by less than half of its own last place.
internal spec fn is_shortened(kept: Int, n: Int, dropped: Int) -> Bool {
  fits_in(n - kept * power_of_three(dropped), dropped)
}

// Says whether the quotient is the whole number that's nearest to n / divisor. Of two that are
// equally near, it has to be the one toward zero, whose remainder has the sign of n.
internal spec fn is_nearest(quotient: Int, n: Int, divisor: Int) -> Bool {
  remainder = n - quotient * divisor
  2 * magnitude(remainder) < magnitude(divisor)
    or (2 * magnitude(remainder) == magnitude(divisor)
      and remainder != 0
      and sign_of(remainder) == sign_of(n))
}

// No other quotient leaves a smaller remainder, and one that leaves as small a one is further from
// zero. So `is_nearest` allows only one answer.
pub proof fn no_quotient_is_better(quotient: Int, other: Int, n: Int, divisor: Int) {
  require is_nearest(quotient, n, divisor), other != quotient

  spec (ours, theirs) = (magnitude(n - quotient * divisor), magnitude(n - other * divisor))
  claim ours < theirs or (ours == theirs and magnitude(quotient) < magnitude(other))
}
