// The words that the package's claims are written in. They're about ordinary whole numbers of any
// size, and none of them is ever run.

part proofs/meaning

internal spec fn power_of_three(n: Int) -> Int {
  claim result >= 1

  if n <= 0 { 1 } else { 3 * power_of_three(n - 1) }
}

internal spec fn magnitude(n: Int) -> Int { max(n, -n) }

internal spec fn sign_of(n: Int) -> Int { Int(n > 0) - Int(n < 0) }

// Says whether the number can be written in that many trits.
internal spec fn fits_in(n: Int, trits: Int) -> Bool { 2 * magnitude(n) < power_of_three(trits) }

// Says whether the number needs exactly that many trits.
internal spec fn has_length(n: Int, trits: Int) -> Bool {
  trits >= 0 and fits_in(n, trits) and (trits == 0 or not fits_in(n, trits - 1))
}
