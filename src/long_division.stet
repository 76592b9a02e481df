// Estimates a quotient a limb at a time, by Fourier's method. Limbs can be negative, so one that
// was guessed too high is made up for by the next, and no step is ever undone.

import ./limbs { Limb, limb_size, split_column, ternary_base }

// The divisor's top two limbs have to hold this many trits, which is the most that fit in an Int.
// The eight extra ones are what keeps each step's error from growing in the next.
const head_size = limb_size + 8

// Each limb of the divisor can add 1/8748 to that error, so this has to stay well below 4374.
// Newton's method is faster for a longer divisor anyway.
internal const max_limbs = 400

// Returns how many trits a divisor has to be shifted up to, for its head to be full.
internal fn padded_size(trit_count: Size) -> Size {
  head_size + max(0, trit_count - head_size).round_up(limb_size)
}

// Returns a number that's less than 1 away from dividend / divisor. The divisor has to be padded.
internal fn estimate(dividend: [Limb], divisor: [Limb]) -> List<Limb> {
  require 2 <= divisor.size <= dividend.size + 2

  tail = divisor[..divisor.size - 2]
  head = divisor[tail.size + 1] * ternary_base + divisor[tail.size]

  // These can be a little outside a limb's range.
  var guesses = List.filled(dividend.size - tail.size, 0), rest: i128 = 0
  for at in reverse 0..guesses.size {
    column = at + tail.size
    rest = rest * ternary_base + dividend[column]
    for k in at + 1..min(column + 1, guesses.size) { rest -= i128(guesses[k]) * tail[column - k] }
    guesses[at] = Int((rest + head / 2).floor_div(head))
    rest -= i128(guesses[at]) * head
  }

  var quotient = List.filled(guesses.size + 1, Limb(0)), carry: i128 = 0
  for at, guess in guesses {
    (quotient[at], carry) = split_column(guess + carry, ternary_base)
  }

  quotient[guesses.size] = Int(carry)
  quotient
}
