// Runs the built package on calls whose answers are short, at precisions and widths that are huge.
// A test couldn't pass these texts, since a thorough run would damage them into numbers whose
// answers no memory holds.

import ternary { Float }

const max_precision = 1 << 56

data Mismatch { call: Text, found: Text, expected: Text }

fn check(call: Str, found: Str, expected: Str) {
  if found != expected { fail Mismatch { call, found, expected } }
  Console.print("{call}: ok")
}

fn check_float(text: Str, precision: Int, expected: Str) {
  found = Float.parse_decimal(text, precision).ternary()
  check("{text} at {precision} trits", found, expected)
}

fn main() {
  check_float("1", max_precision, "+")
  check_float("12.50e2", max_precision, "+--0++0-")
  check_float("-2500e-2", max_precision, "-0+-")
  check("1 in 100,000,000 digits", Float.from_int(1).decimal(100_000_000), "1")
}
