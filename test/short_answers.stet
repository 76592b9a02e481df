// Runs the built package on calls whose answers are short, at precisions and widths that are huge.
// A test couldn't pass these texts, since a thorough run would damage them into numbers whose
// answers no memory holds.

import ternary { ExponentOutOfRange, ExponentOverflow, Float, FloatFormat }

data Mismatch { call: Text, found: Text, expected: Text }

fn check(call: Str, found: Str, expected: Str) {
  if found != expected { fail Mismatch { call, found, expected } }
  Console.print("{call}: ok")
}

fn check_float(text: Str, precision: Int, expected: Str) {
  found = Float.parse_decimal(text, precision).ternary() catch ExponentOutOfRange(_) {
    "out of range"
  }

  check("{text} at {precision} trits", found, expected)
}

fn check_format(text: Str, mantissa_width: Int, expected: Str) {
  found = {
    packed = FloatFormat(38, mantissa_width).parse_decimal(text)
    "{packed.word.value} in {packed.word.width} trits, exact: {packed.is_exact}"
  } catch ExponentOverflow(_) {
    "overflow"
  }

  check("{text} with M = {mantissa_width}", found, expected)
}

fn main() {
  check_float("1", Size.largest(), "+")
  check_float("12.50e2", Size.largest(), "+--0++0-")
  check_float("-2500e-2", Size.largest(), "-0+-")
  check("1 in 100,000,000 digits", Float.from_int(1).decimal(100_000_000), "1")

  for precision in [1, 10_000_000, Size.largest()] {
    check_float("1e1000000000000000000", precision, "out of range")
    check_float("-1e-1000000000000000000", precision, "out of range")
  }

  for width in [2_000_000, 1 << 50] {
    check_format("1e330000000000000000", width, "overflow")
    check_format("1e-330000000000000000", width, "0 in {38 + width} trits, exact: false")
  }
}
