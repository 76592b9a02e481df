// Reads and writes floats in ternary, and writes them in decimal.

part of float

// An exponent is written in decimal, as in `+.0-*3^-40`.
const ternary_marker = "*3^"
const decimal_marker = "e"

// Reads trits in either notation, with an optional point and exponent. Every trit is kept.
pub fn Float.parse_ternary(text: Str) -> Float fails ParseError | ExponentOutOfRange {
  written = read_float(text, 0, trit_symbols_of(text), ternary_marker)
  Float(Integer.from_symbols(written.digits), written.exponent)
}

// Writes the exact value.
pub fn Float.ternary(self, notation: Notation = :signs) -> Text {
  if @is_zero() { return "0" }
  write_float(@mantissa.ternary(notation), @leading_place(), ternary_marker)
}

// Writes the nearest number with that many significant digits, and leaves off trailing zeros after
// the point. A tie goes toward zero. With `precision / 2 + 3` digits, a float reads back unchanged.
pub fn Float.decimal(self, digits: Precision) -> Text {
  if @is_zero() { return "0" }

  unsigned = @mantissa.abs()
  var place = @least_decimal_place()

  // A whole number has only zeros after its point, so it needs just the digits from its leading one
  // down to place 0. That's place + 1 of them, or place + 2 if `place` is one too low. Any other
  // float has endless digits after its point.
  kept = if @exponent >= 0 { min(digits, place + 2) } else { digits }
  loop {
    rounded = scaling.nearest(unsigned, @exponent, kept - 1 - place).decimal()
    if rounded.size <= kept {
      return (if @sign() < 0 { "-" } else { "" }) + write_float(rounded, place, decimal_marker)
    }

    place += 1
  }
}

// Returns the place of the leading decimal digit, or sometimes the one below it.
fn Float.least_decimal_place(self) -> Int {
  // `digits_for` can be 2 out. Starting this far below it leaves a head of 4 to 9 digits, which
  // fits in an Int, and is long enough that it seldom rounds to a power of ten.
  spare_digits = 6
  below = scaling.digits_for(@leading_place()) - spare_digits
  head = scaling.nearest(@mantissa, @exponent, -below).to_int() else panic("it has under 10 digits")

  // A head that's a power of ten may have been rounded up to it, so it counts as one digit shorter.
  below + u64(head.abs() - 1).ilog10()
}

pub Float is Shown {
  fn text(self) -> Text { @ternary() }
}
