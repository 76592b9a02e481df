// Reads and writes floats in ternary, and writes them in decimal.

part of float

// An exponent is written in decimal, as in `+.0-*3^-40`.
const ternary_marker = "*3^"
const decimal_marker = "e"

// Reads trits in either notation, with an optional point and exponent. Every trit is kept.
pub fn Float.parse_ternary(text: Str) -> Float fails ParseError | ExponentOutOfRange {
  written = read_float(text, 0, trit_symbols_of(text), ternary_marker)
  Float(Integer.from_symbols(written.digits), written.exponent)
}

// Writes the exact value.
pub fn Float.ternary(self, notation: Notation = :signs) -> Text {
  if @is_zero() { return "0" }
  write_float(@mantissa.ternary(notation), @leading_place(), ternary_marker)
}

// Writes the nearest number with that many significant digits, and leaves off trailing zeros after
// the point. A tie goes toward zero. With `precision / 2 + 3` digits, a float reads back unchanged.
pub fn Float.decimal(self, digits: Precision) -> Text {
  if @is_zero() { return "0" }

  unsigned = @mantissa.abs()
  var place = @least_decimal_place()

  // A whole number has only zeros after its point. Any other float has endless digits there.
  kept = if @exponent >= 0 { min(digits, place + 2) } else { digits }
  loop {
    rounded = scaling.nearest(unsigned, @exponent, kept - 1 - place).decimal()
    if rounded.size <= kept {
      return (if @sign() < 0 { "-" } else { "" }) + write_float(rounded, place, decimal_marker)
    }

    place += 1
  }
}

// Returns the place of the leading decimal digit, or sometimes the one below it.
fn Float.least_decimal_place(self) -> Int {
  below = scaling.digits_for(@leading_place()) - 6
  head = scaling.nearest(@mantissa, @exponent, -below).to_int() else panic("it has under 10 digits")
  below + u64(head.abs() - 1).ilog10()
}

pub Float is Shown {
  fn text(self) -> Text { @ternary() }
}
