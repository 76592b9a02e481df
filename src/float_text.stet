// Reads and writes floats as text.

part of float

// An exponent is written in decimal, as in `+.0-*3^-40`.
const ternary_marker = "*3^"

// Reads trits in either notation, with an optional point and exponent. Every trit is kept.
pub fn Float.parse_ternary(text: Str) -> Float fails ParseError | ExponentOutOfRange {
  written = read_float(text, 0, trit_symbols_of(text.cut('*').0), ternary_marker)
  mantissa = Integer.from_symbols(written.digits)
  if mantissa.is_zero() { return Float.zero() }
  Float(mantissa, written.exponent else fail ExponentOutOfRange {})
}

// Writes the exact value.
pub fn Float.ternary(self, notation: Notation = :signs) -> Text {
  if @is_zero() { return "0" }
  write_float(@mantissa.ternary(notation), @leading_place(), ternary_marker)
}

pub Float is Shown {
  fn text(self) -> Text { @ternary() }
}
