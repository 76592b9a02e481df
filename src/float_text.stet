// Reads and writes floats as text.

part of float

// An exponent is written in decimal, as in `+.0-*3^-40`.
const ternary_marker = "*3^"
const decimal_marker = "e"

// Reads trits in either notation, with an optional point and exponent. Every trit is kept.
pub fn Float.parse_ternary(text: Str) -> Float fails ParseError | ExponentOutOfRange {
  written = read_float(text, 0, trit_symbols_of(text), ternary_marker)
  Float(Integer.from_symbols(written.digits), written.exponent)
}

// Writes the exact value.
pub fn Float.ternary(self, notation: Notation = :signs) -> Text {
  if @is_zero() { return "0" }
  write_float(@mantissa.ternary(notation), @leading_place(), ternary_marker)
}

// Reads text such as "-1.25" or "6.02e23", and rounds it as the arithmetic does.
pub fn Float.parse_decimal(text: Str, precision: Precision) -> Float
    fails ParseError | ExponentOutOfRange {
  claim if read_decimal(text) returns (digits, exponent) {
    (a, b) = (digits.value() * Int(10).power(exponent), Int(10).power(-exponent))
    fails == not is_quotient_in_range(a, b, 0)
      and if succeeds { result.is_quotient(a, b, 0, precision) }
  }

  (whole, tens) = read_decimal(text)
  Float.from_decimal(whole, tens, precision)
}

// Returns the text's digits as a whole number, and the power of ten that multiplies it.
internal fn read_decimal(text: Str) -> (Integer, Int) fails ParseError {
  claim if parsed_int(text) is some(n) { succeeds and result.0.value() == n and result.1 == 0 }

  (is_negative, start) = read_sign(text, 0)
  written = read_float(text, start, decimal_digits, decimal_marker)
  (Integer.from_digits(written.digits, is_negative), written.exponent)
}

// Returns whole × 10^tens, rounded.
internal fn Float.from_decimal(whole: Integer, tens: Int, precision: Precision) -> Float
    fails ExponentOutOfRange {
  spec a = whole.value() * Int(10).power(tens)
  spec b = Int(10).power(-tens)

  claim fails == not is_quotient_in_range(a, b, 0)
  claim if succeeds { result.is_quotient(a, b, 0, precision) }

  if whole.is_zero() { return Float.zero() }
  proof integer.length_is_a_size(whole)
  proof if magnitude(tens) > max_place { far_power_is_out_of_range(whole.value(), tens) }
  if not (-max_place <= tens <= max_place) { fail ExponentOutOfRange {} }

  // Rounding never moves the leading trit, so this fails just when the full answer would.
  if needs_range_check(whole, tens, precision, -max_place, max_place) {
    _ = rounded_decimal(whole, tens, 1)
  }

  rounded_decimal(whole, tens, precision)
}

// Says whether to find the leading trit of whole × 10^tens before the others, in case its place is
// outside `low..=high`. That's wasted if it's inside, so a doubt only counts at a large precision.
internal fn needs_range_check(
  whole: Integer,
  tens: Int,
  precision: Precision,
  low: Int,
  high: Int,
) -> Bool {
  // This is within three of the place.
  estimate = whole.trit_count() + scaling.trits_for(tens)
  margin = if precision > cheap_precision { 3 } else { -3 }
  not (low + margin <= estimate <= high - margin)
}

fn rounded_decimal(whole: Integer, tens: Int, precision: Precision) -> Float
    fails ExponentOutOfRange {
  spec a = whole.value() * Int(10).power(tens)
  spec b = Int(10).power(-tens)

  proved require whole.value() != 0
  claim fails == not is_quotient_in_range(a, b, 0)
  claim if succeeds { result.is_quotient(a, b, 0, precision) }

  // With the power of ten written out in full, an exact answer is found as a quotient's is.
  growth = scaling.trits_for(tens)
  if is_generous(precision, whole.trit_count() + growth.abs()) {
    if tens >= 0 {
      proof quotient_keeps_range(a, a, 0, 1, 0)
      rounded = Float.rounded(scaling.nearest(whole, 0, tens), 0, precision)
      proof exact_quotient_rounds_once(rounded, a, a, 1, 0, precision)
      return rounded
    }

    return rounded_quotient(whole, scaling.nearest(Integer.from_int(1), 0, -tens), 0, precision)
  }

  // The extra trits cover the error in `trits_for`.
  threes = precision + 3 - whole.trit_count() - growth
  scaled = scaling.nearest(whole, threes, tens)
  if scaled.trit_count() < precision { panic("the extra trits cover the estimate's error") }

  spec quotient = scaled.value()
  proof scaled_quotient_keeps_range(quotient, a, threes, b)
  rounded = Float.rounded(scaled, -threes, precision)
  proof scaled_quotient_rounds_once(rounded, quotient, a, threes, b, precision)
  rounded
}

// Writes the nearest number with that many significant digits, and leaves off trailing zeros after
// the point. A tie goes toward zero. With `precision / 2 + 3` digits, a float reads back unchanged.
pub fn Float.decimal(self, digits: Precision) -> Text {
  if @is_zero() { return "0" }

  unsigned = @mantissa.abs()
  var place = @least_decimal_place()

  // A whole number has only zeros after its point. Any other float has endless digits there.
  kept = if @exponent >= 0 { min(digits, place + 2) } else { digits }
  loop {
    rounded = scaling.nearest(unsigned, @exponent, kept - 1 - place).decimal()
    if rounded.size <= kept {
      return (if @sign() < 0 { "-" } else { "" }) + write_float(rounded, place, decimal_marker)
    }

    place += 1
  }
}

// Returns the place of the leading decimal digit, or sometimes the one below it.
fn Float.least_decimal_place(self) -> Int {
  below = scaling.digits_for(@leading_place()) - 6
  head = scaling.nearest(@mantissa, @exponent, -below).to_int() else panic("it has under 10 digits")
  below + u64(head.abs() - 1).ilog10()
}

pub Float is Shown {
  fn text(self) -> Text { @ternary() }
}
