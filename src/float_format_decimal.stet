// Reads decimal text straight into a format.

part of float_format

// Reads the texts that `Float.parse_decimal` does, and packs the number that they spell.
pub fn FloatFormat.parse_decimal(self, text: Str) -> Packed fails ParseError | ExponentOverflow {
  claim if DecimalNumber.parse(text) returns number {
    (a, b) = (number.numerator(), number.denominator())
    fails == @is_too_large(a, b, 0) and if succeeds { @is_answer(result, a, b, 0) }
  }

  @pack_decimal(DecimalNumber.parse(text))
}

inline fn FloatFormat.pack_decimal(self, take number: DecimalNumber) -> Packed
    fails ExponentOverflow {
  spec a = (old number).numerator()
  spec b = (old number).denominator()

  claim fails == @is_too_large(a, b, 0)
  claim if succeeds { @is_answer(result, a, b, 0) }

  if number.digits.is_zero() { return @pack_trits(Float.zero()) }

  match number.side_outside(@last_place(-@max_exponent), @max_exponent, @mantissa_width) {
    some(:above) => fail ExponentOverflow {}
    some(:below) => return @pack_trits(Float.zero()).exact_only_if(false)
    none => {}
  }

  x = number.round(@mantissa_width) catch _ { panic(always_in_range) }
  is_exact = equals_decimal(x, number)
  proof rounded_answer_is_packed(self, x, is_exact, a, b, 0, @mantissa_width)
  @pack_trits(x).exact_only_if(is_exact)
}

inline fn equals_decimal(x: Float, take number: DecimalNumber) -> Bool {
  spec a = (old number).numerator()
  spec b = (old number).denominator()

  proved require x.mantissa.value() != 0, number.digits.value() != 0
  claim result == are_equal(x.mantissa.value() * b, x.exponent, a, 0)

  digits = Float.from_integer(take number.digits)
  proof decimal_zeros_move_out(x, digits, old number)
  if number.exponent >= 0 {
    is_scaled_up(x, digits, number.exponent)
  } else {
    is_scaled_up(digits, x, -number.exponent)
  }
}

// Says whether z is x × 10^tens, for an x that isn't zero. Three doesn't divide ten, so the power
// would have to be a factor of z's mantissa, and one that's too long for that is never worked out.
fn is_scaled_up(z: Float, x: Float, tens: Int) -> Bool {
  proved require x.mantissa.value() != 0, tens >= 0
  claim result == is_times_power_of_ten(z, x, tens)

  proof power_of_ten_lengthens(z, x, tens)
  if 2 * tens >= z.mantissa.trit_count() { return false }
  power = Float.from_integer(scaling.nearest(Integer.from_int(1), 0, tens))
  proof power_of_ten_has_no_zeros(power, tens)
  is_product(z, x, power)
}
