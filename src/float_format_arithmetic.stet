// A format's arithmetic. Each call unpacks its words, works on the floats, and packs the answer.

part of float_format

pub fn FloatFormat.add(self, a: Word, b: Word) -> Packed fails WidthMismatch | ExponentOverflow {
  claim (fails WidthMismatch) == (a.width != @width() or b.width != @width())
  claim if @unpack(a) returns x and @unpack(b) returns y {
    low = min(x.exponent, y.exponent)
    sum = x.in_units(low) + y.in_units(low)
    fails == @is_too_large(sum, 1, low) and if succeeds { @is_answer(result, sum, 1, low) }
  }

  @pack_sum(@unpack(a), @unpack(b))
}

pub fn FloatFormat.subtract(self, a: Word, b: Word) -> Packed
    fails WidthMismatch | ExponentOverflow {
  claim (fails WidthMismatch) == (a.width != @width() or b.width != @width())
  claim if @unpack(a) returns x and @unpack(b) returns y {
    low = min(x.exponent, y.exponent)
    difference = x.in_units(low) - y.in_units(low)
    fails == @is_too_large(difference, 1, low)
      and if succeeds { @is_answer(result, difference, 1, low) }
  }

  @pack_sum(@unpack(a), @unpack(b).negate())
}

// This can't pack the exact sum, which is as long as the gap between the exponents.
fn FloatFormat.pack_sum(self, x: Float, y: Float) -> Packed fails ExponentOverflow {
  spec low = min(x.exponent, y.exponent)
  spec n = x.in_units(low) + y.in_units(low)

  proved require length_of(x.mantissa.value()) <= @mantissa_width
  proved require length_of(y.mantissa.value()) <= @mantissa_width
  claim fails == @is_too_large(n, 1, low)
  claim if succeeds { @is_answer(result, n, 1, low) }

  sum = x.add(y, @mantissa_width + 1) catch _ { panic(always_in_range) }

  // Terms that end at the same place have a sum with at most one more trit. Any other sum ends
  // where its lower term does, so nothing was dropped if that trit is still there.
  is_exact = x.is_zero()
    or y.is_zero()
    or x.exponent == y.exponent
    or sum.exponent == min(x.exponent, y.exponent)

  proof sum_loses_its_lowest_trit(sum, x, y, @mantissa_width)
  proof float.rounded_float_is_a_quotient(sum, n, low, @mantissa_width + 1)
  proof rounded_answer_is_packed(self, sum, is_exact, n, 1, low, @mantissa_width + 1)
  @pack_trits(sum).exact_only_if(is_exact)
}

pub fn FloatFormat.multiply(self, a: Word, b: Word) -> Packed
    fails WidthMismatch | ExponentOverflow {
  claim (fails WidthMismatch) == (a.width != @width() or b.width != @width())
  claim if @unpack(a) returns x and @unpack(b) returns y {
    (n, exponent) = (x.mantissa.value() * y.mantissa.value(), x.exponent + y.exponent)
    fails == @is_too_large(n, 1, exponent) and if succeeds { @is_answer(result, n, 1, exponent) }
  }

  (x, y) = (@unpack(a), @unpack(b))
  product = exact_product(x, y)
  proof exact_answer_is_packed(
    self,
    product,
    x.mantissa.value() * y.mantissa.value(),
    x.exponent + y.exponent,
  )
  @pack_trits(product)
}

fn exact_product(x: Float, y: Float) -> Float {
  claim result.is_exactly(x.mantissa.value() * y.mantissa.value(), x.exponent + y.exponent)

  Float(x.mantissa.multiply(y.mantissa), x.exponent + y.exponent) catch _ { panic(always_in_range) }
}

fn is_product(z: Float, x: Float, y: Float) -> Bool {
  spec n = x.mantissa.value() * y.mantissa.value()

  claim result == are_equal(n, x.exponent + y.exponent, z.mantissa.value(), z.exponent)

  product = exact_product(x, y)
  proof equal_floats_have_equal_values(product, n, x.exponent + y.exponent, z)
  product == z
}

// A tie goes toward zero.
pub fn FloatFormat.divide(self, a: Word, b: Word) -> Packed
    fails WidthMismatch | DivisionByZero | ExponentOverflow {
  claim (fails WidthMismatch) == (a.width != @width() or b.width != @width())
  claim if @unpack(a) returns x and @unpack(b) returns y {
    (n, d, exponent) = (x.mantissa.value(), y.mantissa.value(), x.exponent - y.exponent)
    (fails DivisionByZero) == (d == 0)
      and fails == (d == 0 or @is_too_large(n, d, exponent))
      and if succeeds { @is_answer(result, n, d, exponent) }
  }

  (x, y) = (@unpack(a), @unpack(b))
  quotient = x.divide(y, @mantissa_width) catch ExponentOutOfRange(_) { panic(always_in_range) }
  is_exact = is_product(x, quotient, y)
  proof rounded_answer_is_packed(
    self,
    quotient,
    is_exact,
    x.mantissa.value(),
    y.mantissa.value(),
    x.exponent - y.exponent,
    @mantissa_width,
  )
  @pack_trits(quotient).exact_only_if(is_exact)
}

// A root is nearer to 1 than its square is, so it can't overflow.
pub fn FloatFormat.sqrt(self, word: Word) -> Packed fails WidthMismatch | NegativeRoot {
  claim (fails WidthMismatch) == (word.width != @width())
  claim if @unpack(word) returns x {
    fails == (x.mantissa.value() < 0)
      and if succeeds { @is_root_answer(result, x.mantissa.value(), x.exponent) }
  }

  x = @unpack(word)
  root = x.sqrt(@mantissa_width)
  (packed, is_exact) = (@pack_in_range(root), is_product(x, root, root))
  proof packed_root_is_the_answer(self, packed, root, is_exact, x.mantissa.value(), x.exponent)
  packed.exact_only_if(is_exact)
}
