// What's proved of a format across several calls, such as a round trip.

part of float_format

// A packed word is never refused, and comes back unchanged from unpacking and packing again.
pub proof fn packed_word_comes_back(format: FloatFormat, word: Word) {
  require format.is_packed(word)
  claim if format.unpack(word) returns x {
    not format.is_too_large(x.mantissa.value(), 1, x.exponent)
  }

  claim if format.pack(format.unpack(word)) returns back { back.word == word and back.is_exact }

  if format.unpack(word) returns x {
    unpacking_keeps_place(format, word, x)
    exact_answer_is_packed(format, x, x.mantissa.value(), x.exponent)
    prove every back: Packed {
      if format.is_packing(back, x) { back.word == word and back.is_exact }
    } by {
      same_fields_same_word(format, back.word, word)
    }
  }
}

// A whole number's decimal text gives the same result as packing it, or fails as that does.
pub proof fn whole_number_reads_as_it_packs(format: FloatFormat, n: Integer, text: Str) {
  require parsed_int(text) == n.value()
  claim if Float.from_integer(n) returns x and format.parse_decimal(text) returns read {
    not format.is_too_large(x.mantissa.value(), 1, x.exponent)
      and if format.pack(x) returns packed { read == packed }
  }

  claim if Float.from_integer(n) returns x and format.parse_decimal(text) fails {
    format.is_too_large(x.mantissa.value(), 1, x.exponent)
  }

  if Float.from_integer(n) returns x {
    exact_answer_is_packed(format, x, n.value(), 0)
    exact_answer_is_packed(format, x, x.mantissa.value(), x.exponent)
  }

  equal_fractions_pack_alike(format, n.value(), 1, n.value(), 1)
}

spec fn are_equal_decimals(a: DecimalNumber, b: DecimalNumber) -> Bool {
  a.numerator() * b.denominator() == b.numerator() * a.denominator()
}

// Two texts whose digits and exponents make the same number give the same result, or both fail.
pub proof fn spelling_makes_no_difference(format: FloatFormat, text: Str, other: Str) {
  claim if DecimalNumber.parse(text) returns a
      and DecimalNumber.parse(other) returns b
      and format.parse_decimal(text) returns packed
      and format.parse_decimal(other) returns again {
    if are_equal_decimals(a, b) { again == packed }
  }

  claim if DecimalNumber.parse(text) returns a
      and DecimalNumber.parse(other) returns b
      and format.parse_decimal(text) succeeds
      and format.parse_decimal(other) fails {
    not are_equal_decimals(a, b)
  }

  if DecimalNumber.parse(text) returns a and DecimalNumber.parse(other) returns b {
    equal_fractions_pack_alike(
      format,
      a.numerator(),
      a.denominator(),
      b.numerator(),
      b.denominator(),
    )
  }
}
