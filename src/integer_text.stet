// Reads and writes integers as text.

part of integer

// Reads trits in either notation, with the highest first.
pub fn Integer.parse_ternary(text: Str) -> Integer fails ParseError {
  expect_digits(text, 0, trit_symbols_of(text))
  Integer.from_symbols(text)
}

// The caller has checked that each byte is a trit in one of the notations.
internal simd fn Integer.from_symbols(symbols: [u8]) -> Integer {
  var blocks = List<Block>()
  for start in 0..symbols.size by block_size {
    end = symbols.size - start
    var row = [u8('0'); block_size], nonzero: u64 = 0, negative: u64 = 0
    row[max(0, block_size - end)..].copy_from(symbols[max(0, end - block_size)..end])
    for i in 0..block_size {
      nonzero |= if row[i] != '0' { u64(1) << i } else { 0 }
      negative |= if (row[i] == '-') | (row[i] == 'T') { u64(1) << i } else { 0 }
    }

    blocks.push(Block.from_signs(nonzero.reverse_bits(), negative.reverse_bits()))
  }

  Integer.from_blocks(blocks)
}

// Writes the trits with the highest first. Zero is "0".
pub fn Integer.ternary(self, notation: Notation = :signs) -> Text {
  @padded_ternary(max(1, @trit_count()), notation)
}

// Writes the lowest `width` trits, including any leading zeros.
internal simd fn Integer.padded_ternary(self, width: Size, notation: Notation) -> Text {
  (minus_symbol, plus_symbol) = (notation.symbol(-1), notation.symbol(1))
  var symbols = List<u8>()
  symbols.reserve(width)
  for index in reverse 0..width.ceil_div(block_size) {
    plus = @block_at(index).plus.reverse_bits()
    minus = @block_at(index).minus.reverse_bits()
    var row = [u8('0'); block_size]
    for i in 0..block_size {
      row[i] = if ((plus >> i) & 1) != 0 { plus_symbol } else { row[i] }
      row[i] = if ((minus >> i) & 1) != 0 { minus_symbol } else { row[i] }
    }

    symbols.extend(row[max(0, (index + 1) * block_size - width)..])
  }

  symbols.into_text() else panic("the symbols are ASCII")
}

// Reads an optional sign, and then any number of decimal digits.
pub fn Integer.parse_decimal(text: Str) -> Integer fails ParseError {
  // `parsed_int` and `signed_decimal` are Stet's own definitions of decimal text.
  claim fails == (parsed_int(text) is none)
  claim if succeeds { parsed_int(text) == result.value() }

  (is_negative, start) = read_sign(text, 0)
  expect_digits(text, start, decimal_digits)
  Integer.from_digits(text[start..], is_negative)
}

// The caller has checked that each byte is a decimal digit.
internal fn Integer.from_digits(digits: [u8], is_negative: Bool) -> Integer {
  spec size = value_of_digits(digits, 10)

  claim if radix.are_digits(digits) {
    result.value() == if is_negative { -size } else { size }
  }

  unsigned = Integer.from_limbs(radix.from_decimal(digits))
  if is_negative { unsigned.negate() } else { unsigned }
}

pub fn Integer.decimal(self) -> Text {
  claim result == signed_decimal(@value())

  radix.to_decimal(@to_limbs())
}

// An integer's decimal text is never refused, and gives that integer back.
pub proof fn decimal_text_reads_back(n: Integer, text: Str) {
  require text == signed_decimal(n.value())
  claim parsed_int(text) is not none
  claim if Integer.parse_decimal(text) returns back { back == n }

  int_reads_back(n.value(), 0)
  prove every other: Integer {
    if other.value() == n.value() { other == n }
  } by {
    integer_has_one_form(other, n)
  }
}

pub Integer is Shown {
  fn text(self) -> Text { @ternary() }
}
