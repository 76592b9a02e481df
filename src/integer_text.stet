// Reads and writes integers as text.

part of integer

// Reads trits in either notation, with the highest first.
pub fn Integer.parse_ternary(text: Str) -> Integer fails ParseError {
  claim fails == not is_ternary(text)
  claim if succeeds { result.value() == ternary_value(text, text.size) }

  expect_digits(text, 0, trit_symbols_of(text))
  Integer.from_symbols(text)
}

// The caller has checked that each byte is a trit in one of the notations.
internal simd fn Integer.from_symbols(symbols: [u8]) -> Integer {
  claim result.value() == ternary_value(symbols, symbols.size)

  var blocks = List<Block>()
  for index in 0..symbols.size.ceil_div(block_size) {
    invariant blocks.size == index and are_read_from(blocks, symbols)

    end = symbols.size - index * block_size
    var row = [u8('0'); block_size]
    row[max(0, block_size - end)..].copy_from(symbols[max(0, end - block_size)..end])
    read = block_of_row(row)
    blocks.push(read)
  }

  proof value_is_a_run(blocks, symbols.size)
  proof symbols_are_a_run(blocks, symbols, symbols.size)
  Integer.from_blocks(blocks)
}

// A row has a block's symbols, with the highest first.
inline fn block_of_row(row: [u8; block_size]) -> Block {
  claim is_row_of(row, result)

  var nonzero: u64 = 0, negative: u64 = 0
  for i in 0..block_size {
    invariant every k in 0..block_size { has_bit(nonzero, k) == (k < i and row[k] != '0') }
    invariant every k in 0..block_size { has_bit(negative, k) == (k < i and row[k] is '-' | 'T') }

    nonzero |= if row[i] != '0' { u64(1) << i } else { 0 }
    negative |= if (row[i] == '-') | (row[i] == 'T') { u64(1) << i } else { 0 }
  }

  proof reversed_signs_give_trits(nonzero, negative)
  Block.from_signs(nonzero.reverse_bits(), negative.reverse_bits())
}

// Writes the trits with the highest first. Zero is "0".
pub fn Integer.ternary(self, notation: Notation = :signs) -> Text {
  claim is_ternary(result) and ternary_value(result, result.size) == @value()
  claim result.size == max(1, length_of(@value())) and is_written_in(result, notation)

  text = @padded_ternary(max(1, @trit_count()), notation)
  proof symbols_spell_the_number(self, text, notation)
  text
}

// Writes the lowest `width` trits, including any leading zeros.
internal simd fn Integer.padded_ternary(self, width: Size, notation: Notation) -> Text {
  claim result.size == width and are_written_from(result, @blocks, width, notation)

  var symbols = List<u8>()
  symbols.reserve(width)
  for index in reverse 0..width.ceil_div(block_size) {
    invariant symbols.size == max(0, width - index * block_size)

    row = row_of_block(@block_at(index), notation)
    symbols.extend(row[max(0, (index + 1) * block_size - width)..])
  }

  symbols.into_text() else panic("the symbols are ASCII")
}

inline fn row_of_block(trits: Block, notation: Notation) -> [u8; block_size] {
  claim every i in 0..block_size { result[i] == notation.symbol(trits.trit(block_size - 1 - i)) }

  (minus_symbol, plus_symbol) = (notation.symbol(-1), notation.symbol(1))
  (plus, minus) = (trits.plus.reverse_bits(), trits.minus.reverse_bits())
  var row = [u8('0'); block_size]
  for i in 0..block_size {
    proof reversed_masks_give_trit(trits, i)
    row[i] = if ((plus >> i) & 1) != 0 { plus_symbol } else { row[i] }
    row[i] = if ((minus >> i) & 1) != 0 { minus_symbol } else { row[i] }
  }

  row
}

// Reads an optional sign, and then any number of decimal digits.
pub fn Integer.parse_decimal(text: Str) -> Integer fails ParseError {
  // `parsed_int` and `signed_decimal` are Stet's own definitions of decimal text.
  claim fails == (parsed_int(text) is none)
  claim if succeeds { parsed_int(text) == result.value() }

  (is_negative, start) = read_sign(text, 0)
  expect_digits(text, start, decimal_digits)
  Integer.from_digits(text[start..], is_negative)
}

// The caller has checked that each byte is a decimal digit.
internal fn Integer.from_digits(digits: [u8], is_negative: Bool) -> Integer {
  spec size = value_of_digits(digits, 10)

  claim if radix.are_digits(digits) {
    result.value() == if is_negative { -size } else { size }
  }

  unsigned = Integer.from_limbs(radix.from_decimal(digits))
  if is_negative { unsigned.negate() } else { unsigned }
}

pub fn Integer.decimal(self) -> Text {
  claim result == signed_decimal(@value())

  radix.to_decimal(@to_limbs())
}

// An integer's decimal text is never refused, and gives that integer back.
pub proof fn decimal_text_reads_back(n: Integer, text: Str) {
  require text == signed_decimal(n.value())
  claim parsed_int(text) is not none
  claim if Integer.parse_decimal(text) returns back { back == n }

  prove every other: Integer {
    if other.value() == n.value() { other == n }
  } by {
    integer_has_one_form(other, n)
  }
}

pub Integer is Shown {
  fn text(self) -> Text { @ternary() }
}
