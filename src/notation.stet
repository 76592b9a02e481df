// How trits are written, and what can be wrong with a number's text.

import ./block { Trit }
import ./meaning { power_of_three }

// The symbols are those for -1, 0 and 1. Eight is `+0-` in signs, and `10T` in letters.
pub table Notation | symbols: Str {
  signs            | "-0+"
  letters          | "T01"
}

internal fn Notation.symbol(self, trit: Trit) -> u8 { @symbols[trit + 1] }

internal spec fn is_written_in(text: [u8], notation: Notation) -> Bool {
  match notation {
    :signs => every c in text { c is '-' | '0' | '+' }
    :letters => every c in text { c is 'T' | '0' | '1' }
  }
}

// Says whether the text is one trit or more, all in the same notation.
internal spec fn is_ternary(text: [u8]) -> Bool {
  text.size > 0 and (is_written_in(text, :signs) or is_written_in(text, :letters))
}

internal spec fn trit_of(symbol: u8) -> Int {
  match symbol {
    '-' | 'T' => -1
    '0' => 0
    else => 1
  }
}

// The number that the last symbols of a text stand for.
internal spec fn ternary_value(text: [u8], count: Int) -> Int {
  if count <= 0 or count > text.size { return 0 }
  ternary_value(text, count - 1) + trit_of(text[text.size - count]) * power_of_three(count - 1)
}

// Each case holds a byte's offset in the text, counted from 0.
pub type ParseError = missing_digit(Int) | unexpected_character(Int)

pub ParseError is Shown {
  fn text(self) -> Text {
    match self {
      :missing_digit(at) => "expected a digit at offset {at}"
      :unexpected_character(at) => "unexpected character at offset {at}"
    }
  }
}

const sign_symbols = ascii_set("-0+")
const letter_symbols = ascii_set("T01")
const zero_and_point = ascii_set("0.")
internal const decimal_digits = ascii_set("0123456789")

// A text has to keep to one notation. Otherwise "-10" would be read as -6, though its writer
// probably meant minus three. The first nonzero trit after such a sign decides which, so that an
// error blames the sign there, and in any other text blames the first byte that doesn't belong.
internal fn trit_symbols_of(text: Str) -> AsciiSet {
  first = text.skip(read_sign(text, 0).1, zero_and_point)
  if text.get(first) is some('1' | 'T') { letter_symbols } else { sign_symbols }
}

// Returns whether there's a minus sign at `at`, and where the sign ends, if there's one at all.
internal fn read_sign(text: Str, at: Size) -> (Bool, Size) {
  (text.get(at) == '-', if text.get(at) is some('-' | '+') { at + 1 } else { at })
}

// Checks that the rest of the text is one digit or more.
internal fn expect_digits(text: Str, from: Size, symbols: AsciiSet) fails ParseError {
  expect_end(text, text.skip(from, symbols))
  if from == text.size { fail :missing_digit(from) }
}

fn expect_end(text: Str, at: Size) fails ParseError {
  if at < text.size { fail :unexpected_character(at) }
}

// A float as it was written. Its value is the digits times the radix to the power of the exponent.
// An exponent that doesn't fit in an Int is given as the end of an Int's range that it passed. No
// text has enough digits to bring either end back into the range of a float or a format.
internal data Written { digits: Text, exponent: Int }

// Reads digits with an optional point, and then optionally `marker` and a decimal exponent.
internal fn read_float(text: Str, from: Size, symbols: AsciiSet, marker: Str) -> Written
    fails ParseError {
  point = text.skip(from, symbols)
  fraction = if text.get(point) == '.' { point + 1 } else { point }
  end = text.skip(fraction, symbols)
  has_exponent = text[end..].lower_ascii().starts_with(marker)
  if not has_exponent { expect_end(text, end) }

  digits = text[from..point] + text[fraction..end]
  if digits.is_empty() { fail :missing_digit(end) }
  if not has_exponent { return Written { digits, exponent: fraction - end } }

  start = end + marker.size
  (is_negative, first_digit) = read_sign(text, start)
  expect_digits(text, first_digit, decimal_digits)
  farthest = if is_negative { Int.min_value() } else { Int.max_value() }
  Written { digits, exponent: text[start..].to_int()?.checked_sub(end - fraction) else farthest }
}

// A float is written with an exponent if it would otherwise be padded by more zeros than this.
const max_padding = 9

// Puts a point in some digits, the first of which isn't 0 and is at the given place.
internal fn write_float(all_digits: Str, place: Int, marker: Str) -> Text {
  digits = all_digits.trim_chars("0")
  if place < -max_padding or place >= digits.size + max_padding {
    point = if digits.size > 1 { "." } else { "" }
    "{digits[..1]}{point}{digits[1..]}{marker}{place}"
  } else if place < 0 {
    "0." + "0".repeat(-place - 1) + digits
  } else if place + 1 < digits.size {
    "{digits[..place + 1]}.{digits[place + 1..]}"
  } else {
    digits.pad_end(place + 1, '0')
  }
}
