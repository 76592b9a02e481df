// How trits are written, and what can be wrong with a number's text.

import ./block { Trit }

// The symbols are those for -1, 0 and 1. Eight is `+0-` in signs, and `10T` in letters.
pub table Notation | symbols: Str {
  signs            | "-0+"
  letters          | "T01"
}

internal fn Notation.symbol(self, trit: Trit) -> u8 { @symbols[trit + 1] }

// Each case holds a byte's offset in the text, counted from 0.
pub type ParseError = missing_digit(Int) | unexpected_character(Int)

pub ParseError is Shown {
  fn text(self) -> Text {
    match self {
      :missing_digit(at) => "expected a digit at offset {at}"
      :unexpected_character(at) => "unexpected character at offset {at}"
    }
  }
}

const sign_symbols = ascii_set("-0+")
const letter_symbols = ascii_set("T01")
const decimal_digits = ascii_set("0123456789")

// A text has to keep to one notation. Otherwise "-10" would be read as -6, though its writer
// probably meant minus three.
internal fn notation_of(text: Str) -> Notation {
  if text.has('1') or text.has('T') { :letters } else { :signs }
}

// Returns where the run of trits that starts at `from` ends. There has to be at least one.
internal fn skip_trits(text: Str, from: Size, notation: Notation) -> Size fails ParseError {
  match notation {
    :signs => skip_some(text, from, sign_symbols)
    :letters => skip_some(text, from, letter_symbols)
  }
}

// The same, for decimal digits.
internal fn skip_digits(text: Str, from: Size) -> Size fails ParseError {
  skip_some(text, from, decimal_digits)
}

// Returns whether there's a minus sign at `at`, and where the sign ends, if there's one at all.
internal fn read_sign(text: Str, at: Size) -> (Bool, Size) {
  (text.get(at) == '-', if text.get(at) is some('-' | '+') { at + 1 } else { at })
}

fn skip_some(text: Str, from: Size, symbols: AsciiSet) -> Size fails ParseError {
  end = text.skip(from, symbols)
  if end > from { return end }
  expect_end(text, from)
  fail :missing_digit(from)
}

internal fn expect_end(text: Str, at: Size) fails ParseError {
  if at < text.size { fail :unexpected_character(at) }
}
