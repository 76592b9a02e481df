import ./float { ExponentOutOfRange, Float }
import ./float_format { ExponentOverflow, FloatFormat }
import ./integer { Integer }
import ./word { InvalidWidth }

type Reader = ternary_integer | ternary_float | decimal_integer | decimal_float | decimal_format

fn Reader.error_in(self, text: Str) -> ParseError? {
  {
    match self {
      :ternary_integer => _ = Integer.parse_ternary(text)
      :ternary_float => _ = Float.parse_ternary(text)
      :decimal_integer => _ = Integer.parse_decimal(text)
      :decimal_float => _ = Float.parse_decimal(text, 9)
      :decimal_format => _ = FloatFormat(2, 3).parse_decimal(text)
    }
  } catch e {
    match e {
      ParseError(error) => return error
      ExponentOutOfRange(_) | ExponentOverflow(_) => {}
      InvalidWidth(_) => panic("the format is valid")
    }
  }

  none
}

// Any text that has no mistake so far is complete once it has another digit.
fn Reader.can_start_with(self, text: Str) -> Bool { @error_in(text + "0") is none }

// "-10" could start a text in signs, but its writer more likely put a sign in front of letters.
fn has_sign_before_letters(text: Str) -> Bool {
  text.get(0) is some('-' | '+') and text[1..].trim_chars(ascii_set("0.")).get(0) is some('1' | 'T')
}

fn expect_first_mistake_is_blamed(reader: Reader, text: Str) {
  match reader.error_in(text) {
    none => {}
    some(:missing_digit(at)) => {
      expect reader.error_in(text[..at]) is not none and reader.can_start_with(text[..at])
    }
    some(:unexpected_character(at)) => {
      if reader is :ternary_integer | :ternary_float and has_sign_before_letters(text) {
        expect at == 0
      } else {
        expect reader.can_start_with(text[..at])
        expect not reader.can_start_with(text[..at] + text[at..].char_list()[0].text())
      }
    }
  }
}

table Piece | symbols: Str {
  plus      | "+"
  minus     | "-"
  zero      | "0"
  one       | "1"
  minus_one | "T"
  seven     | "7"
  point     | "."
  tens      | "e"
  threes    | "*3^"
  star      | "*"
  stray     | "é"
}

test "an error blames the first byte that's wrong" (reader: Reader, pieces: List<Piece>) {
  expect_first_mistake_is_blamed(reader, pieces.map(piece => piece.symbols).join(""))
}

fn is_made_of(text: Str, symbols: Str) -> Bool {
  not text.is_empty() and text.bytes.all(byte => symbols.bytes.has(byte))
}

fn is_signed(text: Str, is_right: fn(Str) -> Bool) -> Bool {
  is_right(if text.get(0) is some('-' | '+') { text[1..] } else { text })
}

fn is_float(text: Str, symbols: Str, marker: Str) -> Bool {
  (number, exponent) = text.cut_text(marker)
  (whole, fraction) = number.cut('.')
  is_made_of(whole + (fraction else ""), symbols)
    and is_signed(exponent else "0", digits => is_made_of(digits, "0123456789"))
}

fn expect_only_floats_are_read(text: Str) {
  expect (Reader.ternary_float.error_in(text) is none)
    == (is_float(text, "-0+", "*3^") or is_float(text, "T01", "*3^"))
  expect (Reader.decimal_float.error_in(text) is none)
    == is_signed(text.replace("E", "e"), unsigned => is_float(unsigned, "0123456789", "e"))
  expect Reader.decimal_format.error_in(text) == Reader.decimal_float.error_in(text)
}

test "a float's text is read just if it's well formed" (pieces: List<Piece>) {
  expect_only_floats_are_read(pieces.map(piece => piece.symbols).join(""))
}

test "a float's text with any one byte changed or added is read just if it's well formed" {
  text = each("+0.-0*3^-12", "10.T*3^12", "-12.50e+12", "125")
  for at in 0..text.size {
    for byte in 0..128 {
      for rest in [text[at..], text[at + 1..]] {
        expect_only_floats_are_read("{text[..at]}{Char(u8(byte))}{rest}")
      }
    }
  }
}

expect "{ParseError.missing_digit(2)}" == "expected a digit at offset 2"
expect "{ParseError.unexpected_character(2)}" == "unexpected character at offset 2"
