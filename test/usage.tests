// Uses the package as another program would, through its public names alone.

import ternary {
  Block, DivisionByZero, DoesNotFit, ExponentOutOfRange, ExponentOverflow, Float, FloatFormat,
  Integer, InvalidWidth, NegativeRoot, Packed, ParseError, QuotientOverflow, Trace, WidthMismatch,
  Word, WordTrace,
}

test "a caller can see the masks, and that negation swaps them" {
  eight = Integer.from_int(8)
  expect Block.from_masks(0b100, 0b001) == eight.blocks[0]
  expect Block.from_masks(0b001, 0b100) == eight.negate().blocks[0]
}

expect Trace.of_sum(Integer.from_int(11), Integer.from_int(4)).carries.ternary() == "++00"
expect Integer.from_int(1).divide(Integer.zero()) fails DivisionByZero {}
expect Integer.parse_decimal("1.5") fails ParseError.unexpected_character(1)

// Carries out one instruction, such as "div 00+ 000 0+-", and names the trap if it fails.
fn execute(line: Str) -> Text {
  {
    parts = line.words().list()
    words = parts[1..].map(text => Word.parse_ternary(text))
    match parts[0] {
      "narrow" => "{Word(words[0].value, 2)}"
      "split" => "{words[0].split(2).high}"
      "add" => "{WordTrace.of_sum(words[0], words[1]).sum}"
      "div" => "{Word.divide(words[0], words[1], words[2]).quotient}"
      "fmul" => "{FloatFormat(2, 3).multiply(words[0], words[1]).word}"
      else => "{FloatFormat(2, 3).sqrt(words[0]).word}"
    }
  } catch e {
    match e {
      ParseError(_) => "bad text"
      InvalidWidth(_) => "bad width"
      WidthMismatch(_) => "wrong width"
      DoesNotFit(_) => "too long"
      DivisionByZero(_) => "zero divisor"
      QuotientOverflow(_) => "divide overflow"
      ExponentOverflow(_) => "float overflow"
      NegativeRoot(_) => "negative root"
    }
  }
}

test "a caller can catch each failure, and tell them apart" {
  (line, outcome) = each(
    ("div 00+ 000 0+-", "+++"),
    ("narrow +-10", "bad text"),
    ("split +-", "bad width"),
    ("add 0+ 00+", "wrong width"),
    ("narrow +00", "too long"),
    ("div 00+ 000 000", "zero divisor"),
    ("div 00+ 00+ 0+-", "divide overflow"),
    ("fmul +++++ +++++", "float overflow"),
    ("fsqrt 00-00", "negative root"),
  )

  expect execute(line) == outcome
}

test "each failure says what went wrong" {
  expect "{DivisionByZero {}}" == "division by zero"
  expect "{NegativeRoot {}}" == "square root of a negative number"
  expect "{ExponentOutOfRange {}}" == "the exponent doesn't fit in 39 trits"
  expect "{DoesNotFit {}}" == "the value doesn't fit in the word"
  expect "{QuotientOverflow {}}" == "the quotient doesn't fit in a word"
  expect "{ExponentOverflow {}}" == "the value is too large for the format's exponent"
}

expect FloatFormat(2, 3).pack(Float.from_int(14))
  == Packed { word: Word.parse_ternary("+0+--"), is_exact: false }

expect FloatFormat(2, 3).parse_decimal("1.2e1")
  == Packed { word: Word.parse_ternary("+-++0"), is_exact: true }
