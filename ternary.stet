// Balanced ternary arithmetic, whose digits (trits) are -1, 0 and 1. It has integers of any length
// and floats of any precision, which read and write both decimal and ternary text. For a machine's
// registers, it has words of a fixed width, and float formats that pack into them.

pub module

import ./src/block
import ./src/float
import ./src/float_format
import ./src/integer
import ./src/notation
import ./src/trace
import ./src/word

// Numbers.
pub type Trit = block.Trit
pub type Block = block.Block
pub type Integer = integer.Integer
pub type Float = float.Float
pub type Precision = float.Precision
pub type Word = word.Word
pub type FloatFormat = float_format.FloatFormat

// Results.
pub type Division = integer.Division
pub type SquareRoot = integer.SquareRoot
pub type Trace = trace.Trace
pub type WordSum = word.WordSum
pub type WordPair = word.WordPair
pub type WordDivision = word.WordDivision
pub type WordTrace = trace.WordTrace
pub type Packed = float_format.Packed

// The symbols that trits are written in.
pub type Notation = notation.Notation

// Failures.
pub type DivisionByZero = integer.DivisionByZero
pub type NegativeRoot = integer.NegativeRoot
pub type ExponentOutOfRange = float.ExponentOutOfRange
pub type ParseError = notation.ParseError
pub type InvalidWidth = word.InvalidWidth
pub type DoesNotFit = word.DoesNotFit
pub type WidthMismatch = word.WidthMismatch
pub type QuotientOverflow = word.QuotientOverflow
pub type ExponentOverflow = float_format.ExponentOverflow
