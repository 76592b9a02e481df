// Balanced ternary arithmetic, whose digits (trits) are -1, 0 and 1.

pub module

import ./src/block
import ./src/float
import ./src/integer
import ./src/notation
import ./src/trace

pub type Trit = block.Trit
pub type Block = block.Block
pub type Integer = integer.Integer
pub type Notation = notation.Notation
pub type ParseError = notation.ParseError
pub type Division = integer.Division
pub type DivisionByZero = integer.DivisionByZero
pub type SquareRoot = integer.SquareRoot
pub type NegativeRoot = integer.NegativeRoot
pub type Trace = trace.Trace
pub type Float = float.Float
pub type Precision = float.Precision
pub type ExponentOutOfRange = float.ExponentOutOfRange
