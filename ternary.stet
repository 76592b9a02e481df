// Balanced ternary arithmetic, whose digits (trits) are -1, 0 and 1.

pub module

import ./src/block
import ./src/integer

pub type Trit = block.Trit
pub type Block = block.Block
pub type Integer = integer.Integer
