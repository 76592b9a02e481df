// Balanced ternary arithmetic, whose digits (trits) are -1, 0 and 1.

pub module

import ./src/block

pub type Trit = block.Trit
pub type Block = block.Block
