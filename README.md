# ternary
Balanced ternary arithmetic for Stet programs: integers of any length and floats of any precision, whose digits (*trits*) are -1, 0 and 1. Each block of 64 trits is two bit masks, one for the positive trits and one for the negative, and one machine addition resolves all of a block's carries.

Add it to your project with `stet add PATH_TO_THIS_FOLDER hobby/ternary`, and then:

```stet
import hobby/ternary { Float, Integer, Trace }

fn main() {
  a = Integer.parse_decimal("11")
  b = Integer.parse_ternary("++")
  Console.print("{a} times {b} is {a.multiply(b).decimal()}")  // ++- times ++ is 44

  division = a.divide(b)
  Console.print("{division.quotient.decimal()} rest {division.remainder.decimal()}")  // 3 rest -1

  root = Float.from_int(2).sqrt(9)  // Nine trits.
  Console.print("{root} is about {root.decimal(4)}")  // +.++-+-- is about 1.414
  Console.print("{root.round(3)}")  // +.++

  Console.print("{Trace.of_sum(a, b)}")
  // carry ++..
  // left   ++-
  // right   ++
  // sum   +--0
}
```

For a longer tour, build the demo with `stet build demo/main.stet -o tmp/demo`, and run `tmp/demo` or `tmp/demo 100 -7`.

## Integer
| Call | What it does |
|-|-|
| `zero`, `from_int`, `from_trits`, `from_blocks` | Make one. The lowest trit or block comes first, and `Block.from_masks` makes a block. |
| `parse_decimal`, `parse_ternary`, `decimal`, `ternary` | Read and write text. |
| `add`, `subtract`, `multiply`, `negate`, `abs` | These are exact. |
| `divide` | Gives the `quotient` with the `remainder` of smallest magnitude. A tie goes toward zero. |
| `sqrt_nearest`, `sqrt_floor` | Give a `root` and its `remainder`. |
| `shift_left`, `shift_right` | Multiply or divide by a power of three. Dropping trits rounds to nearest. |
| `wrap(width)` | Keeps the low trits, as your machine's register would. |
| `trit(place)`, `trit_count`, `trailing_zeros`, `blocks` | Look at the trits, or at each block's `plus` and `minus` masks. |
| `==`, `compare`, `sign`, `is_zero`, `to_int` | Compare and convert. |

`Trace.of_sum` and `Trace.of_difference` give the `carries` beside the `sum`, and `layout` draws them.

## Float
A float is `mantissa` × 3^`exponent`. Each call that rounds takes the number of trits to keep as its last argument. It gives the exact answer with the rest dropped, which is within half of the last place.

| Call | What it does |
|-|-|
| `new(mantissa, exponent)`, `zero`, `from_int`, `from_integer` | Make one exactly. |
| `add`, `subtract`, `multiply`, `divide`, `sqrt`, `round`, `parse_decimal` | These round. |
| `parse_ternary`, `ternary`, `negate`, `abs` | These are exact. |
| `decimal(digits)` | Writes the nearest decimal with that many significant digits. |
| `to_integer(width)` | Gives the nearest integer, or none if it has more than `width` trits. |
| `==`, `compare`, `sign`, `is_zero` | Compare. |

## Text and failures
Trits are written `+0-`, or `10T` if you pass `:letters`, and either is read. A float may have a point and a decimal exponent, as in `+.0-*3^-40`, or `6.02e23` in decimal. In a string, `{x}` shows a number's trits.

A call can fail with `ParseError`, `DivisionByZero`, `NegativeRoot` or `ExponentOutOfRange`. The last means that the place of a float's leading trit doesn't fit in 39 trits, which is about ±2 × 10^18. Otherwise only memory limits a length or a precision.

## Speed
These are from bench/main.stet, on one core of a recent x86-64 server. Dividends and the numbers under a root are twice as long.

| Trits | Add | Multiply | Divide | Square root | To decimal |
|-:|-:|-:|-:|-:|-:|
| 27 | 13 ns | 55 ns | 60 ns | 80 ns | 50 ns |
| 243 | 25 ns | 260 ns | 670 ns | 1.8 µs | 850 ns |
| 10,000 | 0.6 µs | 60 µs | 100 µs | 90 µs | 80 µs |
| 1,000,000 | 60 µs | 7 ms | 33 ms | 36 ms | 37 ms |

## What's proved, and what's tested
Proved, for every call that returns:
- No trit is ever both positive and negative, and no integer has a leading block of zeros.
- Negating an integer swaps the masks of each block, and that negates its value.
- Sums and differences of integers are exact, at any length.
- In each of a block's 64 columns, the adder's digit and carry follow the schoolbook rule.

The rest is only tested: products, division and its ties, square roots, shifts, comparison, conversions and text (including the round trip through decimal), all of Float, and how a trace gathers and draws the adder's carries. The tests compare them with binary big integers and exact fractions, and test/long_numbers.stet checks the main operations at two million trits.

Indexes and overflows that aren't proved safe are checked at run time. It isn't proved that every call ends.
