# ternary
Balanced ternary arithmetic for Stet programs: integers of any length and floats of any precision, whose digits (*trits*) are -1, 0 and 1. Each block of 64 trits is two bit masks, one for the positive trits and one for the negative, and one machine addition resolves all of a block's carries.

Add it to your project with `stet add PATH_TO_THIS_FOLDER hobby/ternary`, and then:

```stet
import hobby/ternary { Float, Integer, Trace }

fn main() {
  a = Integer.parse_decimal("11")
  b = Integer.parse_ternary("++")
  Console.print("{a} times {b} is {a.multiply(b).decimal()}")  // ++- times ++ is 44

  division = a.divide(b)
  Console.print("{division.quotient.decimal()} rest {division.remainder.decimal()}")  // 3 rest -1

  root = Float.from_int(2).sqrt(9)  // Nine trits.
  Console.print("{root} is about {root.decimal(4)}")  // +.++-+-- is about 1.414
  Console.print("{root.round(3)}")  // +.++

  Console.print("{Trace.of_sum(a, b)}")
  // carry ++..
  // left   ++-
  // right   ++
  // sum   +--0
}
```

For a longer tour, build the demo with `stet build demo/main.stet -o tmp/demo`, and run `tmp/demo` or `tmp/demo 100 -7`.

## Integer
| Call | What it does |
|-|-|
| `zero`, `from_int`, `from_trits`, `from_blocks` | Make one. The lowest trit or block comes first, and `Block.from_masks` makes a block. |
| `parse_decimal`, `parse_ternary`, `decimal`, `ternary` | Read and write text. |
| `add`, `subtract`, `multiply`, `negate`, `abs` | These are exact. |
| `divide` | Gives the `quotient` with the `remainder` of smallest magnitude. A tie goes toward zero. |
| `sqrt_nearest`, `sqrt_floor` | Give a `root` and its `remainder`. |
| `shift_left`, `shift_right` | Multiply or divide by a power of three. Dropping trits rounds to nearest. |
| `wrap(width)` | Keeps the low trits, as your machine's register would. |
| `trit(place)`, `trit_count`, `trailing_zeros`, `blocks` | Look at the trits, or at each block's `plus` and `minus` masks. |
| `==`, `compare`, `sign`, `is_zero`, `to_int` | Compare and convert. |

`Trace.of_sum` and `Trace.of_difference` give the `carries` beside the `sum`, and `layout` draws them.

## Float
A float is `mantissa` × 3^`exponent`. Each call that rounds takes the number of trits to keep as its last argument. It gives the exact answer with the rest dropped, which is within half of the last place.

| Call | What it does |
|-|-|
| `new(mantissa, exponent)`, `zero`, `from_int`, `from_integer` | Make one exactly. |
| `add`, `subtract`, `multiply`, `divide`, `sqrt`, `round`, `parse_decimal` | These round. |
| `parse_ternary`, `ternary`, `negate`, `abs` | These are exact. |
| `decimal(digits)` | Writes the nearest decimal with that many significant digits. |
| `to_integer(width)` | Gives the nearest integer, or none if it has more than `width` trits. |
| `==`, `compare`, `sign`, `is_zero` | Compare. |

## Text and failures
Trits are written `+0-`, or `10T` if you pass `:letters`, and either is read. A float may have a point and a decimal exponent, as in `+.0-*3^-40`, or `6.02e23` in decimal. In a string, `{x}` shows a number's trits.

A call can fail with `ParseError`, `DivisionByZero`, `NegativeRoot` or `ExponentOutOfRange`. The last means that the place of a float's leading trit doesn't fit in 39 trits, which is about ±2 × 10^18. Otherwise only memory limits a length or a precision. A float's `divide`, `sqrt`, `parse_decimal` and `decimal` work out every digit that's asked for, even if a nonzero answer turns out to be shorter.

## Speed
These are from bench/main.stet, on one core of a recent x86-64 server. Dividends and the numbers under a root are twice as long.

| Trits | Add | Multiply | Divide | Square root | To decimal |
|-:|-:|-:|-:|-:|-:|
| 27 | 13 ns | 55 ns | 60 ns | 80 ns | 50 ns |
| 243 | 25 ns | 260 ns | 670 ns | 1.8 µs | 850 ns |
| 10,000 | 0.6 µs | 60 µs | 100 µs | 90 µs | 80 µs |
| 1,000,000 | 60 µs | 7 ms | 33 ms | 36 ms | 37 ms |

## What's proved, and what's tested
The proofs are for numbers of any length, and cover every call that returns or fails. They compare the results with ordinary whole numbers, in the words of src/meaning.stet. `stet prove --list-claims` lists them.

Proved of integers:
- No trit is ever both positive and negative, and negation only swaps each block's masks. A value has one form, so `==` compares values.
- Sums, differences and products are exact, including the long products that go through transforms. So are `negate`, `abs`, `shift_left`, `compare`, `sign`, `trit_count`, `trailing_zeros`, and the conversions from trits or blocks and to and from `Int`.
- Division leaves the smallest remainder, a tie goes toward zero, and only a divisor of zero is refused.
- Square roots round down or to nearest, with an exact remainder, and only a negative number is refused.
- `shift_right` rounds to nearest. `wrap` gives the number of that width that differs by a multiple of 3^width.
- Decimal and ternary text spell the number's value, and ternary text is in the notation that was asked for. Every well-formed text is read as its value and any other is refused, so an integer comes back unchanged from either.
- A trace's sum is the real sum, and each of its columns follows the schoolbook rule, which only the real carries do.

Proved of floats:
- A value has one form, and the place of its leading trit always fits in 39 trits.
- Negation only swaps the mantissa's masks. `new`, `from_int`, `from_integer`, `abs`, `sign` and `compare` are exact, and `to_integer` gives the nearest integer.
- `round`, `add`, `subtract`, `multiply`, `divide` and `sqrt` give the multiple of the last place kept that's nearest to the exact answer. A quotient's tie goes toward zero.
- `new`, `add`, `subtract`, `multiply` and `divide` fail just when the exact answer is out of range, or the divisor is zero. `sqrt` fails just for a negative number.
- The step that scales by a power of ten, for decimal text, rounds to nearest.

Only tested:
- A float's text, in both bases: reading its parts, choosing how many digits to work out, and placing the point. So a float's round trips are only tested too.
- The offset in a `ParseError`, and how `layout` draws a trace.
- How close the first estimate of a quotient or a root is. The proved code corrects it, so a poor one would be slow or would panic, but couldn't give a wrong answer.
- That calls end, and don't panic. Indexes and overflows that aren't proved safe are checked at run time.

The tests compare the package with binary big integers and exact fractions, and test/long_numbers.stet checks the main operations, with ties and the edges of roots, at two million trits.
