# ternary
This Stet package is for hobbyists who design imaginary ternary computers, and need arithmetic that behaves as their machines would. It works in balanced ternary, whose digits are -1, 0 and 1. They're called *trits*, and are written `-`, `0` and `+`, so eight is `+0-`, which is 9 + 0 − 1.

It has four main types:
- An `Integer` is a whole number of any length.
- A `Float` keeps as many trits as you ask for.
- A `Word` has a fixed number of trits, as a register does.
- A `FloatFormat` packs floats into words.

The answers of its arithmetic are proved right. Most of a float's text handling is only tested, and so are speed and the absence of panics. [The full account](#whats-proved-and-whats-only-tested) is near the end.

## Getting started
Add the package to your project with `stet add PATH_TO_THIS_FOLDER hobby/ternary`. Then read numbers from decimal or ternary text, call their methods, and print the answers. In a string, `{x}` shows a number's trits. The comments in each example show what it prints.

```stet
import hobby/ternary { Float, Integer, Trace }

fn main() {
  a = Integer.parse_decimal("11")
  b = Integer.parse_ternary("++")
  Console.print("{a} times {b} is {a.multiply(b).decimal()}")  // ++- times ++ is 44

  division = a.divide(b)
  Console.print("{division.quotient.decimal()} rest {division.remainder.decimal()}")  // 3 rest -1

  root = Float.from_int(2).sqrt(9)  // Nine trits.
  Console.print("{root} is about {root.decimal(4)}")  // +.++-+-- is about 1.414
  Console.print("{root.round(3)}")  // +.++

  Console.print("{Trace.of_sum(a, b)}")
  // carry ++..
  // left   ++-
  // right   ++
  // sum   +--0
}
```

For a longer tour, build the demo with `stet build demo/main.stet -o tmp/demo`, and run `tmp/demo` or `tmp/demo 100 -7`.

## A small machine
To model a computer, keep its registers and memory in words, and carry out each instruction with their methods. This one has an accumulator and words of six trits. An instruction is a two-trit operation above a four-trit address.

```stet
import hobby/ternary { Float, FloatFormat, Word }

// Works out 5 × 4 × 3 × 2 × 1.
const program: List<Text> = [
  "0+0+0-",  // 0: load the product
  "+00+00",  // 1: multiply by the count
  "0-0+0-",  // 2: store the product
  "0+0+00",  // 3: load the count
  "-00+0+",  // 4: subtract one
  "0-0+00",  // 5: store the count
  "++0000",  // 6: jump to 0 if it's positive
  "000+0-",  // 7: halt, and give the product
  "00000+",  // 8: the product
  "000+--",  // 9: the count
  "00000+",  // 10: one
]

data BadInstruction {}

fn run(take memory: List<Word>) -> Word {
  var accumulator = Word.parse_ternary("000000"), next = 0
  loop {
    fields = memory[next].split(4)
    address = fields.low.value.to_int() else fail BadInstruction {}
    next += 1
    match fields.high.ternary() {
      "0+" => accumulator = memory[address]
      "0-" => memory[address] = accumulator
      "+0" => accumulator = accumulator.multiply(memory[address]).low
      "-0" => accumulator = accumulator.subtract(memory[address]).word
      "++" => if accumulator.value.sign() > 0 { next = address }
      "00" => return memory[address]
      else => fail BadInstruction {}
    }
  }
}

fn main() {
  product = run(program.map(text => Word.parse_ternary(text)))
  Console.print("{product} is {product.value.decimal()}")  // 0++++0 is 120

  // Its floats have the same width: two trits of exponent, and four of mantissa.
  format = FloatFormat(2, 4)
  packed = format.pack(Float.from_integer(product.value))
  Console.print("{packed.word}, exact: {packed.is_exact}")  // ++++++, exact: true
  root = format.sqrt(packed.word)
  Console.print("{format.unpack(root.word).decimal(4)}, exact: {root.is_exact}")  // 11, exact: false
}
```

## Integer
An integer is stored in blocks of 64 trits. Each block is two bit masks, one for the positive trits and one for the negative, and one machine addition resolves all of a block's carries.

| Call | What it does |
|-|-|
| `zero`, `from_int`, `from_trits`, `from_blocks` | Make one. The lowest trit or block comes first, and `Block.from_masks` makes a block. |
| `parse_decimal`, `parse_ternary`, `decimal`, `ternary` | Read and write text. |
| `add`, `subtract`, `multiply`, `negate`, `abs` | These are exact. |
| `divide` | Gives the `quotient` with the `remainder` of smallest magnitude. A tie goes toward zero. |
| `sqrt_nearest`, `sqrt_floor` | Give a `root` and its `remainder`. |
| `shift_left`, `shift_right` | Multiply or divide by a power of three. Dropping trits rounds to nearest. |
| `wrap(width)` | Keeps the low trits, as your machine's register would. |
| `trit(place)`, `trit_count`, `trailing_zeros`, `blocks` | Look at the trits, or at each block's `plus` and `minus` masks. |
| `==`, `compare`, `sign`, `is_zero`, `to_int` | Compare and convert. |

`Trace.of_sum` and `Trace.of_difference` give the `carries` beside the `sum`, and `layout` draws them.

## Float
A float is `mantissa` × 3^`exponent`. Each call that rounds takes the number of trits to keep as its last argument. It gives the exact answer with the rest dropped, which is within half of the last place. That isn't always the nearest float of that length: 5 is `+--`, so at one trit it's 9, though 3 is nearer. It only happens when the trits kept are `+--…-` or their negation. A tie goes toward zero.

| Call | What it does |
|-|-|
| `new(mantissa, exponent)`, `zero`, `from_int`, `from_integer` | Make one exactly. |
| `add`, `subtract`, `multiply`, `divide`, `sqrt`, `round`, `parse_decimal` | These round. |
| `parse_ternary`, `ternary`, `negate`, `abs` | These are exact. |
| `decimal(digits)` | Writes the nearest decimal with that many significant digits. |
| `to_integer(width)` | Gives the nearest integer, or none if it has more than `width` trits. |
| `==`, `compare`, `sign`, `is_zero` | Compare. |

## Word
A word has a `width`, and an Integer `value` that fits it. Two words are equal when both are. Arithmetic and logic refuse operands of different widths.

| Call | What it does |
|-|-|
| `new(value, width)`, `wrap(value, width)` | Make one exactly, or from the value's low trits. |
| `parse_ternary`, `ternary` | Read and write every trit. The text's length is the width. |
| `add`, `subtract` | Take a `carry` trit, which is 0 by default, and give a `word` and a `carry`: a ± b + carry in = word + carry out × 3^width. |
| `multiply` | Gives a `high` and a `low` word. |
| `Word.divide(high, low, divisor)` | Gives `quotient` and `remainder` words, by the rule for integers. |
| `shift`, `rotate` | Take any count, and a positive one goes left. A shift fills with zeros. |
| `negate`, `tritwise_min`, `tritwise_max`, `tritwise_product` | Work trit by trit. |
| `high.join(low)`, `split(low_width)` | Join any two words, or split one into `high` and `low`. |

`WordTrace.of_sum` and `WordTrace.of_difference` take a carry in too. Their row of carries has the carry out first and the carry in last. Only sums and differences have traces.

```stet
import hobby/ternary { Word, WordTrace }

fn main() {
  (a, b) = (Word.parse_ternary("+0+"), Word.parse_ternary("+0-"))
  Console.print("{WordTrace.of_sum(a, b, carry: -1)}")
  // carry +..-
  // left   +0+
  // right  +0-
  // sum    -0-
}
```

## FloatFormat
`FloatFormat(E, M)` has an exponent of E trits above a mantissa of M trits. Its words have E + M trits, and stand for mantissa × 3^(exponent − M + 1).

| Call | What it does |
|-|-|
| `unpack(word)` | Gives the word's exact Float, even if its mantissa begins with zeros. |
| `pack(float)` | Puts the leading trit at the top of the mantissa and its place in the exponent, and drops the trits that don't fit. |
| `parse_decimal(text)` | Reads the same texts as a float's `parse_decimal`, and gives the number that they spell, packed. A tie goes toward zero. It fails only for a bad text or an overflow, whatever the text's exponent is. |
| `add`, `subtract`, `multiply`, `divide`, `sqrt` | Take words, and give the exact answer, packed. A tie goes toward zero. |
| `width()`, `exponent_width`, `mantissa_width` | Give its widths. |

Packing, reading and arithmetic give a `word`, and `is_exact` says whether it equals the exact answer. A place that's too high for the exponent is an overflow. For one that's too low, the exponent stays at its lowest and the mantissa begins with zeros, so a tiny value can become zero. Zero always packs as all zeros.

## Text
Trits are written `+0-`, or `10T` if you pass `:letters`, and either is read. A float may have a point and a decimal exponent, as in `+.0-*3^-40`, or `6.02e23` in decimal. NOTES.md has the finer rules.

## Failures
A caller can catch each of these. The last five come only from words and formats.

| Failure | When |
|-|-|
| `ParseError` | A text isn't a well-formed number. |
| `DivisionByZero` | The divisor is zero. |
| `NegativeRoot` | The number under a square root is negative. |
| `ExponentOutOfRange` | A float is too large or too small. Only a format turns a tiny value into zero. |
| `InvalidWidth` | A word or a format can't have that width, or a split would leave a part empty. |
| `WidthMismatch` | A word's width isn't the other operand's, or the format's. |
| `DoesNotFit` | `Word.new` is given a value with too many trits. |
| `QuotientOverflow` | The quotient of `Word.divide` doesn't fit in a word. |
| `ExponentOverflow` | An answer's place is too high for the format's exponent. |

## Limits on size and time
These are the limits on size. Otherwise only memory limits a length or a precision.
- The place of a float's leading trit has to fit in 39 trits, which is about ±2 × 10^18.
- A precision or a word's width is from 1 to 2^56, which Stet calls `Size.largest()`.
- A join, product or trace of words panics if it would be wider than that. A product is twice as wide as its operands, and a trace's carries are one trit wider. Division works at every width, so long as memory holds the dividend's value.
- A format's exponent has from 1 to 38 trits. Its mantissa has one or more, and the two together have at most 2^56.

Time and memory mostly depend on how many trits a call has to work out.
- A huge precision means "keep every digit". If the exact answer fits, time and memory depend on its length and the input's. An answer that doesn't end, such as 1 / 2, is worked out to the full precision, and stops the program if memory doesn't hold it.
- A float that's out of range is refused as quickly at a huge precision as at a small one. Likewise, a decimal that overflows a format or becomes zero in it takes no longer for a huge mantissa than for a narrow one.
- For words and formats, time and memory depend on the widths, and never on how large a count or an exponent is.
- The exception is a format's `parse_decimal`. It also depends on the text's length, and takes a few multiplications at the mantissa's width for each digit of the exponent. So `1e300000000000000000` takes about 30 µs with M = 27, and 11 ms with M = 10,000.

These times for integers are from bench/main.stet, on one core of a recent x86-64 server. Dividends and the numbers under a root are twice as long.

| Trits | Add | Multiply | Divide | Square root | To decimal |
|-:|-:|-:|-:|-:|-:|
| 27 | 13 ns | 55 ns | 60 ns | 80 ns | 50 ns |
| 243 | 25 ns | 260 ns | 670 ns | 1.8 µs | 850 ns |
| 10,000 | 0.6 µs | 60 µs | 100 µs | 90 µs | 80 µs |
| 1,000,000 | 60 µs | 7 ms | 33 ms | 36 ms | 37 ms |

## What's proved, and what's only tested
In short, whenever arithmetic on integers, floats, words or formats gives an answer, that answer is proved to be exact or rightly rounded, for numbers of any length. Reading and writing integers and words is proved too. Most of the reading and writing of a float's text is only tested. So are time and memory, and that a call ends without a panic.

The proofs compare results with ordinary whole numbers. `stet prove --list-claims` lists their claims.

### Proved of integers
- No trit is ever both positive and negative, and negation only swaps each block's masks. A value has one form, so `==` compares values.
- Sums, differences and products are exact, including the long products that go through transforms. So are `negate`, `abs`, `shift_left`, `compare`, `sign`, `trit_count`, `trailing_zeros`, and the conversions from trits or blocks and to and from `Int`.
- Division leaves the smallest remainder, a tie goes toward zero, and only a divisor of zero is refused.
- Square roots round down or to nearest, with an exact remainder, and only a negative number is refused.
- `shift_right` rounds to nearest. `wrap` gives the number of that width that differs by a multiple of 3^width.
- Decimal and ternary text spell the number's value, and ternary text is in the notation that was asked for. Every well-formed text is read as its value and any other is refused, so an integer comes back unchanged from either.
- A trace's sum is the real sum, and each of its columns follows the schoolbook rule, which only the real carries do.

### Proved of floats
- A value has one form, and the place of its leading trit always fits in 39 trits.
- Negation only swaps the mantissa's masks. `new`, `from_int`, `from_integer`, `abs`, `sign` and `compare` are exact, and `to_integer` gives the nearest integer.
- `round`, `add`, `subtract`, `multiply`, `divide` and `sqrt` round the exact answer to the number of trits asked for, and are off by at most half of the last place. A quotient's tie goes toward zero.
- `new`, `add`, `subtract`, `multiply` and `divide` fail just when the exact answer is out of range, or the divisor is zero. `sqrt` fails just for a negative number.
- Once `parse_decimal` has read a text's digits and exponent, it rounds their number as `divide` does. It refuses that number just when it's out of range, whatever the precision.
- The step inside `decimal` that scales by a power of ten rounds to nearest.

### Proved of words
- A word never holds more trits than its width. `new` fails just for an invalid width or a value that doesn't fit, and `wrap` keeps the low trits.
- With its carry or high word, a sum, difference or product is exact. So are `negate`, `join` and `split`.
- `divide` gives the nearest quotient and what it leaves, with a tie toward zero. It fails just for mixed widths, a zero divisor or a quotient that doesn't fit. The other arithmetic and logic fail just for mixed widths.
- `shift`, `rotate` and the tritwise calls give the right trits, for every count.
- A word's text shows every trit in the notation that was asked for, and gives that word back. Reading refuses just what an integer's reader does.
- A word's trace starts from its carry in, follows the schoolbook rule in each column, and ends with the real sum and carry out.

### Proved of formats
- `unpack` gives a word's exact value, and fails just for another width. A packed word comes back unchanged from unpacking and packing again.
- `pack`, `add`, `subtract`, `multiply`, `divide` and `sqrt` give a packed word that's within half of its last place of the exact answer, with a tie toward zero. They give zero only for an answer that's within half of the format's lowest place.
- For each of them, `is_exact` is true just when the word equals the exact answer.
- They fail just for another width, an exact answer that's too large, a zero divisor or a negative root.
- Once `parse_decimal` has read a text's digits and exponent, it packs their number in the same way, with the right `is_exact`, and overflows just when it's too large. So any digits and exponent that make the same number give the same result.
- A whole number's text, with no point or exponent, gives the same result as packing that number, and is refused just when packing it is.

### Only tested
- Writing a float's text is only tested, in both bases, and so is reading its ternary text. That includes writing as many digits as were asked for, refusing a ternary text just when it's badly written or out of range, and getting a float back from its text.
- So is how a float or a format reads the digits and exponent of a decimal that has a point or an exponent. That includes an exponent that doesn't fit in an `Int`, and which texts are refused as badly written.
- The offset in a `ParseError` is only tested, and so is how `layout` draws a trace.
- Only tests show how close the first estimate of a quotient or a root is. The proved code corrects it, so a poor one would be slow or would panic, but couldn't give a wrong answer.
- Only tests show that calls end, and don't panic. Indexes and overflows that aren't proved safe are checked on every call, and would panic. So are three assumptions: a format's answers stay in a float's range, its roots don't overflow, and reading a decimal works out enough trits.
- Nothing about time or memory is proved. Tests show that a huge count, exponent, precision or width costs no more than the limits above say.

The tests compare the package with binary big integers and exact fractions. A format is also compared with a slow model, on every pair of short words, on short decimals, and on drawn long words and decimals.

## Working on the package
Run `stet prove` to prove the claims, and `stet test --scripts` to run all the tests.

ternary.stet names what a caller can use, and the code is in src/, with its lemmas in src/proofs/. A module's tests are beside it, as src/float.tests is, so they can reach its private names. The checks in test/ use the package from outside:
- usage.tests calls it through its public names alone.
- long_numbers.stet checks the main operations, with ties and the edges of roots, at two million trits.
- short_answers.stet reads decimals at huge precisions and widths.
- readme.sh runs each example on this page, and checks what it prints.
