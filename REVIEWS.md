# Reviews

## 2027-01-09, at 80e091f
No bug was found.

### What was tried
Another project imported the package, and its answers were compared with a separate model in Python.
- 245,000 integer operations, shifts and rotations, of up to 80,000 trits. They had long carries, built ties, the edges of roots, and lengths around each change of method.
- 320,000 float and format operations, including decimals on and beside ties, in many spellings. Another 12,000 had exponents of up to 18 digits, many at the ends of the range.
- Every text of up to six characters from `05.e-+é`, as a decimal for a format, with the offset of each error. A float's reader gave the same errors.
- By hand: exponents at and beyond the ends of an `Int`, invalid widths, traces, the demo and README.md's first example.
- For time: ties of five million digits, and quotients and roots of ten million trits, each under 2 s. A square of 270 million trits was right, in 9 s.

### For the owner to decide
These are gaps that README.md or NOTES.md already names, with the likeliest to matter first.
1. **A rounded result isn't always the nearest that its length allows.** SPEC.md says that dropping digits rounds to nearest. With E = 2 and M = 3, `13.6` gives `+0+--`, which is 15, though the word for 13 is less than half as far. `14` gives 15 too, so between those two words a tie goes away from zero. Floats do the same: `0.51` at one trit is 1, and not 1/3. It's what a machine that drops trits would do, but one that picks the nearest word would differ just above each half of a power of three.
2. **A huge exponent takes longer in a format's `parse_decimal`.** The ticket asks for no noticeable difference. With E = 38, `1e3` takes 2 µs and `1e300000000000000000` takes 26 µs at M = 27. At M = 10,000 they take 3 µs and 10 ms, and at M = 2,000,000 they take 1.5 ms and 1.1 s. `1e330000000000000000` takes as long, only to overflow.
3. **A large precision doesn't mean "as many digits as it needs".** `Float.from_int(1).decimal(100_000_000)` takes 51 s to give `1`. At the largest precision, 2^56, that call and `Float.parse_decimal("1", …)` panic, and 6 / 3 runs out of memory.
4. **`Word.divide` panics for words of 2^56 trits,** even for 5 / 5. NOTES.md names only a join, a product and a trace. No real machine is that wide.

### What's called proved
README.md said that `Float.parse_decimal` is proved to round its number rightly. Only a step inside it is, and only when that step succeeds. In a scratch copy, a reader that kept one trit too few and refused every exponent beyond ±300 still passed `stet prove`. The committed reader gave the right answers above. The other rules match their claims.

## 2027-01-09, a second review, at f0b474f
No bug was found. This one looked where the first didn't.

### What was tried
Another project imported the package. Its 290,000 calls were compared with a new model in Python, and most were about a float's text, which isn't proved.
- Writing floats: every float of up to six trits at 53 exponents, those beside powers of ten and decimal ties, and exponents at both ends of the range. Another 12,000 were read back from both bases, and from ternary padded with thousands of zeros.
- Every text of up to five pieces from `+ - 0 1 T . * t *3^`, as a ternary float. Also 8,000 trace layouts, whose printed columns all add up.
- Other builds: those calls, and 32,000 on formats, words and traces, gave the same answers in WebAssembly, in JavaScript and from 16 tasks at once. JavaScript took about 20 times as long. The importing project passes `stet release` and `stet prove deps`.
- Forging a value from outside, such as a trit in both masks or a word that's wider than its width. The compiler refused all seven ways.
- For time: four million trits times and divided by numbers of 11 lengths, divisors built to strain long division, texts of two million digits on and beside a tie, and near ties with 18-digit exponents. Each took under 2 s.
- Both tickets ask that older calls keep their speed. The benchmark is no slower than before either, and a float's decimal text is as fast as before the last.

### For the owner to decide
The four points above still stand. This adds to the third.
- **A float that's out of range can be worked out in full before it's refused.** At a precision of two million, `Float.parse_decimal("1e1000000000000000000", …)` takes 1.4 s to fail with `ExponentOutOfRange`, though `1e3000000000000000000` fails at once. At 2^56 the first one panics, and the highest power of three divided by the lowest runs out of memory, so a caller can't catch either as that failure.
