# Reviews

## 2027-01-09, at 80e091f
No bug was found.

### What was tried
Another project imported the package, and its answers were compared with a separate model in Python.
- 245,000 integer operations, shifts and rotations, of up to 80,000 trits. They had long carries, built ties, the edges of roots, and lengths around each change of method.
- 320,000 float and format operations, including decimals on and beside ties, in many spellings. Another 12,000 had exponents of up to 18 digits, many at the ends of the range.
- Every text of up to six characters from `05.e-+é`, as a decimal for a format, with the offset of each error. A float's reader gave the same errors.
- By hand: exponents at and beyond the ends of an `Int`, invalid widths, traces, the demo and README.md's first example.
- For time: ties of five million digits, and quotients and roots of ten million trits, each under 2 s. A square of 270 million trits was right, in 9 s.

### For the owner to decide
These are gaps that README.md or NOTES.md already names, with the likeliest to matter first.
1. **A rounded result isn't always the nearest that its length allows.** SPEC.md says that dropping digits rounds to nearest. With E = 2 and M = 3, `13.6` gives `+0+--`, which is 15, though the word for 13 is less than half as far. `14` gives 15 too, so between those two words a tie goes away from zero. Floats do the same: `0.51` at one trit is 1, and not 1/3. It's what a machine that drops trits would do, but one that picks the nearest word would differ just above each half of a power of three.
2. **A huge exponent takes longer in a format's `parse_decimal`.** The ticket asks for no noticeable difference. With E = 38, `1e3` takes 2 µs and `1e300000000000000000` takes 26 µs at M = 27. At M = 10,000 they take 3 µs and 10 ms, and at M = 2,000,000 they take 1.5 ms and 1.1 s. `1e330000000000000000` takes as long, only to overflow.
3. **A large precision doesn't mean "as many digits as it needs".** `Float.from_int(1).decimal(100_000_000)` takes 51 s to give `1`. At the largest precision, 2^56, that call and `Float.parse_decimal("1", …)` panic, and 6 / 3 runs out of memory.
4. **`Word.divide` panics for words of 2^56 trits,** even for 5 / 5. NOTES.md names only a join, a product and a trace. No real machine is that wide.

### What's called proved
README.md said that `Float.parse_decimal` is proved to round its number rightly. Only a step inside it is, and only when that step succeeds. In a scratch copy, a reader that kept one trit too few and refused every exponent beyond ±300 still passed `stet prove`. The committed reader gave the right answers above. The other rules match their claims.
