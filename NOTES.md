# Notes

## Open questions about the spec
- **Which way does a tie go?** The spec asks only for a fixed rule. Here the quotient goes toward zero, so 7 / 2 is 3 with remainder 1, and -7 / 2 is -3 with remainder -1. That way negating an operand just negates the quotient. Floats and decimal text break ties the same way.
- **Nearest to what?** Dropping trits gives the nearest multiple of the last place that's kept, and that's what floats do here. Just above a point where numbers get one trit longer, a float of the shorter length can be nearer still: 5 is `+--`, so one trit of it is 9, though 3 is nearer. A ternary machine would just drop the trits, so this package does too. That goes for every float result, so 0.51 read to one trit is 1, though 1/3 is nearer. It only happens when the trits kept are `+--…-` or their negation, and the error is still within half of their last place. The alternative is to give the nearest float of that length, and then rounding would no longer just drop trits, and rounding twice could differ from rounding once.
- **Which carries are traced?** Those of integer addition and subtraction. Products and quotients are worked out 32 trits at a time in binary registers, so they have no carries from trit to trit to show.

## Rules that must always hold
1. No digit is ever both positive and negative.
2. Negating a value only swaps its masks.
3. Sums, differences and products of integers are exact, however far a carry runs.
4. Division leaves the remainder of smallest magnitude, and a tie always goes toward zero.
5. An integer comes back unchanged from its decimal text, and from its ternary text.
6. A float result is the exact answer with its extra digits dropped, so it's never off by more than half of its last place.
7. A trace shows the carries that the addition really made.
8. Each integer and each float has only one form, so `==` compares values.
9. The place of a float's leading trit fits in 39 trits. Its lower trits may lie below that range.

## Other rules
- Text can't have spaces or separators in it or around it. A `ParseError` gives the offset of the first byte at fault. For a `*3^` that's misspelled, that's its `*`.
- A ternary text has to keep to one notation, so `-10` is refused. Ternary text has no sign in front, since its leading trit is the sign. So the error in `-10` is at the `-`, and the one in `+-10` is at the `1`.
- A float's text needs a digit on only one side of its point, and `E` is read like `e`.
- A float is written with an exponent if it would otherwise need more than nine zeros of padding. Zeros at the end of a fraction are left off.
- Decimal output breaks a tie toward zero, so 25 to one digit is `20`.
- There's one zero, and no infinity or NaN. A float that's too small fails like one that's too large, and doesn't become zero.
- A trace of a difference shows the addition of the negated right operand.
