# Notes

## Open questions about the spec
None.

## Rules that must always hold
1. No digit is ever both positive and negative.
2. Negating a value only swaps its masks.
3. Sums, differences and products of integers are exact, however far a carry runs.
4. Division leaves the remainder of smallest magnitude, and a tie always goes toward zero.
5. An integer comes back unchanged from its decimal text, and from its ternary text.
6. A float result is the exact answer with its extra digits dropped, so it's never off by more than half of its last place.
7. A trace shows the carries that the addition really made.
8. Each integer and each float has only one form, so `==` compares values.
9. The place of a float's leading trit fits in 39 trits. Its lower trits may lie below that range.
10. A word never holds more trits than its width, and a sum, difference or product loses nothing: with its carry or high word, it's exact.
11. A format's result is within half of its last place of the exact answer, and is called exact just when it is.
12. A word comes back unchanged from its text, and a packed word from unpacking and packing again.
13. A whole number that a format can hold gives the same result from its decimal text as from packing it.
14. How a number is spelled in decimal makes no difference to a format's result.
15. Once a precision holds the exact answer, asking for more never changes that answer or stops the program. Time and memory then depend on the lengths of the input and the answer.
16. Whether a float is out of range never depends on the precision, and refusing it takes no longer at a large one. Nor does a decimal take longer to overflow a format, or to become zero in it, if the mantissa is wide.

## Other rules
- Every tie goes toward zero, in integers, words, floats, formats and decimal text. So 7 / 2 is 3 with remainder 1, and -7 / 2 is -3 with remainder -1.
- Rounding drops trits, even where a float of the same length is nearer. That goes for every float result, so 0.51 read to one trit is 1, though 1/3 is nearer.
- Only sums and differences have traces.
- Text can't have spaces or separators in it or around it. A `ParseError` gives the offset of the first byte at fault. For a `*3^` that's misspelled, that's its `*`.
- A ternary text has to keep to one notation, so `-10` is refused. Ternary text has no sign in front, since its leading trit is the sign. So the error in `-10` is at the `-`, and the one in `+-10` is at the `1`.
- A float's text needs a digit on only one side of its point, and `E` is read like `e`.
- A float is written with an exponent if it would otherwise need more than nine zeros of padding. Zeros at the end of a fraction are left off.
- Decimal output breaks a tie toward zero, so 25 to one digit is `20`.
- There's one zero, and no infinity or NaN. A float that's too small fails like one that's too large, and doesn't become zero. Only a format turns a tiny value into zero.
- A trace of a difference shows the addition of the negated right operand. A word's carry in isn't negated.
- Asking for a width that no word or format can have is a failure that the caller can catch, and not a panic.
- Widths are checked before values, so dividing by a zero of the wrong width fails for its width. A word's division needs the same width in all three operands, and refuses a zero divisor even if no memory would hold the dividend.
- A format's arithmetic takes any word of its width, even one whose mantissa begins with zeros, and always gives a packed word. So adding zero can change a word, though not its value.
- A format reads just the decimal texts that a float does, and refuses the others with the same error and offset. Its only other failure is an overflow, even for an exponent beyond a float's range. A tiny number becomes zero instead, and zero with any sign or exponent is all zeros.
- A format rounds the number that a text spells, so it's exact only if the word equals that number. A tie at the top of the range goes toward zero too, so with E = 2 and M = 3, `121.5` is `+++++` and doesn't overflow.
- A format's decimal reader may take longer for each digit of a huge exponent, if the word that it gives isn't zero.
