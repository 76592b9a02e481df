# Notes

## Open questions about the spec
None.

## Rules that must always hold
1. No digit is ever both positive and negative.
2. Negating a value only swaps its masks.
3. Each integer and each float has only one form, so `==` compares values.
4. Sums, differences and products of integers are exact, however far a carry runs. So are those of words, with their carry or high word.
5. A word never holds more trits than its width.
6. Division leaves the remainder of smallest magnitude.
7. Every tie goes toward zero, in integers, words, floats, formats and decimal text. So -7 / 2 is -3 with remainder -1, and 25 to one digit is `20`. That holds at the top of a range too, so with E = 2 and M = 3, `121.5` is `+++++` and doesn't overflow.
8. A float's or a format's result is the exact answer with its extra digits dropped, so it's never off by more than half of its last place. A format calls it exact just when it is.
9. The place of a float's leading trit fits in 39 trits. Its lower trits may lie below that range.
10. A trace shows the carries that the addition really made.
11. An integer comes back unchanged from its decimal text and from its ternary text, a word from its text, and a packed word from unpacking and packing again.
12. A format's result for a decimal depends only on the number, and not on how it's spelled. For a whole number that the format can hold, it's the same as from packing that number.
13. Once a precision holds the exact answer, asking for more never changes that answer or stops the program. Time and memory then depend on the lengths of the input and the answer.
14. Whether a float is out of range never depends on the precision, and refusing it takes no longer at a large one. Nor does a decimal take longer to overflow a format, or to become zero in it, if the mantissa is wide.

## Other rules
- Text can't have spaces or separators in it or around it. A `ParseError` gives the offset of the first byte at fault. For a `*3^` that's misspelled, that's its `*`. A format refuses a bad decimal with the same error and offset as a float.
- A ternary text has to keep to one notation, so `-10` is refused. Ternary text has no sign in front, since its leading trit is the sign. So the error in `-10` is at the `-`, and the one in `+-10` is at the `1`.
- A float's text needs a digit on only one side of its point, and `E` is read like `e`.
- A float is written with an exponent if it would otherwise need more than nine zeros of padding. Zeros at the end of a fraction are left off.
- There's one zero, whatever sign or exponent its text has, and no infinity or NaN.
- A trace of a difference shows the addition of the negated right operand. A word's carry in isn't negated.
- Widths are checked before values, so dividing by a zero of the wrong width fails for its width. A word's division needs the same width in all three operands, and refuses a zero divisor even if no memory would hold the dividend.
- A format's arithmetic takes any word of its width, even one whose mantissa begins with zeros, and always gives a packed word. So adding zero can change a word, though not its value.
