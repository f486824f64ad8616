# Notes

## Open questions about the spec
- **Does the check count as a "displayed equation"?** Its lines have a number in place of the letter, so they can't have the same solutions as the first. They're taken to be questions, and are written with a question mark on the equals sign until both sides are worked out.
- **What does `1/2x` mean?** It's read as half of x, since the other reading isn't linear. So `6 ÷ 2x` is 3x too. The first line shows how it was read. The alternative is to refuse both.
- **Should there be a limit on size?** There's none. Parentheses 100 deep take up to a second and 30 MB of SVG, but the file grows with the square of the depth, and the time with its cube. So 1,000 deep is impractical, and about 100,000 opening parentheses overflow the stack, which exits with 101. The alternative is to refuse an equation beyond a depth that the owner chooses.
- **Should `x(x - x) = 0` be solved?** Whether an equation is linear goes by how it's written, so that and `x/x = 1` are refused. The alternative is to accept those whose squares cancel, which needs steps for powers.
- **Is the short option `-o` worth keeping?** Because of it, an equation that begins with `-o` has to come after `--`. The alternative is to have only `--out`.

## Rules that must always hold
1. Every equation that I'm shown has the same solutions as the one I typed.
2. The arithmetic is exact. Nothing is rounded, however large the numbers get.
3. Nothing is ever divided by zero, and an equation that does so is refused.
4. The answer is right: one number, no solution, or every number. It's checked in the equation that I typed.
5. No term appears or vanishes without a captioned step, and I can see where each one went. Nothing changes that the caption isn't about, and what's struck out really cancels.
6. Every linear equation gets solved to the end.

## Other rules
- Steps come in this order: decimals become fractions, products are worked out, opposites cancel, sums inside parentheses are combined, fractions are cleared, parentheses are multiplied out from the inside, like terms are combined, the unknown and then the number cross over, and both sides are divided. A step acts everywhere that it fits, with a color for each place. After five places, the colors repeat.
- Fractions are cleared by the least common denominator. Parentheses that hide a fraction are multiplied out first, unless they have a fraction outside too. So `(x/3 + 1)/2` is cleared by 2 and then by 3. Nothing is cleared if only arithmetic is left, as in `x = 1/2 + 1/3`.
- If both sides have the unknown, it's collected on the side where it stays positive. The sides are swapped at the end if that's the right.
- Answers are fractions in lowest terms, never decimals or mixed numbers.
- In a check, a negative number goes in parentheses, unless the letter stood alone on a side, on top of a fraction or in parentheses.
- "No solution" and "every number" are checked by trying 1 and 2. An equation with no letter gets one of those verdicts, and no check.
- A fraction bar covers only the factor after it, so `6/2(1 + 2)` is 9 and `x/2/3` is a sixth of x. So does `÷`, but it takes a fraction whole: `3/4 ÷ 1/2` is 3/2.
- A number can't follow another factor without a sign, so `1 1/2` and `x2` are refused and not guessed at.
- A long equation or caption is shrunk to fit the picture, however small that makes it.
