# Notes

## Open questions about the spec
- **May a letter on top of a fraction drop past the bar that stays in the old line?** It does, for about a tenth of a second as it sets off, since the old line stays in view and the new one is below it. Rule 11 is taken to be about bars that travel, as in the last ticket.

## Rules that must always hold
1. Every line of the solving has exactly the solutions of the equation or inequality that I typed. So do the verdict and the number line, boundary and all.
2. The arithmetic is exact. Nothing is rounded, however large the numbers get.
3. Nothing is ever divided by zero, and an equation or inequality that does so is refused.
4. The answer is right: one number, a ray, no solution, or every number. It's checked in what I typed.
5. No term appears or vanishes without a captioned step, and I can see where each one went. Nothing changes that the caption isn't about, and what's struck out really cancels.
6. Every linear equation or inequality gets solved to the end.
7. The solving never turns the sign without a caption that says so.
8. Every answer, check and text lesson stays as it is, unless a ticket changes that very step.
9. The solving's last line, its closing words, the verdict, the last scene and the number line all write the answer the same way.
10. The program writes only the file that I name with `--out` or `-o`, and nothing if it refuses the equation.
11. I can read each pair of opposites where it meets, and no letter looks crossed out unless it cancels.

## Other rules
- Steps come in this order: decimals become fractions, products are worked out, opposites cancel, sums inside parentheses are combined, fractions are cleared, parentheses are multiplied out from the inside, like terms are combined, the unknown and then the number cross over, and both sides are divided. Each place where a step acts has a color. After five places the colors repeat, but in a canceling step they only do so after 245.
- One step writes every decimal as a fraction, however deep. Its caption lists them in reading order, with a fraction's top before its bottom.
- A canceling step takes all the zeros and opposites of its line, inside and outside parentheses. Its caption lists them in reading order, with a pair at its second term. Opposites are numbers or multiples of the letter in one sum, as the line stands, so `(x + 1 - 1)/2 - x/2` cancels twice.
- "Multiply and divide", "Combine like terms" and "Multiply out the parentheses" work from the inside out. Each acts everywhere that it fits, except on a term or a sum that it has just changed something inside. That waits for a later step. In a check, "Work out the insides first" takes each outermost parenthesis, top or bottom whole.
- Fractions are cleared by the least common denominator. Parentheses that hide a fraction are multiplied out first, unless they have a fraction outside too. So `(x/3 + 1)/2` is cleared by 2 and then by 3. Nothing is cleared if only arithmetic is left, as in `x = 1/2 + 1/3`.
- If both sides have the unknown, it's collected on the side where it stays positive. The sides are swapped at the end if that's the right.
- An inequality has the steps and captions of the equation with the same sides. Just three kinds turn its sign: dividing by a negative number, multiplying by −1 and swapping the sides. No caption calls it an equation, or asks for equal sides.
- Answers are fractions in lowest terms, never mixed numbers. With `--decimal`, one more step writes such a fraction as a decimal, if that ends. The earlier steps and the checks keep their fractions, so `x = 0.5` goes to 1/2 and back.
- A decimal answer has all its digits, however many, with one before the point. It has no trailing zeros, exponent or commas.
- A ray is given as an inequality and as an interval. It's checked at its boundary, and then at the nearest whole number strictly beyond that on the solutions' side.
- A check's lines are questions, with `≟` or a sign such as `<?`, so they needn't have the solutions of the first line. An inequality's check ends with whichever of <, = and > is true of its two numbers, and its closing words use the typed sign.
- In a check, a negative number goes in parentheses, unless the letter stood alone on a side, on top of a fraction or in parentheses.
- "No solution" and "every number" are checked by trying 1 and 2. An equation or inequality with no letter gets one of those verdicts, and no check.
- A fraction bar covers only the factor after it, so `6/2(1 + 2)` is 9 and `x/2/3` is a sixth of x. So does `÷`, but it takes a fraction whole: `3/4 ÷ 1/2` is 3/2.
- A number can't follow another factor without a sign, so `1 1/2` and `x2` are refused and not guessed at.
- A second sign of comparison is refused, even the second `=` in `x = 1 = 2`, and so are `≠`, `!=`, `<>`, `=<` and `=>`. There can't be a space inside `<=` or `>=`.
- Whether something is linear goes by how it's written, so `x(x - x) = 0` and `x/x = 1` are refused.
- There's no limit on size. The film grows with the square of the depth of the parentheses, and the time with its cube, so 1,000 deep is impractical. About 100,000 opening parentheses overflow the stack, which exits with 101.
- `-o` is short for `--out`, so an equation that begins with `-o` has to come after `--`.
- Films that are pasted into one web page each play and loop as they do alone, even if one is there twice. The same command always gives the same bytes.
- In the film, a sign that turns is highlighted in its caption's color, and turns over. In the other solving steps it keeps its direction.
- An inequality's last scene has a number line, and an equation's has none. It isn't to scale. The boundary is in the middle, with its exact value and a dot that's filled if it's included, and zero is a fixed distance away on its proper side. "Every number" shades the whole line, and "no solution" none of it.
- A traveling term keeps its fraction bars and times dots until it merges. But a bar stays behind if all the numbers under it are struck out, and so does a dot between two struck numbers. Opposite terms are struck out whole, and take their bars and dots along as they meet and fade.
- A traveling bar never shows on a letter, or on a parenthesized sum that it isn't inside. A top or a bottom of several terms counts as such a sum. The bar keeps its place by its own letter or sum if it would run into that. Otherwise it fades just before it would touch, and comes back afterward if the new line has it. It may cross other numbers, such as those that are merging.
- Each pair of opposites, and each zero that's struck out, comes to rest in a place of its own between the lines, and fades there. If they need more room, all the lines of the solving are drawn smaller.
- A long line, caption or label is shrunk to fit the picture, however small that makes it.
