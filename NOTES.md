# Notes

## Rules that must always hold
Here "equation" covers inequalities too.

1. Every line of the solving has exactly the solutions of the equation that I typed. So do the answer, the verdict and the number line, boundary and all. The answer is one number, a ray, no solution or every number, and it's checked in what I typed.
2. The arithmetic is exact. Nothing is rounded, however large the numbers get.
3. Nothing is ever divided by zero, and an equation that does so is refused.
4. Every linear equation gets solved to the end.
5. No term appears or vanishes without a captioned step, and I can see where each one went. Nothing changes that the caption isn't about, and what's struck out really cancels.
6. The solving never turns the sign without a caption that says so.
7. The solving's last line, its closing words, the verdict, the last scene and the number line all write the answer the same way.
8. I can read each pair of opposites where it meets, and no letter looks crossed out unless it cancels.
9. The program writes only the file that I name with `--out` or `-o`, and nothing if it refuses the equation.

## Other rules

### What's typed
- A fraction bar covers only the factor after it, so `6/2(1 + 2)` is 9 and `x/2/3` is a sixth of x. So does `÷`, but it takes a fraction whole: `3/4 ÷ 1/2` is 3/2.
- A number can't follow another factor without a sign, so `1 1/2` and `x2` are refused and not guessed at.
- `≠`, `!=`, `<>`, `=<` and `=>` are refused, and so is a space inside `<=` or `>=`. The second `=` in `x = 1 = 2` counts as a second sign of comparison.
- Whether something is linear goes by how it's written, so `x(x - x) = 0` and `x/x = 1` are refused.
- An equation that begins with `-o` has to come after `--`, or it's taken for that option.
- There's no limit on size, but deep parentheses are costly. With whole multipliers, the film grows with the square of the depth and the time with its cube, so 1,000 deep is impractical. With decimal multipliers they grow much faster. Nested 24 deep, `((x*1.005-200)*1.005-200)*1.005-200=0` makes a film of 49 MB in 1.4 seconds, and 48 deep one of 379 MB in 16. About 100,000 opening parentheses overflow the stack, which exits with 101.

### The steps
- Steps come in this order: decimals become fractions, products are worked out, opposites cancel, sums inside parentheses are combined, fractions are cleared, parentheses are multiplied out, like terms are combined, the unknown and then the number cross over, and both sides are divided.
- Two kinds of step act at every depth at once. One writes all of a line's decimals as fractions, and the other cancels all its zeros and opposites. Their captions go in reading order, with a fraction's top before its bottom, and a pair at its second term. Opposites are numbers or multiples of the letter in one sum, as the line stands, so `(x + 1 - 1)/2 - x/2` cancels twice.
- "Multiply and divide", "Combine like terms" and "Multiply out the parentheses" work from the inside out. Each acts everywhere that it fits, except on a term or a sum that it has just changed something inside. That waits for a later step.
- Fractions are cleared by the least common denominator. Parentheses that hide a fraction are multiplied out first, unless they have a fraction outside too. So `(x/3 + 1)/2` is cleared by 2 and then by 3. Nothing is cleared if only arithmetic is left, as in `x = 1/2 + 1/3`.
- If both sides have the unknown, it's collected on the side where it stays positive. The sides are swapped at the end if that's the right.
- An inequality has the steps and captions of the equation with the same sides. Just three kinds turn its sign: dividing by a negative number, multiplying by −1 and swapping the sides. No caption calls it an equation, or asks for equal sides.

### The answer and its checks
- An answer is in lowest terms, and is never a mixed number. As a decimal it has all its digits, however many, with one before the point, and no trailing zeros, exponent or commas. The steps before that keep their fractions, so with `--decimal`, `x = 0.5` goes to 1/2 and back.
- A ray is given both as an inequality and as an interval.
- "No solution" and "every number" are checked by trying 1 and 2. An equation or inequality with no letter gets one of those verdicts, and no check.
- A check's lines are questions, with `≟` or a sign such as `<?`, so they needn't have the solutions of the first line. The closing words of an inequality's check use the typed sign.
- In a check, a negative number goes in parentheses, unless the letter stood alone on a side, on top of a fraction or in parentheses. "Work out the insides first" takes each outermost parenthesis, top or bottom whole.

### The film
- Each place where a step acts has a color, and after five places the colors repeat. A sign that turns is highlighted in its caption's color, and in the other solving steps it keeps its direction.
- Opposites and zeros are struck out whole. Each pair or zero comes to rest between the lines in a place and a color of its own, and fades there. Those colors only repeat after 245. If the places need more room, all the lines of the solving are drawn smaller.
- A traveling term keeps its fraction bars and times dots until it merges, or fades with its opposite. There are two exceptions.
  - In a product that's worked out, a bar stays behind if all the numbers under it are struck out, and so does a dot between two struck numbers.
  - A traveling bar never shows on a letter, or on a parenthesized sum that it isn't inside. A top or a bottom of several terms counts as such a sum. The bar keeps its place by its own letter or sum if it would run into that. Otherwise it fades just before it would touch, and comes back afterward if the new line has it. It may cross other numbers, such as those that are merging, and a numerator may drop past the bar that stays in the old line.
- Only an inequality has a number line, and it isn't to scale. The boundary is in the middle, with its exact value and a dot that's filled if it's included, and zero is a fixed distance away on its proper side. "Every number" shades the whole line, and "no solution" none of it.
- A long line, caption or label is shrunk to fit the picture, however small that makes it.
- The same command always gives the same bytes, and a film can be pasted into one page twice.
