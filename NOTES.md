# Notes

## Open questions about the spec
- **Does the check count as a "displayed equation"?** Its lines have a number in place of the letter, so they can't have the same solutions as the first. They're taken to be questions, and are written with a question mark on the equals sign until both sides are worked out.
- **What does `1/2x` mean?** It's read as half of x, since the other reading isn't linear. The first line shows how it was read.

## Rules that must always hold
1. Every equation that I'm shown has the same solutions as the one I typed.
2. The arithmetic is exact. Nothing is rounded, however large the numbers get.
3. Nothing is ever divided by zero, and an equation that does so is refused.
4. The answer is right: one number, no solution, or every number. It's checked in the equation that I typed.
5. No term appears or vanishes without a captioned step, and I can see where each one went.
6. Every linear equation gets solved to the end.
