# Algebra That Moves

Solves a linear equation or inequality step by step, and writes an animated SVG in which the terms themselves move. Multipliers split across parentheses, terms cross the equals sign, like terms slide together and opposites fade, each leaving a trail from where it came. A caption explains each step, and the answer is checked in the original equation. When an inequality's sign turns round, it's seen to turn over, and the caption says why. Its film ends with the solutions on a number line.

## Running it

    stet build
    tmp/main '2(x + 1)/3 - x/4 = 1/2 - (x - 2)' --out tmp/lesson.svg

Open the file in a web browser. It plays in a loop, and has no scripts. Several films can be pasted into one page as `<svg>` elements, and each keeps its own time. A viewer that can't animate shows the equation and its answer, with an inequality's number line.

    tmp/main '3(n - 2) = n + 8' --seconds 8 > tmp/slower.svg    # 8 seconds a step, not 5
    tmp/main --text '2(x + 1) = 2x + 5'                         # the steps as plain text
    tmp/main '5 - 2x >= 11' > tmp/inequality.svg                # or <, >, <=, ≤ or ≥
    tmp/main --decimal '1.08p = 54.27' > tmp/money.svg          # ends at 50.25, not 201/4

With `--decimal`, a solving that ends at a fraction gets one more step, which writes it as a decimal. The closing words, the verdict, the last scene and the number line then use that, and the checks keep their fractions. Nothing is rounded, so an answer such as 1/3, whose decimal never ends, stays a fraction.

Put the equation in quotes. It can have one letter as its unknown, whole numbers and decimals, `+ - * /` or `− × · ÷`, and `( )` or `[ ]`. The times sign can be left out before a letter or a parenthesis. `1/2x` is half of x, and `6 ÷ 2x` is 3x. For an inequality, put `<`, `>`, `<=`, `>=`, `≤` or `≥` in place of `=`. If it isn't linear, divides by zero, has a second sign of comparison or is mistyped, the program points to the place and exits with 1. It exits with 2 for a wrong option, and 3 if it can't write its output.

## How far to trust it

The proofs start from the equation as it was read, and end at the lesson: its lines, checks, verdict and number line. Below, "equation" covers inequalities too. src/teaching.stet says what makes a lesson right.

The proofs leave three gaps:
- Reading what you typed is only tested. The lesson's first line shows how it was read.
- Writing and drawing the lesson are only tested. That includes the digits, the letter, the symbol for each sign, the interval, and the sentences of the captions and the verdict.
- It isn't proved that every linear equation gets a lesson. The proofs are about the lessons that do come out.

**Proved**
- Adding, subtracting, multiplying and dividing fractions is exact at any size, and dividing by zero gives no result. Fractions are always in lowest terms, so two are equal just when they're the same number. (That their common factor leaves no remainder is checked on every call.)
- The solutions that the program finds (one number, a ray such as x < 3, none, or every number) are exactly the fractions that make the equation true. They're found directly, apart from the steps. An equation that divides by zero never gets a lesson.
- The lesson's first line has the same sign and the same two values as the equation, whatever the letter is.
- The lesson says "No solution" just when there's none, and "Every number" just when they all work.
- Otherwise the last scene's answer is the solving's last line, which has just the equation's solutions. The closing words, the verdict and the number line's label all take their number from that line's right side, as it's written there. That number is the answer only if the letter stands alone on the left, which is checked on every run (see below).
- Every inequality has a number line, whose boundary, dot and shaded side stand for exactly its solutions.
- A single solution is always checked in the original equation. Each line of the check has the values that the original's two sides have at that number, and the last line has `=`.
- A ray is checked in the same way at its boundary, and then at the nearest whole number strictly beyond it on the solutions' side. Each check asks whether the typed sign holds, and ends with whichever of <, = and > is true.
- What the command hands over to be saved or printed is the text or the film of such a lesson, for the equation on its command line. So nothing is saved for an equation that it refuses.
- The only file that it asks to save is the one that `--out` or `-o` names. (The limits in package.stet are wider, and allow any file that the command line names.)

**Checked on every run.** The rules that choose the steps are only tested, so the program checks their work, and would stop before writing anything if a check failed. It's proved that no lesson skips the first five checks.
- Every line of the solving has the equation's solutions, and none divides by zero. This check is proved to be right.
- The sign changes only by turning round, in a step whose caption ends by saying so, as in "≥ turns into ≤". This check is only tested.
- Every line of a check has the values of the original's two sides. This check is proved to be right too.
- The solving ends with the letter alone on the left and a plain number on the right, or at two plain numbers. A check ends at two plain numbers. This check is only tested.
- Every step accounts for its symbols. This check is only tested.
  - Each part of the step has a caption. A symbol that no part is about keeps its look, its side and its order, and isn't copied. The exception is multiplying out, which may flip such a sign, and drop parentheses and plus signs.
  - Each number and letter comes from the line before and goes on to the next, unless it's struck out, or is the multiplier that clears the fractions. Only parentheses, fraction bars and plus signs can otherwise come from nowhere.
  - What's struck out really cancels. It's whole terms of one sum that add up to zero, or numbers of one product that multiply to one.
- Trying numbers in the original equation agrees with the solutions.
- A decimal is written with enough places to be exact. This check is only tested.

**Only tested**
- Reading the equation, and that the steps are sensible, always change the line and always reach the end. Generated equations are compared with a model, and with Python's fractions. An inequality's steps and captions are compared with those of the equation with the same sides.
- The text. Python checks each printed line, and that each caption is true of the lines before and after it. It also checks that no step skips a decimal, a zero or a pair of opposites that it should take.
- That the file does get saved, however the equation begins and the options are ordered.
- That `--decimal` adds its step just when the answer is a fraction whose decimal ends, with the right digits and no trailing zeros, and leaves the other steps and the checks alone. It's compared with Python's decimals.
- The picture. A small SVG viewer plays the film for examples and generated equations. Each line is read back from its shapes and compared with the lesson, as are the captions and the answer. Each number and letter is followed frame by frame to where it goes, never out of sight, with its highlight, trail or strike. Fraction bars and times dots are followed as they travel, or as a bar stays with its struck denominator, and so is the sign of comparison as it turns or doesn't. The number line is read back from its shapes. Each pair of opposites has to meet in a clear place and a color of its own, and no traveling bar may show on a letter or a parenthesized sum.
- That viewer guesses the widths of text. So some films are also played in Chromium, if it's installed. The symbols of each new line are compared with the text, moving bars are checked against the letters, and films that share a page are compared with each one alone. No other browser is tested, and nor is whether the film looks good.
