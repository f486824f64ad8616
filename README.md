# Algebra That Moves

Solves a linear equation step by step, and writes an animated SVG in which the terms themselves move. Multipliers split across parentheses, terms cross the equals sign, like terms slide together and opposites fade, each leaving a trail from where it came. A caption explains each step, and the answer is checked in the original equation.

## Running it

    stet build
    tmp/main '2(x + 1)/3 - x/4 = 1/2 - (x - 2)' --out tmp/lesson.svg

Open the file in a web browser. It plays in a loop, and has no scripts. A viewer that can't animate shows the equation and its answer.

    tmp/main '3(n - 2) = n + 8' --seconds 8 > tmp/slower.svg    # 8 seconds a step, not 5
    tmp/main --text '2(x + 1) = 2x + 5'                         # the steps as plain text

Put the equation in quotes. It can have one letter as its unknown, whole numbers and decimals, `+ - * /` or `− × · ÷`, and `( )` or `[ ]`. The times sign can be left out before a letter or a parenthesis. If the equation isn't linear, divides by zero or is mistyped, the program points to the place and exits with 1. It exits with 2 for a wrong option, and 3 if it can't write its output.

## How far to trust it

**Proved**
- Adding, multiplying and dividing fractions is exact at any size, and dividing by zero gives no result.
- The solutions that the program finds (one number, none, or every number) are exactly the fractions that make the equation true, as it was read. They're found directly, apart from the steps.

**Checked on every run.** If a check failed, the program would stop before writing anything.
- Every line of the solving has those same solutions, and none divides by zero. This check is proved to be right, and no line can skip it. The rules that propose the lines are only tested.
- Every step has a caption. Each number and letter comes from the line before and goes on to the next, unless it's struck out, or is the multiplier that clears the fractions.
- Trying numbers in the original equation agrees with the solutions.

**Only tested**
- Reading the equation, and that the steps are sensible and always reach the answer. Generated equations are compared with a model, and with Python's fractions.
- The captions' words, the lines of the check, the typesetting and the animation.
