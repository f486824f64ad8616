# Algebra That Moves

Students lose track of terms between one line of algebra and the next. This command solves a linear equation or inequality step by step, and writes the lesson as an animated SVG in which the terms themselves move. Multipliers split across parentheses, terms cross the equals sign, like terms slide together and opposites fade, each leaving a trail from where it came. A caption explains each step, and the answer is checked in the original equation.

When an inequality's sign turns round, it's seen to turn over, and the caption says why. Its film ends with the solutions on a number line.

## Making a lesson

Build the program, and give it an equation in quotes:

    stet build
    tmp/main '2(x + 1)/3 - x/4 = 1/2 - (x - 2)' --out tmp/lesson.svg

Open tmp/lesson.svg in a web browser. The film plays in a loop, and has no scripts. Several films can be pasted into one page as `<svg>` elements, and each plays as it does alone. A viewer that can't animate shows the equation and its answer, with an inequality's number line.

The steps can be printed as plain text too:

    tmp/main --text '2x + 3 = 11'

That prints:

    Solve for x
          2x + 3 = 11
      Move the number to the other side: subtract 3 from both sides, so it crosses over as −3.
          2x = 11 − 3
      Combine like terms: 11 and −3 make 8.
          2x = 8
      Divide to leave the unknown alone: divide both sides by 2.
          2x/2 = 8/2
      Multiply and divide: 2x/2 makes x; 8/2 makes 4.
          x = 4
      Solved: x has to be 4.

    Check x = 4
          2x + 3 = 11
      Put the number in: write 4 in place of x.
          2 · 4 + 3 ≟ 11
      Work out each term: 2 · 4 makes 8.
          8 + 3 ≟ 11
      Add up each side: 8 + 3 makes 11.
          11 = 11
      It checks out: both sides come to 11.

    The only solution is x = 4.

### Options

| Option | What it does |
|-|-|
| `-o FILE`, `--out FILE` | Saves the lesson to this file. Without it, the lesson is printed. |
| `--text` | Writes the lesson as plain text, in place of the film. |
| `--seconds N` | Sets how long each step of the film takes, from 1 to 3600 seconds. The default is 5. |
| `--decimal` | Adds a step that writes a fractional answer as a decimal, so `1.08p = 54.27` ends at 50.25 and not 201/4. The checks keep their fractions. Nothing is rounded, so 1/3, whose decimal never ends, stays a fraction. |
| `--help` | Lists the options. |

### What you can type

An equation can have one letter as its unknown, whole numbers and decimals, `+ - * /` or `− × · ÷`, and `( )` or `[ ]`. The times sign can be left out before a letter or a parenthesis. `1/2x` is half of x, and `6 ÷ 2x` is 3x. For an inequality, put `<`, `>`, `<=`, `>=`, `≤` or `≥` in place of `=`, as in `5 - 2x >= 11`.

If the equation isn't linear, divides by zero, has a second sign of comparison or is mistyped, the program points to the place and exits with 1. It exits with 2 for a wrong option, and with 3 if it can't write its output.

## How far to trust it

In short, the mathematics of a lesson is proved, given some checks that the program makes on every run. Below, "equation" covers inequalities too. The proofs run from the equation as it was read to the lesson's lines, checks, verdict and number line, and src/teaching.stet says what makes those right. That leaves three gaps:

- Reading what you typed is only tested. The lesson's first line shows how it was read.
- Writing and drawing the lesson are only tested. That includes the digits, the letter, the symbol for each sign, the interval, and the sentences of the captions and the verdict.
- It isn't proved that every linear equation gets a lesson. The proofs are about the lessons that do come out.

### What's proved

- **The arithmetic is exact** at any size, and dividing by zero gives no result. Fractions are always in lowest terms, so two are equal just when they're the same number.
- **The solutions are right.** They're found directly, apart from the steps, and are exactly the fractions that make the equation true. An equation that divides by zero never gets a lesson.
- **The lesson starts from the equation.** Its first line has the same sign and the same two values, whatever the letter is.
- **The lesson gives those solutions.** It says "No solution" just when there's none, and "Every number" just when they all work. Otherwise its answer is the solving's last line, which has just those solutions. The closing words, the verdict and the number line's label all copy that line's right side.
- **Every inequality has a number line,** whose boundary, dot and shaded side stand for exactly its solutions.
- **The answer is checked in the original equation.** A single solution is tried itself. A ray such as x < 3 is tried at its boundary, and then at the nearest whole number strictly beyond that on the solutions' side. Each line of a check has the values of the original's two sides. It asks whether the typed sign holds, until the last has whichever of <, = and > is true.
- **Only such a lesson is handed over to be saved or printed,** as its text or its film, so nothing is saved for an equation that's refused. The only file that the program asks to save is the one that `--out` names. The limits in package.stet are wider, and allow any file that the command line names.

### What's checked on every run

The rules that choose the steps are only tested, so the program checks their work. If a check failed, it would stop before writing anything. It's proved that no lesson skips the first five.

| The program checks that | The check itself is |
|-|-|
| Every line of the solving has the equation's solutions, and none divides by zero. | proved |
| Every line of a check has the values of the original's two sides. | proved |
| The sign changes only by turning round, in a step whose caption ends by saying so. | only tested |
| The solving ends with the letter alone on the left and a plain number on the right, which is what makes that number the answer. Or else it ends at two plain numbers, as every check does. | only tested |
| Every step accounts for its symbols, as described below. | only tested |
| Trying numbers in the original equation agrees with the solutions. | only tested |
| A decimal is written with enough places to be exact. | only tested |
| The common factor that puts a fraction in lowest terms leaves no remainder. | proved |

A step accounts for its symbols if three things hold:

- Each part of the step has a caption. A symbol that no part is about keeps its look, its side and its order, and isn't copied. The exception is multiplying out, which may flip such a sign, and drop parentheses and plus signs.
- Each number and letter comes from the line before and goes on to the next, unless it's struck out, or is the multiplier that clears the fractions. Only parentheses, fraction bars and plus signs can otherwise come from nowhere.
- What's struck out really cancels. It's whole terms of one sum that add up to zero, or numbers of one product that multiply to one.

### What's only tested

- **Reading and solving.** Generated equations are compared with a model, and with Python's fractions. The steps have to be sensible, always change the line and always reach the end. An inequality's steps and captions are compared with those of the equation with the same sides.
- **The text.** Python checks each printed line, that each caption is true of the lines around it, and that no step skips a decimal, a zero or a pair of opposites.
- **Decimal answers.** They're compared with Python's decimals. `--decimal` has to add its step just when the decimal ends, with no trailing zeros, and leave the other steps and the checks alone.
- **Saving.** The file does get saved, however the equation begins and the options are ordered.
- **The film.** A small SVG viewer plays it, for examples and generated equations. The lines, captions, answer and number line are read back from its shapes. Every number, letter, fraction bar, times dot and sign of comparison is followed frame by frame, with its highlight, trail or strike. Opposites have to meet in a clear place, and no traveling bar may show on a letter or a parenthesized sum.
- **Browsers.** That viewer guesses the widths of text, so some films are also played in Chromium, if it's installed. There each new line is compared with the text, moving bars are checked against the letters, and films that share a page are compared with each one alone. No other browser is tested, and nor is whether the film looks good.

## Working on it

`stet prove --thorough` proves the claims, and `stet test --thorough --scripts` runs all the tests. SPEC.md is the owner's brief, and NOTES.md has the rules that the program has to keep.

The code starts at src/main.stet, and has three stages:

1. parser.stet reads the equation.
2. lesson.stet makes the lesson, with the steps from solver.stet, the checks from checking.stet and the sentences from wording.stet.
3. transcript.stet writes it as text, or film.stet as an SVG. For each step, motion.stet plans what moves and transition.stet draws it. The film's measures are in layout.stet, and its timing is in schedule.stet.

Some code looks like a copy of other code because it checks it, and has to stay independent. That's teaching.stet and the other spec functions, accounts.stet, canceling.stet, trial.stet, the tests' viewer, reader and model, and the Python scripts in test/.
