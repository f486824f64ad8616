#!/bin/sh
# Runs equations that are far larger than a teacher's through the built program, $PROGRAM.
set -eu

repeat() { awk -v text="$1" -v count="$2" 'BEGIN { while (count-- > 0) printf "%s", text }'; }

# Takes the equation, its verdict and any one option.
expect_verdict() {
  "$PROGRAM" "$1" ${3-} > out.svg
  printf '%s.\n' "$2" > expected
  grep -qFf expected out.svg || { echo "the verdict isn't: $2"; exit 1; }
}

expect_answer() { expect_verdict "$1" "The only solution is x = $2"; }

# Numbers that nearly fill a command line's longest argument.
expect_answer "$(repeat 9 60000)x = $(repeat 7 60000)" 7/9

# A thousand terms, each with parentheses and a fraction.
expect_answer "$(repeat '2(x - 1)/3 + ' 1000)0 = 2000" 4

# Thousands of opposites, whose bars pass thousands of letters on their way to meet.
expect_answer "x$(repeat ' + x/2' 3000)$(repeat ' - x/2' 3000) = 1" 1

# Thousands of fractions that all slide together inside one pair of parentheses.
expect_answer "2($(repeat 'x/2 + ' 5000)0) = 5000" 1

# Parentheses a hundred deep. The left side is 2^100 (x + 2) - 2.
expect_answer "$(repeat '2(' 100)x$(repeat ' + 1)' 100) = 1267650600228229401496703205374" −1

# A fraction of two long numbers with no pattern, which takes the most work to put in lowest terms.
digits() { awk -v n="$1" 'BEGIN { for (i = 0; i < 6000; i++) printf "%d", n = n * 75 % 65537 }'; }
fraction="$(digits 1)/$(digits 2)"
expect_answer "x + $fraction = $fraction + 4" 4

# An inequality with a thousand terms, and one whose boundary has 60,000 digits.
expect_verdict "$(repeat '2(1 - x)/3 + ' 1000)0 >= 2000" \
  'The solutions are x ≤ −2, the interval (−∞, −2]'
boundary="−$(repeat 7 60000)/2"
expect_verdict "-2x <= $(repeat 7 60000)" \
  "The solutions are x ≥ $boundary, the interval [$boundary, ∞)"

# A decimal with 120,000 places, and a fraction as long whose decimal never ends.
zeros=$(repeat 0 119997)
expect_verdict "8${zeros}x = 1" "The only solution is x = 0.${zeros}125" --decimal
expect_verdict "3${zeros}x = 1" "The only solution is x = 1/3$zeros" --decimal

# The limits look at each argument as a file's name, even an equation that's far too long to be one.
"$PROGRAM" "-x = $(repeat 7 60000)" --out long.svg
"$PROGRAM" "-x = $(repeat 7 60000)" | cmp - long.svg
