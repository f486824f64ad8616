#!/bin/sh
# Runs equations that are far larger than a teacher's through the built program, $PROGRAM.
set -eu

repeat() { awk -v text="$1" -v count="$2" 'BEGIN { while (count-- > 0) printf "%s", text }'; }

expect_answer() {
  "$PROGRAM" "$1" > out.svg
  printf 'The only solution is x = %s.\n' "$2" > expected
  grep -qFf expected out.svg || { echo "the answer isn't $2"; exit 1; }
}

# Numbers that nearly fill a command line's longest argument.
expect_answer "$(repeat 9 60000)x = $(repeat 7 60000)" 7/9

# A thousand terms, each with parentheses and a fraction.
expect_answer "$(repeat '2(x - 1)/3 + ' 1000)0 = 2000" 4

# Parentheses a hundred deep. The left side is 2^100 (x + 2) - 2.
expect_answer "$(repeat '2(' 100)x$(repeat ' + 1)' 100) = 1267650600228229401496703205374" −1

# A fraction of two long numbers with no pattern, which takes the most work to put in lowest terms.
digits() { awk -v n="$1" 'BEGIN { for (i = 0; i < 6000; i++) printf "%d", n = n * 75 % 65537 }'; }
fraction="$(digits 1)/$(digits 2)"
expect_answer "x + $fraction = $fraction + 4" 4
