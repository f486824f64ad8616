#!/bin/sh
# Tests the output and exit codes of the built program, $PROGRAM. It runs in an empty folder.
set -eu

"$PROGRAM" --text '3(x - 2) = x/2 + 4' > out
grep -qF 'The only solution is x = 4.' out

code=0
"$PROGRAM" 'x/0 = 1' 2> err || code=$?
[ "$code" = 1 ]
grep -qF 'this divides by zero' err

# An equation that looks like an option is saved too.
"$PROGRAM" '-x + 2 = 4' --out lesson.svg
"$PROGRAM" '-x + 2 = 4' | cmp - lesson.svg
