#!/bin/sh
# Tests the output and exit codes of the built program, $PROGRAM. It runs in an empty folder.
set -eu

printf 'A = point(0, 0)\nB = point(1, 0)\nsegment(A, B)\n' > good.geo
"$PROGRAM" good.geo -o out
grep -q 'Draw the segment from A to B' out

printf 'c = circle(A, B)\nd = circle(A, B)\nP = intersect(c, d)\n' | cat good.geo - > bad.geo
code=0
"$PROGRAM" bad.geo > out 2> err || code=$?
test "$code" = 1
grep -q 'bad.geo:6: stopped at step 6' err
