#!/bin/sh
# Runs the built program, $PROGRAM, on the largest constructions that it allows.
set -eu

# Methods can be nested as deeply as the limit on their uses allows, and any deeper is too long.
nested() {
  awk -v depth="$1" 'BEGIN {
    print "A = point(0, 0)\nB = point(1, 0)\nm" depth "(A, B)\nmethod m1(A, B) {\nsegment(A, B)\n}"
    for (i = 2; i <= depth; i++) print "method m" i "(A, B) {\nm" i - 1 "(A, B)\n}"
  }'
}
nested 100000 | "$PROGRAM" - -o out.svg
grep -q 'The construction is complete, in 3 steps' out.svg
code=0
nested 300000 | "$PROGRAM" - -o out.svg 2> err || code=$?
test "$code" = 1
grep -q -e '-:3: the construction is too long: the limit is 100,000 uses of methods' err

# The longest construction that there can be is drawn.
awk 'BEGIN {
  print "O = point(0, 0)\nA = point(1, 0)\nk = circle(O, A)\nP0 = point(k) at 0"
  print "method next(k, O, P) -> Q {\nc = circle(P, O)\nQ = intersect(c, k) left of O P\n}"
  for (i = 1; i <= 49998; i++) print "helper P" i " = next(k, O, P" i - 1 ")"
}' | "$PROGRAM" - -o out.svg
grep -q 'The construction is complete, in 100,000 steps' out.svg
