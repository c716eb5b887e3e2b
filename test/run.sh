#!/bin/sh
# Runs the built program, $PROGRAM, on the examples and on a very long construction. It starts in an
# empty folder.
set -eu
examples=$(dirname "$0")/../examples

"$PROGRAM" "$examples/bisect-angle.geo" -o out.svg
grep -q 'The construction is complete, in 11 steps' out.svg

: > empty.geo
"$PROGRAM" "$examples/circumcircle.geo" -m empty.geo -m "$examples/methods.geo" > out.svg
grep -q 'The construction is complete, in 18 steps' out.svg

code=0
"$PROGRAM" "$examples/no-triangle.geo" -o out.svg 2> err || code=$?
test "$code" = 1
grep -q "no-triangle.geo:11: stopped at step 8: circle c and circle d don't meet" err
grep -q 'The construction stops here' out.svg

# This goes around a hexagon 2,000 times, so it also shows that rounding errors don't pile up: the
# last point has to be the first.
awk 'BEGIN {
  print "O = point(0, 0)\nP0 = point(1, 0)\nk = circle(O, P0)"
  print "method next(k, O, P) -> Q {\nc = circle(P, O)\nQ = intersect(c, k) left of O P\n}"
  for (i = 1; i <= 12000; i++) print "P" i " = next(k, O, P" i - 1 ")"
  print "segment(P0, P12000)"
}' > long.geo
code=0
"$PROGRAM" long.geo -o out.svg 2> err || code=$?
test "$code" = 1
grep -q 'stopped at step 24004: P0 and P12000 are at the same place' err

# A clip near the end has all the kept points so far, and just the helpers that it still needs.
code=0
"$PROGRAM" --from 24001 --to 24002 long.geo -o out.svg 2> err || code=$?
test "$code" = 1
grep -q 'stopped at step 24004' err
grep -q 'To be continued at step 24003' out.svg
test "$(grep -c 'class="dot"' out.svg)" = 12001
test "$(grep -o 'class="ink step-[0-9]*' out.svg | sed 's/.*-//' | uniq | tr '\n' ' ')" = '3 24000 24002 '

# The same, with each width copied from the copy before it, and a start that's marked anywhere.
awk 'BEGIN {
  print "O = point(0, 0)\nA = point(1, 0)\nc0 = circle(O) short of A\nP0 = point(c0) at 17"
  for (i = 1; i <= 12000; i++) {
    print "c" i " = circle(P" i - 1 ") like c" i - 1
    print "P" i " = intersect(c" i ", c0) left of O P" i - 1
  }
  print "circle(P0) short of P12000"
}' > long.geo
code=0
"$PROGRAM" long.geo -o out.svg 2> err || code=$?
test "$code" = 1
grep -q 'stopped at step 24005: P0 and P12000 are at the same place' err
