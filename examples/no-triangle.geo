# This one stops at step 8, on purpose.
title "No triangle has sides of 6, 2 and 3"

A = point(0, 0)
B = point(6, 0)
P = point(2, 0)
Q = point(3, 0)
segment(A, B)
c = circle(A, P)
d = circle(B, Q)
C = intersect(c, d) upper
segment(A, C)
segment(B, C)
