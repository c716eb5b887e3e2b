# Needs methods.geo.
title "The circle through three points"

A = point(0, 0)
B = point(6, 0.5)
C = point(2, 4.5)
triangle(A, B, C)
helper l = perpendicular_bisector(A, B)
helper m = perpendicular_bisector(B, C)
O = intersect(l, m) "The bisectors meet at {O}, which is equally far from {A}, {B} and {C}."
circle(O, A)
