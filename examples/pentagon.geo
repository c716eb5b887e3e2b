# Needs methods.geo.
title "A regular pentagon in a circle"

O = point(0, 0)
A = point(0, 1)
keep k = circle(O, A)
helper h = raise_perpendicular(O, A)
helper X = intersect(h, k) rightmost
helper M = midpoint(O, X)
c = circle(M, A)
helper G = intersect(c, h) leftmost "Mark {G}. The side of the pentagon is as long as {A}{G}."
d = circle(A, G)
B, E = intersect(d, k) leftmost
e = circle(B, A)
C = intersect(e, k)
f = circle(E, A)
D = intersect(f, k)
segment(A, B)
segment(B, C)
segment(C, D)
segment(D, E)
segment(E, A)
