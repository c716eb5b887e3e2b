# The methods of methods.geo, done the textbook way, and one that copies an angle. Give --methods
# this file or that one.

method perpendicular_bisector(A, B) -> l "Draw the perpendicular bisector of {A}{B}" {
  c = circle(A) over half A B
  d = circle(B) like c
  P, Q = intersect(c, d)
  l = line(P, Q)
}

method midpoint(A, B) -> M "Find the midpoint of {A}{B}" {
  l = perpendicular_bisector(A, B)
  s = segment(A, B)
  M = intersect(l, s)
}

method bisect_angle(A, V, B) -> r "Bisect the angle {A}{V}{B}" {
  a = ray(V, A)
  b = ray(V, B)
  c = circle(V) short of A B
  P = intersect(c, a)
  Q = intersect(c, b)
  d = circle(P) over half P Q
  e = circle(Q) like d
  R = intersect(d, e) farthest from V
  r = ray(V, R)
}

# P has to be off the line AB.
method drop_perpendicular(P, A, B) -> l "Drop a perpendicular from {P} to {A}{B}" {
  base = line(A, B)
  c = circle(P) across base
  X, Y = intersect(c, base)
  d = circle(X) over half X Y
  e = circle(Y) like d
  R = intersect(d, e) farthest from P
  l = line(P, R)
}

method raise_perpendicular(A, B) -> l "Raise a perpendicular to {A}{B} at {A}" {
  base = line(A, B)
  c = circle(A) short of B
  X, Y = intersect(c, base)
  d = circle(X) over half X Y
  e = circle(Y) like d
  R = intersect(d, e) left of A B
  l = line(A, R)
}

# P has to be off the line AB. The angle at A is copied to P, as a corresponding angle.
method parallel(P, A, B) -> l "Draw the parallel to {A}{B} through {P}" {
  base = ray(A, B)
  transversal = ray(A, P)
  c = circle(A) short of P B
  X = intersect(c, transversal)
  Y = intersect(c, base)
  d = circle(P) like c
  S = intersect(d, transversal) farthest from A
  e = circle(S, X, Y)
  T = intersect(d, e) nearest B
  l = line(P, T) "Draw the line through {P} and {T}. It meets {transversal} at the same angle as {base} does."
}

# The copy has its vertex at W and one arm through X. Its other arm, r, is on the left of WX.
# A, V and B mustn't be in line.
method copy_angle(A, V, B, W, X) -> r "Copy the angle {A}{V}{B}" {
  a = ray(V, A)
  b = ray(V, B)
  x = ray(W, X)
  c = circle(V) short of A B
  P = intersect(c, a)
  Q = intersect(c, b)
  d = circle(W) like c
  S = intersect(d, x)
  e = circle(S, P, Q)
  T = intersect(d, e) left of W X
  r = ray(W, T)
}

method triangle(A, B, C) "Draw the triangle {A}{B}{C}" {
  segment(A, B)
  segment(B, C)
  segment(C, A)
}
