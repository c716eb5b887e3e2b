# Standard methods, for use with --methods.

method perpendicular_bisector(A, B) -> l "Draw the perpendicular bisector of {A}{B}" {
  c = circle(A, B)
  d = circle(B, A)
  P, Q = intersect(c, d)
  l = line(P, Q)
}

method midpoint(A, B) -> M "Find the midpoint of {A}{B}" {
  l = perpendicular_bisector(A, B)
  s = segment(A, B)
  M = intersect(l, s)
}

method bisect_angle(A, V, B) -> r "Bisect the angle {A}{V}{B}" {
  arm = ray(V, B)
  c = circle(V, A)
  P = intersect(c, arm)
  d = circle(A, V)
  e = circle(P, V)
  Q = intersect(d, e) other than V
  r = ray(V, Q)
}

# P has to be off the line AB.
method drop_perpendicular(P, A, B) -> l "Drop a perpendicular from {P} to {A}{B}" {
  c = circle(A, P)
  d = circle(B, P)
  R = intersect(c, d) other than P
  l = line(P, R)
}

method raise_perpendicular(A, B) -> l "Raise a perpendicular to {A}{B} at {A}" {
  c = circle(A, B)
  d = circle(B, A)
  O = intersect(c, d) left of A B
  e = circle(O, A)
  r = ray(B, O)
  T = intersect(r, e) other than B
  l = line(A, T)
}

# P has to be off the line AB. The line is the fourth side of a parallelogram.
method parallel(P, A, B) -> l "Draw the parallel to {A}{B} through {P}" {
  c = circle(P, A, B)
  d = circle(B, A, P)
  R = intersect(c, d) farthest from A
  l = line(P, R)
}

method triangle(A, B, C) "Draw the triangle {A}{B}{C}" {
  segment(A, B)
  segment(B, C)
  segment(C, A)
}
