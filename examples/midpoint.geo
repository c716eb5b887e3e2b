title "The middle of a segment"

method bisector(A, B) -> l "Bisect {A}{B}" {
  c = circle(A, B)
  d = circle(B, A)
  P, Q = intersect(c, d)
  l = line(P, Q)
}

A = point(0, 0)      # y runs upward, and any scale will do
B = point(4, 1)
s = segment(A, B)
helper l = bisector(A, B)
M = intersect(l, s) "{M} is halfway from {A} to {B}."
