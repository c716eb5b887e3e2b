title "Bisecting an angle"

# A is a point on one arm of the angle at V, and `arm` is the other arm.
method bisect(V, A, arm) -> r "Bisect the angle at {V}" {
  c = circle(V, A)
  P = intersect(c, arm)
  d = circle(A, V)
  e = circle(P, V)
  Q = intersect(d, e) other than V
  r = ray(V, Q) "The ray from {V} through {Q} cuts the angle in half."
}

V = point(0, 0)
A = point(4, 0)
B = point(3, 4.5)
ray(V, A)
s = ray(V, B)
b = bisect(V, A, s)
