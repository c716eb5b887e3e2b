import ./helpers { midpoint, plan_of, two_circles, two_points }

test "an object is needed until the last step that uses it or names it" {
  expect last_uses(plan_of("{two_circles}; P = intersect(c, d) nearest B; line(A, P)"))
    == [5, 4, 4, 4, 5, 5]
  expect last_uses(plan_of("{two_circles}; line(A, B) \"Forget \{c}.\"")) == [4, 4, 4, 3, 4]

  // P₁ and Q₁ stay until M is marked on "line P₁Q₁".
  expect last_uses(plan_of("{two_points}; M = midpoint(A, B); {midpoint}"))
    == [8, 8, 5, 5, 8, 8, 8, 8, 8]
}

test "a chosen width uses all that it names" {
  given = "{two_points}; C = point(1, 1)"
  expect last_uses(plan_of("{given}; circle(C) {each("over half", "short of")} A B"))
    == [3, 3, 3, 3]
  expect last_uses(plan_of("{given}; l = line(A, B); circle(C) across l")) == [3, 3, 4, 4, 4]

  // Inside a method, the caption says "line AB".
  method = "method f(A, B, C) \"Go\" \{; l = line(A, B); circle(C) across l; }"
  expect last_uses(plan_of("{given}; f(A, B, C); {method}")) == [4, 4, 4, 4, 4]
}

test "a copy uses its circle and that circle's center, and doesn't make it a helper" {
  copied = "{two_points}; C = point(1, 1); c = circle(A, B); circle(C) like c"
  expect last_uses(plan_of(copied)) == [4, 3, 4, 4, 4]
  expect helpers(plan_of(copied)) == [false, false, false, false, false]
}

// The given points are A, B and C, and the method's two steps come last.
fn last_use_of_c(heading: Str, call: Str) -> Id {
  method = "method f(X, Y, Z) {heading} \{; line(X, Y); ray(X, Y); }"
  last_uses(plan_of("{two_points}; C = point(1, 1); {call}; {method}"))[2]
}

test "a heading uses what it names, at each step that's under it" {
  expect last_use_of_c("", "f(A, B, C)") == 4
  expect last_use_of_c(`"Near {Z}"`, "f(A, B, C)") == 4
  expect last_use_of_c(`"Near {X}"`, "f(A, B, C)") == 2
  expect last_use_of_c("", "g(A, B, C); method g(X, Y, Z) \{; f(X, Y, X); }") == 4
  expect last_use_of_c("", "g(C); f(A, B, A); method g(X) \{; }") == 2
}

test "only the caller's caption counts, if it replaces a heading" {
  expect last_use_of_c(each("", `"Near {Z}"`), `f(A, B, C) "Near {A}"`) == 2
  expect last_use_of_c(each("", `"Near {X}"`), `f(A, B, A) "Near {C}"`) == 4
}

test "a shape with no label goes by its points in a heading" {
  expect last_use_of_c("", "l = line(A, C); f(A, B, l)") == 3
  inside = "method g(X, Y, Z) \{; l = line(X, Z); f(X, Y, l); }"
  expect last_use_of_c("", "g(A, B, C) \"Go\"; {inside}") == 5
}
