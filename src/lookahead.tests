import ./helpers { midpoint, plan_of, two_circles, two_points }

// Returns a letter for each step: h for a helper and k for a mark that's kept.
fn roles(text: Str) -> Text {
  helpers(plan_of(text)).map(it => if it { "h" } else { "k" }).join("")
}

test "a circle is a helper if a point is taken from it, unless the teacher says otherwise" {
  expect roles(two_circles) == "kkkk"
  expect roles("{two_circles}; l = line(A, B); P = intersect(l, c)") == "kkhkkk"
  expect roles("{two_circles}; P = point(d) at 30") == "kkkhk"
  expect roles("{two_points}; keep c = circle(A, B); helper l = line(A, B); P = intersect(l, c)")
    == "kkkhk"
}

test "a method keeps its results and its unnamed marks, unless the call is a helper" {
  expect roles("{two_points}; M = midpoint(A, B); {midpoint}") == "kkhhhhhhk"
  expect roles("{two_points}; bisector(A, B); {midpoint}") == "kkhhhhk"

  method =
    "method f(A, B) \{; segment(A, B); l = line(A, B); keep r = ray(A, B); helper ray(B, A); }"
  expect roles("{two_points}; f(A, B); {method}") == "kkkhkh"
  expect roles("{two_points}; helper f(A, B); {method}") == "kkhhhh"
}

test "the outermost word on a result holds, and leaves the method's other marks alone" {
  words = List.filled_by(3, _ => each("", "keep", "helper"))
  (shape, usual) = each(("circle", "h"), ("line", "k"))
  methods = """
    method outer(A, B) -> r \{; {words[1]} r = inner(A, B); }
    method inner(A, B) -> s \{
      {words[2]} s = {shape}(A, B); l = ray(A, B); segment(A, B); keep m = line(B, A)
      n = circle(B, A); P = intersect(s, n) {if shape == "line" { "rightmost" } else { "upper" }}
    }
    """
  result = match words.first_where(word => word != "") {
    some(word) => word[..1]
    none => usual
  }

  others = if words[0] == "helper" { "hhhhh" } else { "hkkhh" }
  expect roles("{two_points}; {words[0]} {each("x = ", "")}outer(A, B); {methods}")
    == "kk{result}{others}"
}

test "a result that's a working mark of an outer method is a helper, unless that method keeps it" {
  inner = "method inner(A, B) -> l \{; {each("", "keep", "helper")} l = line(A, B); }"
  (word, role) = each(("", "h"), ("keep", "k"), ("helper", "h"))
  methods = "method outer(A, B) \{; {word} l = inner(A, B); }; {inner}"
  expect roles("{two_points}; {each("", "keep")} outer(A, B); {methods}") == "kk{role}"
  expect roles("{two_points}; helper outer(A, B); {methods}") == "kkh"
}

test "a result that an outer method leaves unnamed follows its word, unless that call is a helper" {
  (word, role) = each(("keep", "k"), ("helper", "h"))
  methods =
    "method outer(A, B) \{; inner(A, B); }; method inner(A, B) -> l \{; {word} l = line(A, B); }"
  expect roles("{two_points}; {each("", "keep")} outer(A, B); {methods}") == "kk{role}"
  expect roles("{two_points}; helper outer(A, B); {methods}") == "kkh"
}

test "an object is needed until the last step that uses it or names it" {
  expect last_uses(plan_of("{two_circles}; P = intersect(c, d) nearest B; line(A, P)"))
    == [5, 4, 4, 4, 5, 5]
  expect last_uses(plan_of("{two_circles}; line(A, B) \"Forget \{c}.\"")) == [4, 4, 4, 3, 4]

  // P₁ and Q₁ stay until M is marked on "line P₁Q₁".
  expect last_uses(plan_of("{two_points}; M = midpoint(A, B); {midpoint}"))
    == [8, 8, 5, 5, 8, 8, 8, 8, 8]
}

test "a chosen width uses all that it names" {
  given = "{two_points}; C = point(1, 1)"
  expect last_uses(plan_of("{given}; circle(C) {each("over half", "short of")} A B"))
    == [3, 3, 3, 3]
  expect last_uses(plan_of("{given}; l = line(A, B); circle(C) across l")) == [3, 3, 4, 4, 4]

  // Inside a method, the caption says "line AB".
  method = "method f(A, B, C) \"Go\" \{; l = line(A, B); circle(C) across l; }"
  expect last_uses(plan_of("{given}; f(A, B, C); {method}")) == [4, 4, 4, 4, 4]
}

test "a copy uses its circle and that circle's center, and doesn't make it a helper" {
  copied = "{two_points}; C = point(1, 1); c = circle(A, B); circle(C) like c"
  expect last_uses(plan_of(copied)) == [4, 3, 4, 4, 4]
  expect roles(copied) == "kkkkk"
}

// The given points are A, B and C, and the method's two steps come last.
fn last_use_of_c(heading: Str, call: Str) -> Id {
  method = "method f(X, Y, Z) {heading} \{; line(X, Y); ray(X, Y); }"
  last_uses(plan_of("{two_points}; C = point(1, 1); {call}; {method}"))[2]
}

test "a heading uses what it names, at each step that's under it" {
  expect last_use_of_c("", "f(A, B, C)") == 4
  expect last_use_of_c(`"Near {Z}"`, "f(A, B, C)") == 4
  expect last_use_of_c(`"Near {X}"`, "f(A, B, C)") == 2
  expect last_use_of_c("", "g(A, B, C); method g(X, Y, Z) \{; f(X, Y, X); }") == 4
  expect last_use_of_c("", "g(C); f(A, B, A); method g(X) \{; }") == 2
}

test "only the caller's caption counts, if it replaces a heading" {
  expect last_use_of_c(each("", `"Near {Z}"`), `f(A, B, C) "Near {A}"`) == 2
  expect last_use_of_c(each("", `"Near {X}"`), `f(A, B, A) "Near {C}"`) == 4
}

test "a shape with no label goes by its points in a heading" {
  expect last_use_of_c("", "l = line(A, C); f(A, B, l)") == 3
  inside = "method g(X, Y, Z) \{; l = line(X, Z); f(X, Y, l); }"
  expect last_use_of_c("", "g(A, B, C) \"Go\"; {inside}") == 5
}
