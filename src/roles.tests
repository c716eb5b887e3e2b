import ./helpers { midpoint, plan_of, two_circles, two_points }
import ./lookahead

// Returns a letter for each step: h for a helper and k for a mark that's kept.
fn roles(text: Str) -> Text {
  lookahead.helpers(plan_of(text)).map(it => if it { "h" } else { "k" }).join("")
}

test "a circle is a helper if a point is taken from it, unless the teacher says otherwise" {
  expect roles(two_circles) == "kkkk"
  expect roles("{two_circles}; l = line(A, B); P = intersect(l, c)") == "kkhkkk"
  expect roles("{two_circles}; P = point(d) at 30") == "kkkhk"
  expect roles("{two_points}; keep c = circle(A, B); helper l = line(A, B); P = intersect(l, c)")
    == "kkkhk"
}

test "a method keeps its results and its unnamed marks, unless the call is a helper" {
  expect roles("{two_points}; M = midpoint(A, B); {midpoint}") == "kkhhhhhhk"
  expect roles("{two_points}; bisector(A, B); {midpoint}") == "kkhhhhk"

  method =
    "method f(A, B) \{; segment(A, B); l = line(A, B); keep r = ray(A, B); helper ray(B, A); }"
  expect roles("{two_points}; f(A, B); {method}") == "kkkhkh"
  expect roles("{two_points}; helper f(A, B); {method}") == "kkhhhh"
}

test "the outermost word on a result holds, and leaves the method's other marks alone" {
  words = List.filled_by(3, _ => each("", "keep", "helper"))
  (shape, usual) = each(("circle", "h"), ("line", "k"))
  methods = """
    method outer(A, B) -> r \{; {words[1]} r = inner(A, B); }
    method inner(A, B) -> s \{
      {words[2]} s = {shape}(A, B); l = ray(A, B); segment(A, B); keep m = line(B, A)
      n = circle(B, A); P = intersect(s, n) {if shape == "line" { "rightmost" } else { "upper" }}
    }
    """
  result = match words.first_where(word => word != "") {
    some(word) => word[..1]
    none => usual
  }

  others = if words[0] == "helper" { "hhhhh" } else { "hkkhh" }
  expect roles("{two_points}; {words[0]} {each("x = ", "")}outer(A, B); {methods}")
    == "kk{result}{others}"
}

test "a result that's a working mark of an outer method is a helper, unless that method keeps it" {
  inner = "method inner(A, B) -> l \{; {each("", "keep", "helper")} l = line(A, B); }"
  (word, role) = each(("", "h"), ("keep", "k"), ("helper", "h"))
  methods = "method outer(A, B) \{; {word} l = inner(A, B); }; {inner}"
  expect roles("{two_points}; {each("", "keep")} outer(A, B); {methods}") == "kk{role}"
  expect roles("{two_points}; helper outer(A, B); {methods}") == "kkh"
}

test "a result that an outer method leaves unnamed follows its word, unless that call is a helper" {
  (word, role) = each(("keep", "k"), ("helper", "h"))
  methods =
    "method outer(A, B) \{; inner(A, B); }; method inner(A, B) -> l \{; {word} l = line(A, B); }"
  expect roles("{two_points}; {each("", "keep")} outer(A, B); {methods}") == "kk{role}"
  expect roles("{two_points}; helper outer(A, B); {methods}") == "kkh"
}
