import ./helpers { midpoint, plan_of, two_circles, two_points }

fn complaint(text: Str) -> Text {
  _ = plan_of(text) catch e { return "{e.location.line}: {e.message}" }
  "accepted"
}

test "labels become the steps that made them" {
  steps = plan_of("{two_circles}; P, Q = intersect(d, c); segment(Q, A)").steps
  expect steps.map(step => step.label else "-") == ["A", "B", "c", "d", "P", "Q", "-"]
  expect steps[3].action == :circle(1, 1, 0)
  expect steps[4].action == :intersect(3, 2, :first)
  expect steps[5].action == :intersect(3, 2, :chosen(Choice { rule: :other, points: [4] }))
  expect steps[6].action == :straight(:segment, 5, 0)
}

test "nothing is used before it's constructed" {
  expect complaint("{two_points}; line(A, C); C = point(1, 1)")
    == "3: C hasn't been constructed yet"
  expect complaint("{two_circles}; P = intersect(c, d) nearest P")
    == "5: P hasn't been constructed yet"
}

test "a label can't be given twice" {
  expect complaint("{two_points}; A = circle(A, B)")
    == "3: the label A already names something else"
  expect complaint("{two_circles}; P, P = intersect(c, d)")
    == "5: the label P already names something else"
}

test "a step needs the right kinds of object, and the right number of labels" {
  expect complaint("{two_circles}; line(A, c)") == "5: c isn't a point"
  expect complaint("{two_circles}; P = intersect(c, A)") == "5: A isn't a line or a circle"
  expect complaint("point(0, 0)") == "1: a point needs one label"
  expect complaint("{two_points}; l, m = line(A, B)") == "3: a shape has at most one label"
  expect complaint("{two_circles}; intersect(c, d)")
    == "5: an intersection needs one label, or two to take both points"
}

fn labels(text: Str) -> Text {
  plan_of(text).steps.map(step => step.label else "-").join(" ")
}

test "a method's points get new labels at each use, and its results get the caller's" {
  expect labels("{two_points}; P = midpoint(A, B); M = midpoint(A, P); {midpoint}")
    == "A B - - P₁ Q₁ - - P - - P₂ Q₂ - - M"
  expect labels("{two_points}; l = bisector(A, B); midpoint(A, B); {midpoint}")
    == "A B - - P₁ Q₁ l - - P₂ Q₂ - - M₁"
  expect labels("{two_points}; bisector(A, B); P1 = point(1, 1); {midpoint}")
    == "A B - - P₂ Q₁ - P1"
  expect subscript(1_234_567_890) == "₁₂₃₄₅₆₇₈₉₀"
}

test "a method and its caller can't see each other's labels" {
  expect complaint("{two_points}; M = midpoint(A, B); line(M, P); {midpoint}")
    == "4: P hasn't been constructed yet"
  expect complaint("{two_points}; f(A); method f(X) \{; line(X, B); }")
    == "5: B hasn't been constructed yet (in f, used at f:3)"
}

test "a method has to be used as it's defined" {
  expect complaint("{two_points}; f(A)") == "3: there's no step or method called f"
  expect complaint("{two_points}; midpoint(A); {midpoint}") == "3: midpoint needs 2 objects"
  expect complaint("{two_points}; M, N = midpoint(A, B); {midpoint}")
    == "3: midpoint gives 1 result"
  expect complaint("{two_points}; A = midpoint(A, B); {midpoint}")
    == "3: the label A already names something else"
}

test "a faulty method is refused" {
  expect complaint("method f() -> P \{; }; f()") == "1: f never constructs P"
  expect complaint("method f() \{; }; method f() \{; }") == "3: f is already defined at f:1"
  expect complaint("method f(A) -> A \{; }") == "1: the label A appears twice in f's first line"
  expect complaint("method line(A) \{; }") == "1: a method can't be called line"
  expect complaint("method f() \{") == "1: the method f has no closing `}`"
  expect complaint("method f() \{; g(); }; method g() \{; f(); }; f()")
    == "5: f uses itself, so it would never end (in g, used at f:2; in f, used at f:7)"
}

test "a caption can name only what exists by the end of its line" {
  expect complaint("A = point(0, 0) \"\{A} and \{B}\"; B = point(1, 0)")
    == "1: B hasn't been constructed yet"
  expect complaint("A = point(0, 0) \"\{A\"") == "1: a `\{` in the caption isn't closed"
}
