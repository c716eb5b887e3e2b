import ./helpers { plan_of, two_circles, two_points }

fn complaint(text: Str) -> Text {
  _ = plan_of(text) catch e { return "{e.location.line}: {e.message}" }
  "accepted"
}

test "labels become the steps that made them" {
  steps = plan_of("{two_circles}; P, Q = intersect(d, c); segment(Q, A)").steps
  expect steps.map(step => step.label else "-") == ["A", "B", "c", "d", "P", "Q", "-"]
  expect steps[3].action == :circle(1, 1, 0)
  expect steps[4].action == :intersect(3, 2, :first)
  expect steps[5].action == :intersect(3, 2, :chosen(Choice { rule: :other, points: [4] }))
  expect steps[6].action == :straight(:segment, 5, 0)
}

test "nothing is used before it's constructed" {
  expect complaint("{two_points}; line(A, C); C = point(1, 1)")
    == "3: C hasn't been constructed yet"
  expect complaint("{two_circles}; P = intersect(c, d) nearest P")
    == "5: P hasn't been constructed yet"
}

test "a label can't be given twice" {
  expect complaint("{two_points}; A = circle(A, B)")
    == "3: the label A already names something else"
  expect complaint("{two_circles}; P, P = intersect(c, d)")
    == "5: the label P already names something else"
}

test "a step needs the right kinds of object, and the right number of labels" {
  expect complaint("{two_circles}; line(A, c)") == "5: c isn't a point"
  expect complaint("{two_circles}; P = intersect(c, A)") == "5: A isn't a line or a circle"
  expect complaint("point(0, 0)") == "1: a point needs one label"
  expect complaint("{two_points}; l, m = line(A, B)") == "3: a shape has at most one label"
  expect complaint("{two_circles}; intersect(c, d)")
    == "5: an intersection needs one label, or two to take both points"
}
