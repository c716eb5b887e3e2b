import ./helpers { marks_of, plan_of, two_points }

// Returns where each point's label is, relative to the point.
fn offsets(text: Str) -> List<Point> {
  plan = plan_of(text)
  marks = marks_of(plan)
  var found = List<Point>()
  for id, spot in place(plan, marks) {
    expect (spot is none) == (plan.steps[id].label is none)
    if marks[id].ink is :dot(dot) and spot?.middle is some(middle) { found.push(middle - dot) }
  }

  found
}

test "a label is beside its point, and off the lines through it" {
  [a, b, _] =
    offsets("{two_points}; C = point(0, 2); line(A, B); line(A, C)") else panic("3 points")
  expect a.x.abs() > 8.0 and a.y.abs() > 10.0 and a.length() < 30.0
  expect b.y.abs() > 10.0 and b.length() < 30.0
}

test "labels of points at one spot don't overlap" {
  found = offsets("A = point(0, 0); B = point(0, 0); C = point(0, 0); D = point(0, 0)")
  for at, a in found {
    expect found[..at].all(b => (a.x - b.x).abs() >= 14.0 or (a.y - b.y).abs() >= 18.0)
  }
}

test "a label can take the place of one that has faded" {
  found = offsets("helper A = point(0, 0); B = point(1, 0); C = point(0, 0)")
  expect found[0] == found[2]
}
