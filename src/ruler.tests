import vectors { vec2 }

fn strokes(length: F64, second_point: F64) -> List<(F64, F64)> {
  passes(length, second_point, 300).map(pass => (pass.from, pass.to))
}

test "a line that fits the ruler takes one stroke" { expect strokes(250, 200) == [(0.0, 250.0)] }

test "the ruler slides on and back along a longer line" {
  expect strokes(600, 100) == [(0.0, 300.0), (300.0, 500.0), (500.0, 600.0)]
  expect strokes(700, 600) == [(300.0, 600.0), (600.0, 700.0), (300.0, 100.0), (100.0, 0.0)]
}

test "the ruler isn't upside down for a line that runs leftward" {
  var ruler = Ruler.new(100.0), clock = 0
  _ = ruler.draw(edit clock, vec2(300.0, 50.0), vec2(200.0, 50.0), vec2(200.0, 50.0))
  pose = ruler.track.current()
  expect pose.angle == 0.0 and pose.middle == vec2(250.0, 50.0) and pose.tip == vec2(200.0, 50.0)
}
