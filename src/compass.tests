fn arcs_of(degrees: [(Int, Int)]) -> List<Arc> {
  degree = arcs.turn / 360
  degrees.map(((start, end)) => Arc { start: start * degree, end: end * degree })
}

fn route(degrees: [(Int, Int)], angle: F64) -> List<(F64, F64)> {
  shortest_route(arcs_of(degrees), angle.to_radians())
    .map(sweep => (sweep.from.to_degrees().round(), sweep.to.to_degrees().round()))
}

test "the compass takes the shortest way around its arcs" {
  expect route([(50, 70)], 0) == [(50.0, 70.0)]
  expect route([(50, 70)], 100) == [(70.0, 50.0)]
  expect route([(50, 70), (290, 310)], 80) == [(70.0, 50.0), (-50.0, -70.0)]
  expect route([(50, 70), (290, 310)], 640) == [(650.0, 670.0), (770.0, 790.0)]
}

test "a whole circle starts where the pencil is" {
  expect route([(0, 360)], 30) == [(30.0, 390.0)]
  expect route([(0, 360)], 390) == [(390.0, 30.0)]
}

test "the needle is set down before the compass opens" {
  var compass = Compass.new(200.0), clock = 0
  compass.measure(edit clock, vec2(100.0, 400.0), vec2(300.0, 400.0))
  expect compass.track.keys[1..].map(key => (key.value.needle.x, key.value.width))
    == [(100.0, 20.0), (100.0, 200.0)]
}

test "the compass turns over to stay upright and on the page" {
  var compass = Compass.new(200.0), clock = 0
  compass.measure(edit clock, vec2(500.0, 400.0), vec2(300.0, 400.0))
  expect compass.track.current().side == -1.0
  compass.measure(edit clock, vec2(500.0, 20.0), vec2(300.0, 20.0))
  expect compass.track.current().side == 1.0
}

// Returns the side for each arc of a circle whose radius is 200.
fn sides(center: Point, degrees: [(Int, Int)]) -> List<F64> {
  var compass = Compass.new(200.0), clock = 0
  strokes = compass.swing(edit clock, Circle { center, radius: 200.0 }, arcs_of(degrees))
  strokes.map(
    it => compass.track.keys.first_where(key => key.time == it.span.end)?.value.side else 0.0
  )
}

test "the compass turns over between two arcs of a circle, if the hinge needs it" {
  expect sides(vec2(480.0, 100.0), [(0, 10), (170, 180)]) == [-1.0, 1.0]
  expect sides(vec2(480.0, 310.0), [(0, 10), (170, 180)]) == [1.0, 1.0]
}

test "an arc can leave the page between its ends" {
  circle = Circle { center: vec2(480.0, 100.0), radius: 101.0 }
  lap = tau * F64(each(-2..3))
  expect not stays_on_page(circle, Sweep { from: lap - 1.0, to: lap - 2.0 })
  expect stays_on_page(circle, Sweep { from: lap - 1.0, to: lap + 4.0 })
}
