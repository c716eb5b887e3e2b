fn route(degrees: [(Int, Int)], angle: F64) -> List<(F64, F64)> {
  degree = arcs.turn / 360
  drawn = degrees.map(((start, end)) => Arc { start: start * degree, end: end * degree })
  shortest_route(drawn, angle.to_radians())
    .map(sweep => (sweep.from.to_degrees().round(), sweep.to.to_degrees().round()))
}

test "the compass takes the shortest way around its arcs" {
  expect route([(50, 70)], 0) == [(50.0, 70.0)]
  expect route([(50, 70)], 100) == [(70.0, 50.0)]
  expect route([(50, 70), (290, 310)], 80) == [(70.0, 50.0), (-50.0, -70.0)]
  expect route([(50, 70), (290, 310)], 640) == [(650.0, 670.0), (770.0, 790.0)]
}

test "a whole circle starts where the pencil is" {
  expect route([(0, 360)], 30) == [(30.0, 390.0)]
  expect route([(0, 360)], 390) == [(390.0, 30.0)]
}

test "the needle is set down before the compass opens" {
  var compass = Compass.new(200.0), clock = 0
  compass.measure(edit clock, vec2(100.0, 400.0), vec2(300.0, 400.0))
  expect compass.track.keys[1..].map(key => (key.value.needle.x, key.value.width))
    == [(100.0, 20.0), (100.0, 200.0)]
}

test "the compass turns over to stay upright and on the page" {
  var compass = Compass.new(200.0), clock = 0
  compass.measure(edit clock, vec2(500.0, 400.0), vec2(300.0, 400.0))
  expect compass.track.current().side == -1.0
  compass.measure(edit clock, vec2(500.0, 20.0), vec2(300.0, 20.0))
  expect compass.track.current().side == 1.0
}
