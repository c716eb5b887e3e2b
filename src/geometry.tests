import vectors { vec2 }

fn straight(extent: Extent, x1: F64, y1: F64, x2: F64, y2: F64) -> Shape {
  :straight(Straight { extent, start: vec2(x1, y1), end: vec2(x2, y2) })
}

fn circle(x: F64, y: F64, radius: F64) -> Shape { :circle(Circle { center: vec2(x, y), radius }) }

fn shown(first: Shape, second: Shape) -> Text {
  :at(points) = meet(first, second) else return "overlap"
  points.map(point => "({point.x.round_to(6) + 0.0}, {point.y.round_to(6) + 0.0})").join(" ")
}

test "circles cross, touch, miss and overlap" {
  expect shown(circle(0, 0, 5), circle(8, 0, 5)) == "(4, 3) (4, -3)"
  expect shown(circle(0, 0, 0.1), circle(0.3, 0, 0.2)) == "(0.1, 0)"
  expect shown(circle(0, 0, 1), circle(1, 0, 2)) == "(-1, 0)"
  expect shown(circle(0, 0, 1), circle(3, 0, 1)) == ""
  expect shown(circle(0, 0, 5), circle(1, 0, 1)) == ""
  expect shown(circle(0, 0, 1), circle(0, 0, 2)) == ""
  expect shown(circle(0, 0, 1), circle(0, 0, 1)) == "overlap"
}

test "a ray or a segment meets a circle only where it runs" {
  expect shown(straight(:line, 0, 3, 1, 3), circle(0, 0, 5)) == "(-4, 3) (4, 3)"
  expect shown(straight(:ray, 0, 3, 1, 3), circle(0, 0, 5)) == "(4, 3)"
  expect shown(straight(:segment, 0, 3, 1, 3), circle(0, 0, 5)) == ""
  expect shown(straight(:segment, 0, 3, 4, 3), circle(0, 0, 5)) == "(4, 3)"
  expect shown(circle(0, 0, 5), straight(:line, 7, 5, 8, 5)) == "(0, 5)"
}

test "straight shapes cross, run side by side, touch end to end and overlap" {
  expect shown(straight(:line, 0, 0, 1, 1), straight(:line, 4, 0, 4, 1)) == "(4, 4)"
  expect shown(straight(:line, 0, 0, 1, 1), straight(:segment, 4, 0, 4, 1)) == ""
  expect shown(straight(:line, 0, 0, 1, 1), straight(:line, 0, 1, 1, 2)) == ""
  expect shown(straight(:segment, 0, 0, 1, 0), straight(:ray, 1, 0, 2, 0)) == "(1, 0)"
  expect shown(straight(:ray, 0, 0, -1, 0), straight(:ray, 1, 0, 2, 0)) == ""
  expect shown(straight(:ray, 0, 0, 1, 0), straight(:ray, 2, 0, 1, 0)) == "overlap"
}

// A small grid makes tangents and shared points common.
type Coordinate = Int where -4 <= it <= 4
data Spot { x: Coordinate, y: Coordinate }

fn Spot.point(self) -> Point { vec2(F64(@x), F64(@y)) / 7.0 }

fn shape_through(extent: Extent?, a: Spot, b: Spot) -> Shape {
  if extent is some(kind) {
    return :straight(Straight { extent: kind, start: a.point(), end: b.point() })
  }

  :circle(Circle { center: a.point(), radius: distance(a.point(), b.point()) })
}

// This goes by distances alone, to share no formula with the code.
fn lies_on(point: Point, shape: Shape) -> Bool {
  match shape {
    :circle(it) => distance(it.center, point).is_near(it.radius, 1e-9)
    :straight(it) => {
      (a, b, whole) =
        (distance(it.start, point), distance(it.end, point), distance(it.start, it.end))
      (a + b).is_near(whole, 1e-9)
        or (it.extent != :segment and (a - b).is_near(whole, 1e-9))
        or (it.extent == :line and (b - a).is_near(whole, 1e-9))
    }
  }
}

test "every crossing is on both shapes, and no shared point of the grid is missed" (
  kinds: (Extent?, Extent?),
  spots: [Spot; 4],
) {
  if spots[0] == spots[1] or spots[2] == spots[3] { return }
  first = shape_through(kinds.0, spots[0], spots[1])
  second = shape_through(kinds.1, spots[2], spots[3])
  :at(points) = meet(first, second) else return
  expect points.all(point => lies_on(point, first) and lies_on(point, second))
  for x in -4..=4 {
    for y in -4..=4 {
      point = Spot { x, y }.point()
      if lies_on(point, first) and lies_on(point, second) {
        expect points.count(found => coincide(found, point)) == 1
      }
    }
  }
}
