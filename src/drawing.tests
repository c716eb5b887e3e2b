import ./geometry { distance }
import ./helpers { marks_of, plan_of, two_circles, two_points }
import ./sketch { Recipe, generated }

// Returns the length of each stroke in whole pixels, or -1 for a whole circle.
fn lengths(ink: Ink) -> List<F64> {
  match ink {
    :dot(_) => []
    :ruled(from, to) => [distance(from, to).round()]
    :swung(circle, drawn) => drawn.map(arc => {
      if arc.is_whole() {
        -1.0
      } else {
        (arcs.to_radians(arc.end - arc.start) * circle.radius).round()
      }
    })
  }
}

test "a helper circle gets a short arc for each point that's taken from it" {
  expect lengths(marks_of(plan_of("{two_circles}; P = intersect(c, d) upper"))[2].ink) == [60.0]
  expect lengths(marks_of(plan_of("{two_circles}; P, Q = intersect(c, d)"))[2].ink) == [60.0, 60.0]
}

test "a circle is whole if it's kept, gives no point or stops the construction" {
  rest = "d = circle(B, A); P = intersect(c, d) upper"
  expect lengths(marks_of(plan_of("{two_points}; keep c = circle(A, B); {rest}"))[2].ink) == [-1.0]
  expect lengths(marks_of(plan_of("{two_points}; helper circle(A, B)"))[2].ink) == [-1.0]
  expect lengths(
    marks_of(plan_of("{two_points}; c = circle(A, B); {rest}; Q = intersect(c, c)"))[2].ink
  ) == [-1.0]
}

test "a segment ends at its points, and a ray and a line run past them" {
  marks = marks_of(plan_of("{two_points}; segment(A, B); ray(A, B); line(A, B); helper line(A, B)"))
  expect marks[2..].flat_map(mark => lengths(mark.ink)) == [808.0, 862.0, 916.0, 860.0]
}

test "a lone point is in the middle of the page" {
  expect marks_of(plan_of("A = point(7, 7)"))[0].ink == :dot(page_middle())
}

// Returns points along the ink, no more than a pixel apart.
fn traced(ink: Ink) -> List<Point> {
  match ink {
    :dot(point) => [point]
    :ruled(from, to) => List.filled_by(1201, i => from.mix(to, F64(i) / 1200.0))
    :swung(circle, drawn) => drawn.flat_map(arc => {
      length = arcs.to_radians(arc.end - arc.start) * circle.radius
      count = 1 + (length.to_int() else panic("a length is finite"))
      List.filled_by(
        count + 1,
        i => on_circle(circle, arcs.to_radians(arc.start + (arc.end - arc.start) * i / count)),
      )
    })
  }
}

test "all ink is on the page, and each intersection's dot is on the ink of both shapes" (
  recipe: Recipe,
) {
  plan = generated(recipe)
  marks = marks_of(plan)
  for id, mark in marks {
    expect traced(mark.ink)
      .all(at => -0.01 <= at.x <= page_width + 0.01 and -0.01 <= at.y <= page_height + 0.01)
    for shape in plan.steps[id].action.taken_from() {
      expect mark.ink is :dot(dot) and traced(marks[shape].ink).any(at => distance(at, dot) <= 0.51)
    }
  }
}
