import vectors { vec2 }
import ./arcs
import ./drawing { on_circle }
import ./geometry { Point, distance }
import ./helpers { marks_of, midpoint, performance_of, plan_of, two_circles, two_points }
import ./motion { Track }
import ./sketch { Recipe, generated }

// Returns the poses at a span's ends, which have to be neighbors for the move to be a single one.
fn poses<T: Copy>(track: Track<T>, span: Span) -> (T, T) {
  at = track.keys.find_last_where(key => key.time == span.start)
    else panic("no keyframe at the start")
  expect track.keys[at + 1].time == span.end
  (track.keys[at].value, track.keys[at + 1].value)
}

fn is_near(a: Point, b: Point) -> Bool { distance(a, b) < 1e-4 }

test "ink appears only at an instrument's tip, and the compass keeps its width as it draws" (
  recipe: Recipe,
) {
  show = performance_of(generated(recipe))
  for stroke in show.cues.flat_map(cue => cue.strokes) {
    match stroke.trace {
      :arc(circle, from, to) => {
        (before, after) = poses(show.compass.track, stroke.span)
        expect before.opacity == 1.0 and is_near(before.needle, circle.center)
        expect before.width.is_near(circle.radius, 1e-4) and before.width < 2.0 * show.compass.leg
        expect before.angle == from and after == compass.Pose { ..before, angle: to }
      }
      :line(from, to) => {
        (before, after) = poses(show.ruler.track, stroke.span)
        expect before.opacity == 1.0
          and before.tip == from
          and after == ruler.Pose { ..before, tip: to }
        edge = vec2(before.angle.cos(), before.angle.sin())
        for tip in [from, to] {
          expect edge.cross(tip - before.middle).abs() < 1e-4
          expect distance(tip, before.middle) < show.ruler.length / 2.0
        }
      }
    }
  }
}

test "the strokes draw all of each mark, and a line's first stroke joins its two points" (
  recipe: Recipe,
) {
  plan = generated(recipe)
  (marks, show) = (marks_of(plan), performance_of(plan))
  for id, cue in show.cues {
    var drawn = 0.0
    for stroke in cue.strokes {
      drawn += match stroke.trace {
        :line(from, to) => distance(from, to)
        :arc(_, from, to) => (to - from).abs()
      }
    }

    match marks[id].ink {
      :dot(_) => expect cue.strokes.is_empty()
      :ruled(start, end) => {
        expect drawn.is_near(distance(start, end), 1e-4)
        for point in plan.steps[id].action.points_used().map(used => marks[used].dot()) {
          expect cue.strokes[0].trace is :line(from, to)
            and (distance(from, point) + distance(point, to)).is_near(distance(from, to), 1e-4)
        }
      }
      :swung(circle, parts) => {
        expect drawn.is_near(arcs.to_radians(parts.sum(arc => arc.end - arc.start)), 1e-6)
        for arc in parts.filter(arc => not arc.is_whole()) {
          middle = on_circle(circle, arcs.to_radians(arc.start + arc.end) / 2.0)
          expect cue.strokes.any(stroke => {
            stroke.trace is :arc(_, from, to)
              and is_near(on_circle(circle, (from + to) / 2.0), middle)
          })
        }
      }
    }
  }
}

test "all that a step uses is on the page throughout it, and only helpers fade" (recipe: Recipe) {
  plan = generated(recipe)
  (marks, show) = (marks_of(plan), performance_of(plan))
  for id, cue in show.cues {
    action = plan.steps[id].action
    for used in action.points_used() + action.shapes_used() {
      expect show.cues[used].drawn_at <= cue.span.start
      if show.cues[used].fade is some(fade) { expect fade.start >= cue.span.end }
    }

    if marks.size == plan.steps.size { expect (cue.fade is not none) == marks[id].is_helper }
  }
}

test "a helper starts to fade as its last use ends" {
  show = performance_of(plan_of("{two_points}; M = midpoint(A, B); segment(A, M); {midpoint}"))
  expect show.cues[2].fade?.start == show.cues[5].span.end
  expect show.cues[6].fade?.start == show.cues[8].span.end
}

test "the compass is opened once for two circles of one width" {
  show = performance_of(plan_of(two_circles))
  expect show.compass.track.keys.all(
    key => key.time < show.cues[3].span.start
      or key.value.width.is_near(show.compass.track.current().width, 1e-6)
  )
  expect show.cues[3].drawn_at - show.cues[3].span.start
    < show.cues[2].drawn_at - show.cues[2].span.start
}
