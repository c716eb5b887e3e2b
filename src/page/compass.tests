// How the compass is held, and where it's set to each width.
import ../geometry { Point, distance }
import ../helpers { Triangle, plan_of, standard_methods, textbook_methods }
import ../plan { Plan }
import ../sketch { Recipe, generated }
import ./ink { center_of, check_picture, radius_for }
import ./reader { Page, page_of }
import ./viewer { Document }
import ./watch { Watch, watch_compass }

test "the hinge is in view while the compass works, if either way up allows it" (recipe: Recipe) {
  check_hinge(generated(recipe))
}

test "the hinge is in view as the arcs of a parallel are drawn" {
  given = "A = point(0, 0); B = point(6, 0); P = point(2, 3); line(A, B)"
  page = page_of(plan_of("{given}; l = parallel(P, A, B); {standard_methods}"))
  watch = watch_compass(page.document)
  [stroke] = page.drawn[each(4, 5)].strokes else panic("expected one arc")
  for time in moments(stroke.start, stroke.end) {
    expect watch.sees(page.document.origin_of(watch.hinge, time))
  }
}

test "the hinge is in view in each method of both files, on any triangle" (
  triangle: Triangle,
  which: u8,
) {
  uses = [
    "parallel(C, A, B)",
    "bisect_angle(B, A, C)",
    "midpoint(A, C)",
    "drop_perpendicular(C, A, B)",
    "raise_perpendicular(A, C)",
  ]
  methods = each(standard_methods, textbook_methods)
  plan = plan_of("{triangle.corners()}; {uses[Int(which) % uses.size]}; {methods}")
  check_hinge(plan)
  check_settings(plan)
}

test "the compass is set on the marks that give its width, or else on its own center" (
  recipe: Recipe,
) {
  check_settings(generated(recipe))
}

test "a width is copied from a helper's short arc, long after its point was taken" {
  plan = plan_of("""
    helper O = point(0, 0); A = point(6, 0); B = point({each("1, 5", "-3, -2", "7, 1")})
    c = circle(O) short of A; r = ray(O, B); P = intersect(c, r)
    circle(A, B); circle(B) like c
    """)
  check_settings(plan)
  check_hinge(plan)
  check_picture(plan)
}

fn check_hinge(plan: Plan) {
  Page { document, drawn, .. } = page_of(plan)
  watch = watch_compass(document)
  for id, it in drawn {
    if plan.steps[id].action is not :circle(_, _) { continue }
    for stroke in it.strokes {
      watch.check_move(document, moments(stroke.start, stroke.end))
    }
  }

  for (start, end) in watch.settings(document) {
    watch.check_move(document, moments(start, end))

    // Even if neither way suits all of the move, one may suit the width that it ends on.
    watch.check_move(document, [end])
  }
}

// The margin is for how far the hinge could stray between two moments.
fn Watch.check_move(self, document: Document, times: [F64]) {
  holds = times.map(time => @hold_at(document, time))
  expect holds.all(it => it.is_clockwise == holds[0].is_clockwise)
  if holds.all(it => @sees(it.turned_over, 2.0)) { expect holds.all(it => @sees(it.hinge)) }
}

// Where the hinge is, and where it would be if the compass were turned over on the same two points.
data Hold { hinge: Point, turned_over: Point, is_clockwise: Bool }

fn Watch.hold_at(self, document: Document, time: F64) -> Hold {
  [needle, hinge, pencil] = [@needle, @hinge, @pencil].map(it => document.origin_of(it, time))
    else panic("expected three parts")
  Hold {
    hinge,
    turned_over: needle + pencil - hinge,
    is_clockwise: (hinge - needle).cross(pencil - hinge) > 0.0,
  }
}

fn moments(start: F64, end: F64) -> List<F64> {
  List.filled_by(61, at => start + (end - start) * F64(at) / 60.0)
}

// Finds each circle's setting of the width, and looks at where the needle and the pencil are.
fn check_settings(plan: Plan) {
  page = page_of(plan)
  watch = watch_compass(page.document)
  settings = watch.settings(page.document)
  var before: F64? = none
  for id, drawn in page.drawn {
    :circle(center, width) = plan.steps[id].action else continue
    (card, radius) = (page.cards[id].showing, radius_for(page, plan, center, width))
    own = settings.filter(((start, _)) => card.appears <= start < card.gone)
    expect own.size <= 1
    if before is some(last) and not last.is_near(radius, 0.1) { expect own.size == 1 }
    before = radius

    (start, end) = own.first() else continue
    expect end < drawn.strokes[0].start
    pencil = page.document.origin_of(watch.pencil, end) - watch.low
    needle = match width {
      :between(from, to) => {
        expect distance(pencil, page.drawn[to].at()) < 0.1
        from
      }
      :over_half(_, _) | :short_of(_, _) | :across(_) => {
        expect distance(pencil, drawn.strokes[0].points[0]) < 0.1
        center
      }
      :like(circle, _) => {
        expect page.drawn[circle].passes_through(pencil) and page.drawn[circle].is_there(start, end)
        center_of(plan, circle)
      }
    }

    expect page.drawn[needle].is_there(start, end)
    for time in [start, end] {
      spot = page.document.origin_of(watch.needle, time) - watch.low
      expect distance(spot, page.drawn[needle].at()) < 0.1
    }
  }
}
