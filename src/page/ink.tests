// Where the dots, lines and arcs lie, and that an instrument's tip draws them.
import math { tau }
import vectors { vec2 }
import ../geometry { Point, distance }
import ../helpers { example_lessons, plan_of, standard_methods, textbook_methods, two_circles }
import ../lookahead
import ../plan { Action, Id, Plan, Width }
import ../sketch { Recipe, generated }
import ./reader { Drawn, Page, page_of }
import ./viewer { Document }

test "the dots, lines and arcs are where their steps say, and are drawn by a tip" (recipe: Recipe) {
  check_picture(generated(recipe))
}

test "the examples' dots, lines and arcs are where their steps say" {
  methods = each(standard_methods, textbook_methods)
  for lesson in example_lessons() { check_picture(plan_of(lesson + methods)) }
}

test "tiny circles, and arcs that pass through angle zero, are where their steps say" {
  far = "D = point({each("8", "400", "40000", "4000000")}, 1)"
  check_picture(plan_of("""
    {two_circles}; P, Q = intersect(c, d); {far}; l = line(A, D); R, S = intersect(l, c)
    e = circle(A, D); m = line(A, B); T = intersect(m, e) rightmost
    """))
}

pub fn check_picture(plan: Plan) {
  page = page_of(plan)
  check_given_points(plan, page)
  check_shapes(plan, page)
  check_arcs(plan, page)
  for id, drawn in page.drawn { check_tips(page.document, plan.steps[id].action, drawn) }
}

// The given points fix the page's scale and position, so they're compared with the furthest two.
fn check_given_points(plan: Plan, page: Page) {
  var pairs = List<(Point, Point)>()
  for id, drawn in page.drawn {
    if plan.steps[id].action is :point(given) {
      pairs.push((given.point * vec2(1.0, -1.0), drawn.at()))
    }
  }

  first = pairs[0]
  furthest = pairs.max_by(pair => distance(pair.0, first.0)) else first
  scale = distance(furthest.1, first.1) / distance(furthest.0, first.0)
  for (given, dot) in pairs {
    expect distance(dot, first.1 + (given - first.0) * scale) < 0.01
  }
}

fn check_shapes(plan: Plan, page: Page) {
  for id, drawn in page.drawn {
    match plan.steps[id].action {
      :point(_) => {}
      :point_on(shape, at) => {
        expect page.drawn[shape].passes_through(drawn.at())
        if plan.steps[shape].action is :straight(_, start, end) {
          expect distance(drawn.at(), page.drawn[start].at().mix(page.drawn[end].at(), at)) < 0.01
        } else {
          // The page's y runs downward.
          center = page.drawn[center_of(plan, shape)].at()
          rightmost = center + vec2(distance(center, drawn.at()), 0.0)
          expect distance(drawn.at(), turned(rightmost, center, -at.to_radians())) < 0.01
        }
      }
      :straight(extent, start, end) => {
        (a, b) = (page.drawn[start].at(), page.drawn[end].at())
        expect drawn.passes_through(a) and drawn.passes_through(b)

        // The ink is straight, and only runs past the ends that its kind of shape does.
        for point in drawn.ink() {
          (to_a, to_b, between) = (distance(point, a), distance(point, b), distance(a, b))
          expect (to_a + to_b).is_near(between, 0.01)
            or (extent != :segment and (to_a - to_b).is_near(between, 0.01))
            or (extent == :line and (to_b - to_a).is_near(between, 0.01))
        }
      }
      :circle(center, width) => {
        radius = radius_for(page, plan, center, width)
        expect drawn.ink().all(it => distance(it, page.drawn[center].at()).is_near(radius, 0.01))
      }
      :intersect(first, second, _) => {
        expect page.drawn[first].passes_through(drawn.at())
        expect page.drawn[second].passes_through(drawn.at())
      }
    }
  }
}

fn Page.apart(self, a: Id, b: Id) -> F64 { distance(@drawn[a].at(), @drawn[b].at()) }

// Works out a width in pixels from the dots on the page, as README.md describes it.
pub fn radius_for(page: Page, plan: Plan, center: Id, width: Width) -> F64 {
  match width {
    :between(a, b) => page.apart(a, b)
    :over_half(a, b) => page.apart(a, b) * 2.0 / 3.0
    :short_of(a, b) => min(page.apart(center, a), page.apart(center, b else a)) / 2.0
    :across(shape) => {
      :straight(extent, start, end) = plan.steps[shape].action else panic("expected a line")
      (o, a, b) = (page.drawn[center].at(), page.drawn[start].at(), page.drawn[end].at())
      foot = a.mix(b, (o - a).dot(b - a) / (b - a).dot(b - a))
      var each_side = max(distance(o, foot) * 3.0 / 4.0, distance(a, b) / 5.0)
      if extent != :line { each_side = min(each_side, distance(foot, a) * 3.0 / 4.0) }
      if extent == :segment { each_side = min(each_side, distance(foot, b) * 3.0 / 4.0) }
      distance(o, foot + (b - a).normalize_or_zero() * each_side)
    }
    :like(circle, _) =>
      distance(page.drawn[center_of(plan, circle)].at(), page.drawn[circle].ink()[0])
  }
}

pub fn center_of(plan: Plan, circle: Id) -> Id {
  :circle(center, _) = plan.steps[circle].action else panic("expected a circle")
  center
}

// An arc runs 30 pixels past a crossing, or less on a small circle, and small gaps are closed.
fn check_arcs(plan: Plan, page: Page) {
  helpers = lookahead.helpers(plan)
  at_fault: List<Id> = plan.steps.get(page.drawn.size)?.action.shapes_used() else []
  for id, drawn in page.drawn {
    :circle(center_id, _) = plan.steps[id].action else continue
    (center, ink) = (page.drawn[center_id].at(), drawn.ink())
    crossings = List
      .filled_by(page.drawn.size, at => at)
      .filter(at => plan.steps[at].action.taken_from().has(id))
      .map(at => page.drawn[at].at())

    if helpers[id] and not crossings.is_empty() and not at_fault.has(id) {
      expect ink.all(point => crossings.any(crossing => distance(point, crossing) < 45.1))

      // The arc is seen to cross on both sides, and doesn't just end at the point.
      overhang = min(0.5, 29.0 / distance(center, ink[0]))
      for crossing in crossings {
        for angle in [-overhang, overhang] {
          expect drawn.passes_through(turned(crossing, center, angle))
        }
      }
    } else {
      for twelfth in 0..12 {
        expect drawn.passes_through(turned(ink[0], center, tau * F64(twelfth) / 12.0))
      }
    }
  }
}

fn turned(point: Point, center: Point, radians: F64) -> Point {
  center + (point - center).rotate(vec2(radians.cos(), radians.sin()))
}

// Follows each stroke of a step, and the joints of the instrument that draws it.
pub fn check_tips(document: Document, action: Action, drawn: Drawn) {
  name = if action is :circle(_, _) { "compass-tip" } else { "pencil-tip" }
  for stroke in drawn.strokes {
    tip = document.find_all(it => it.attributes.get("id") == name)[0]
    for share in [0.01, 0.3, 0.8, 0.99] {
      time = stroke.start + (stroke.end - stroke.start) * share
      done = max(0.0, 1.0 - document.elements[stroke.element].animations[0].at(time)[0])
      end = document.on_screen(stroke.element, stroke.point_at(done), time)
      expect distance(document.on_screen(tip, vec2(0.0, 0.0), time), end) < 2.0
      expect document.opacity(tip).at(time) == [1.0]
    }
  }
}
