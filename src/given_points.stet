// The given points set a construction's scale. Their spread is how far any of them is from the
// first, across or up.
import vectors { vec2 }
import ./geometry { Point, reach }
import ./plan { Id, Plan }
import ./syntax { Coordinates }

// Moves and scales the given points to be about one unit wide, so that one tolerance suits them
// all. The unit is above zero.
pub type Frame { pub readonly origin: Point, pub readonly unit: F64 }

pub fn frame_for(plan: Plan) -> Frame {
  points = coordinates_in(plan).map(given => given.point)
  half = half_spread(points)
  Frame { origin: points.first() else vec2(0.0, 0.0), unit: if half > 0.0 { half } else { 1.0 } }
}

pub fn Frame.place(self, given: Point) -> Point { half_offset(@origin, given) / @unit }

// Returns the first given point that's so far from (0, 0), for the spread of them all, that reading
// its numbers may have rounded it by about the tolerance. Points at one place can be anywhere.
pub fn first_too_far(plan: Plan) -> Id? {
  all = coordinates_in(plan)
  if are_at_one_place(all) { return none }

  half_limit = reach * half_spread(all.map(given => given.point))
  plan.steps.find_where(step => {
    step.action is :point(given) and (given.point.x / 2.0).hypot(given.point.y / 2.0) > half_limit
  })
}

fn coordinates_in(plan: Plan) -> List<read Coordinates> {
  plan.steps.filter_map(step => if step.action is :point(given) { some(given) } else { none })
}

fn half_spread(points: [Point]) -> F64 {
  var half = 0.0
  for point in points {
    half = max(half, half_offset(points[0], point).max_abs_component())
  }

  half
}

// Halving first means that the difference of two huge coordinates can't overflow.
fn half_offset(from: Point, to: Point) -> Point { to / 2.0 - from / 2.0 }

// This goes by what was written, since two places far from (0, 0) can round to one Point.
fn are_at_one_place(all: [read Coordinates]) -> Bool {
  first = all.first() else return true
  place = exact_place(first)
  all.all(given => exact_place(given) == place)
}

fn exact_place(given: Coordinates) -> (Text, Text) {
  (exact_number(given.written.0), exact_number(given.written.1))
}

// Returns the same text for every way to write one number, such as 1.5 and 01.50, or 0 and -0.
fn exact_number(written: Str) -> Text {
  (whole, fraction) = written.trim_prefix("-").cut('.')
  size: Text = "{whole}.{fraction else ""}".trim_chars("0")
  if written.starts_with("-") and size != "." { "-{size}" } else { size }
}
