// Lines and circles in the plane, and where they cross.
import vectors { Vec2, vec2 }

pub type Point = Vec2<F64>

// Lengths that differ by less than this are equal. It suits a figure that's about one unit wide.
pub const tolerance = 1e-9

// Farther out than this, rounding errors approach the tolerance, and a touch could pass for a miss.
pub const reach = 1e6

// How far a straight shape runs beyond the two points that it's drawn through.
pub table Extent | runs_back: Bool | runs_on: Bool {
  line           | true            | true
  ray            | false           | true
  segment        | false           | false
}

// The ends of a Straight are apart, and a Circle's radius is above zero.
pub data Straight { extent: Extent, start: Point, end: Point }
pub data Circle { center: Point, radius: F64 }
pub type Shape = straight(Straight) | circle(Circle)

// Shapes that overlap share a stretch of points, so no single one of them can be taken.
pub type Meeting = at(List<Point>) | overlap

pub fn distance(a: Point, b: Point) -> F64 { (b - a).length() }

pub fn coincide(a: Point, b: Point) -> Bool { distance(a, b) <= tolerance }

pub fn Straight.length(self) -> F64 { distance(@start, @end) }

pub fn Straight.direction(self) -> Point { (@end - @start) / @length() }

// Returns how far along the line a point is, measured from the start.
pub fn Straight.along(self, point: Point) -> F64 { (point - @start).dot(@direction()) }

// Returns how far a point is to the left of the line, which is negative on its right.
pub fn Straight.across(self, point: Point) -> F64 { @direction().cross(point - @start) }

pub fn Straight.point_at(self, along: F64) -> Point { @start + @direction() * along }

// Returns the point that's a fraction of the way from a straight shape's start to its end, or some
// degrees counterclockwise from a circle's rightmost point. It's none if it's past an end.
pub fn point_on(shape: Shape, at: F64) -> Point? {
  claim (result is none) == match shape {
    :straight(Straight { extent: :segment, .. }) => at < 0.0 or at > 1.0
    :straight(Straight { extent: :ray, .. }) => at < 0.0
    else => false
  }

  match shape {
    :straight(Straight { extent, start, end }) => {
      is_off = (at < 0.0 and not extent.runs_back) or (at > 1.0 and not extent.runs_on)
      if is_off { none } else { start + (end - start) * at }
    }
    :circle(Circle { center, radius }) => {
      radians = at.floor_mod(360.0).to_radians()
      center + vec2(radians.cos(), radians.sin()) * radius
    }
  }
}

// Returns a radius about `center` that's meant to cross the shape on both sides of the foot of the
// perpendicular, or none if the foot is at or past an end.
pub fn Straight.crossing_radius(self, center: Point) -> F64? {
  (foot, height) = (@along(center), @across(center).abs())
  var half_chord = max(0.75 * height, @length() / 5.0)
  if not @extent.runs_back { half_chord = min(half_chord, 0.75 * foot) }
  if not @extent.runs_on { half_chord = min(half_chord, 0.75 * (@length() - foot)) }
  if half_chord > 0.0 { height.hypot(half_chord) } else { none }
}

// Whether a ray or a segment runs as far as this point of its line.
fn Straight.reaches(self, point: Point) -> Bool {
  along = @along(point)
  (@extent.runs_back or along >= -tolerance) and (@extent.runs_on or along <= @length() + tolerance)
}

// Returns where two shapes meet. Two points on a straight shape come in its direction. Of two
// points on two circles, the first is on the left, looking from the first center to the second.
pub fn meet(first: Shape, second: Shape) -> Meeting {
  match (first, second) {
    (:straight(a), :straight(b)) => meet_straights(a, b)
    (:straight(straight), :circle(circle)) | (:circle(circle), :straight(straight)) => {
      :at(meet_line_and_circle(straight, circle).filter(point => straight.reaches(point)))
    }
    (:circle(a), :circle(b)) => meet_circles(a, b)
  }
}

fn meet_straights(a: Straight, b: Straight) -> Meeting {
  if a.across(b.start).abs() <= tolerance and a.across(b.end).abs() <= tolerance {
    return meet_collinear(a, b)
  }

  sine = a.direction().cross(b.direction())
  if sine.abs() <= tolerance { return :at([]) }
  point = b.point_at(-a.across(b.start) / sine)
  if a.reaches(point) and b.reaches(point) { :at([point]) } else { :at([]) }
}

// Two parts of one line can overlap, touch end to end, or have a gap between them.
fn meet_collinear(a: Straight, b: Straight) -> Meeting {
  (a_low, a_high) = span_along(a, a)
  (b_low, b_high) = span_along(a, b)
  low = max(a_low, b_low)
  shared = min(a_high, b_high) - low
  if shared > tolerance { return :overlap }
  if shared < -tolerance { :at([]) } else { :at([a.point_at(low)]) }
}

// Returns the lowest and highest positions that `part` covers on the line of `axis`.
fn span_along(axis: Straight, part: Straight) -> (F64, F64) {
  forward = F64.infinity().copysign(axis.direction().dot(part.direction()))
  start = if part.extent.runs_back { -forward } else { axis.along(part.start) }
  end = if part.extent.runs_on { forward } else { axis.along(part.end) }
  (min(start, end), max(start, end))
}

fn meet_line_and_circle(line: Straight, circle: Circle) -> List<Point> {
  offset = line.across(circle.center).abs()
  foot = line.along(circle.center)
  if offset > circle.radius + tolerance { return [] }
  if offset >= circle.radius - tolerance { return [line.point_at(foot)] }

  half_chord = ((circle.radius - offset) * (circle.radius + offset)).sqrt()
  [line.point_at(foot - half_chord), line.point_at(foot + half_chord)]
}

fn meet_circles(a: Circle, b: Circle) -> Meeting {
  apart = distance(a.center, b.center)
  sum = a.radius + b.radius
  difference = a.radius - b.radius
  if apart <= tolerance {
    return if difference.abs() <= tolerance { :overlap } else { :at([]) }
  }

  // The circles touch when this is zero, from outside or inside.
  slack = min(sum - apart, apart - difference.abs())
  if slack < -tolerance { return :at([]) }

  toward = (b.center - a.center) / apart
  foot = (apart + sum * difference / apart) / 2.0
  if slack <= tolerance { return :at([a.center + toward * a.radius.copysign(foot)]) }

  // This is Heron's formula, whose factors stay accurate when the circles barely cross.
  product = (sum + apart) * (sum - apart) * (apart + difference) * (apart - difference)
  middle = a.center + toward * foot
  half_chord = toward.perpendicular() * (product.sqrt() / (2.0 * apart))
  :at([middle + half_chord, middle - half_chord])
}
