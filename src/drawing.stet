// Fits a figure to the page, and decides how much of each shape to draw. Lengths here are in
// pixels, y runs down the page, and angles run clockwise.
import vectors { vec2 }
import ./arcs { Angle, Arc, Margin, covers }
import ./figure { Figure }
import ./geometry { Circle, Point, Straight, distance }
import ./lookahead
import ./plan { Id, Plan }
import ./widths

pub const page_width = 960.0
pub const page_height = 620.0

// The padding is wider than any overhang, so that all ink lands on the page.
const padding = 76.0
const arc_overhang = 30.0
const helper_line_overhang = 26.0
const kept_line_overhang = 54.0

pub type Ink = dot(Point) | ruled(from: Point, to: Point) | swung(Circle, List<Arc>)

// What one step leaves on the page. A circle that reuses the last one's width is drawn without
// setting the compass, and its caption says so.
pub data Mark { ink: Ink, is_helper: Bool, last_use: Id, reuses_width: Bool }

pub fn Mark.dot(self) -> Point {
  :dot(point) = @ink else panic("a plan never takes a shape for a point")
  point
}

// Returns how far a point of the page is from the nearest part of some ink.
pub fn Ink.distance_to(self, point: Point) -> F64 {
  match self {
    :dot(at) => distance(at, point)
    :ruled(from, to) => {
      direction = (to - from).normalize_or_zero()
      along = (point - from).dot(direction).clamp(0.0, distance(from, to))
      distance(from + direction * along, point)
    }
    :swung(circle, drawn) => {
      angle = arcs.from_radians((point.y - circle.center.y).atan2(point.x - circle.center.x))
      if drawn.any(arc => (angle - arc.start).floor_mod(arcs.turn) <= arc.end - arc.start) {
        return (distance(circle.center, point) - circle.radius).abs()
      }

      ends = drawn.flat_map(arc => [arc.start, arc.end])
      ends.map(end => distance(on_circle(circle, arcs.to_radians(end)), point)).min()
        else panic("a circle has at least one arc")
    }
  }
}

// Maps the figure's plane to the page.
type View { middle: Point, scale: F64 }

pub fn page_middle() -> Point { vec2(page_width, page_height) / 2.0 }

pub fn on_circle(circle: Circle, radians: F64) -> Point {
  circle.center + vec2(radians.cos(), radians.sin()) * circle.radius
}

// The angle at which a point of the figure appears on the page, seen from a circle's center.
fn bearing(circle: Circle, point: Point) -> Angle {
  arcs.from_radians((circle.center.y - point.y).atan2(point.x - circle.center.x))
}

// Whether the ink for a circle of the figure passes through one of its points.
spec fn shows(ink: Ink, circle: Circle, point: Point) -> Bool {
  ink is :swung(_, drawn) and any arc in drawn { covers(arc, bearing(circle, point), 1) }
}

spec fn shows_all(ink: Ink, figure: Figure, shape: Id, taken: [Id]) -> Bool {
  :shape(:circle(circle)) = figure.objects[shape] else return true
  every id in taken {
    if figure.objects.get(id) is some(:point(point)) { shows(ink, circle, point) }
  }
}

// Returns a mark for each step that was carried out.
pub fn draw(plan: Plan, figure: Figure) -> List<Mark> {
  require figure.objects.size <= plan.steps.size
  claim result.size == figure.objects.size

  // A trimmed arc still includes every point that's later taken from it.
  claim every id, object in figure.objects {
    if object is :point(point) {
      every shape in plan.steps[id].action.taken_from() {
        if figure.objects[shape] is :shape(:circle(circle)) {
          shows(result[shape].ink, circle, point)
        }
      }
    }
  }

  claim every id, mark in result {
    mark.is_helper == lookahead.only_helps(plan, id)
      and lookahead.is_last_use(plan, id, mark.last_use)
  }

  claim every id, mark in result {
    if mark.reuses_width { widths.suits_every_student(plan, id) }
  }

  count = figure.objects.size
  taken = lookahead.points_taken(plan, count)
  last_uses = lookahead.last_uses(plan)
  is_helper = lookahead.helpers(plan)
  reuses_width = widths.reused(plan)

  // Shapes that stop the construction are drawn in full, to show what went wrong.
  at_fault: List<Id> = plan.steps.get(count)?.action.shapes_used() else []
  is_trimmed =
    List.filled_by(count, id => is_helper[id] and not taken[id].is_empty() and not at_fault.has(id))
  view = fit(figure, is_trimmed)
  var marks = List<Mark>()
  for id, object in figure.objects {
    invariant marks.size == id
    invariant every done in 0..id { shows_all(marks[done].ink, figure, done, taken[done]) }

    ink: Ink = match object {
      :point(point) => :dot(view.place(point))
      :shape(:circle(circle)) => view.swing(figure, circle, taken[id], is_trimmed[id])
      :shape(:straight(straight)) => {
        overhang = if is_helper[id] { helper_line_overhang } else { kept_line_overhang }
        view.rule(
          figure,
          straight,
          taken[id],
          if at_fault.has(id) { F64.infinity() } else { overhang },
        )
      }
    }

    marks.push(Mark {
      ink,
      is_helper: is_helper[id],
      last_use: last_uses[id],
      reuses_width: reuses_width[id],
    })
  }

  marks
}

// All other ink stays close to the points or between them, so only they and whole circles count.
fn fit(figure: Figure, is_trimmed: [Bool]) -> View {
  var corners = List<Point>()
  for id, object in figure.objects {
    if object is :point(point) { corners.push(point) }
    if object is :shape(:circle(circle)) and not is_trimmed[id] {
      reach = vec2(circle.radius, circle.radius)
      corners.extend([circle.center - reach, circle.center + reach])
    }
  }

  var low = corners.first() else vec2(0.0, 0.0), high = low
  for corner in corners {
    low = low.min(corner)
    high = high.max(corner)
  }

  size = high - low
  units_per_pixel =
    max(size.x / (page_width - 2.0 * padding), size.y / (page_height - 2.0 * padding))

  // A figure that's all at one spot fits at any scale.
  scale = if size.length() <= geometry.tolerance { 1.0 } else { 1.0 / units_per_pixel }
  View { middle: (low + high) / 2.0, scale }
}

fn View.place(self, point: Point) -> Point {
  page_middle() + (point - @middle) * vec2(@scale, -@scale)
}

fn View.swing(self, figure: Figure, circle: Circle, taken: [Id], is_trimmed: Bool) -> Ink {
  claim every id in taken {
    if figure.objects.get(id) is some(:point(point)) { shows(result, circle, point) }
  }

  placed = Circle { center: @place(circle.center), radius: circle.radius * @scale }
  bearings: List<Angle> = taken.map(id => bearing(circle, figure.point(id)))
  if not is_trimmed { return :swung(placed, [arcs.whole]) }

  // On a small circle, the usual overhang would go most of the way around.
  margin =
    Margin((arc_overhang / placed.radius / arcs.to_radians(1)).to_int_clamped(1, arcs.turn / 12))
  :swung(placed, arcs.trim(bearings, margin))
}

// A line is drawn a little past its own two points and those taken from it, but never off the page.
fn View.rule(self, figure: Figure, straight: Straight, taken: [Id], overhang: F64) -> Ink {
  var low = 0.0, high = straight.length() * @scale
  for id in taken {
    along = straight.along(figure.point(id)) * @scale
    low = min(low, along)
    high = max(high, along)
  }

  start = @place(straight.start)
  direction = straight.direction() * vec2(1.0, -1.0)
  if straight.extent.runs_back { low = max(low - overhang, -room(start, -direction)) }
  if straight.extent.runs_on { high = min(high + overhang, room(start, direction)) }
  :ruled(start + direction * low, start + direction * high)
}

// Returns how far it is from a point on the page to the edge, going in a direction.
fn room(from: Point, direction: Point) -> F64 {
  across = if direction.x < 0.0 { from.x } else { page_width - from.x }
  down = if direction.y < 0.0 { from.y } else { page_height - from.y }
  min(across / direction.x.abs(), down / direction.y.abs())
}
