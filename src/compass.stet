// Plans how the compass is carried, opened and swung.
import math { pi, tau }
import vectors { vec2 }
import ./arcs { Arc }
import ./drawing { on_circle, page_height, page_middle, page_width }
import ./geometry { Circle, Point, distance }
import ./motion { Stroke, Time, Track, drawing_time, heading, moving_time, nearest_angle, spend }

// The compass is seen lying flat. `angle` points from the needle to the pencil. With a `side` of 1,
// the hinge is above them when the pencil is on the right, and with -1 it's turned over.
pub data Pose { needle: Point, angle: F64, width: F64, side: F64, opacity: F64 }

pub type Compass { pub readonly leg: F64, pub readonly track: Track<Pose> }

// Part of a circle, in the direction that it's drawn.
data Sweep { from: F64, to: F64 }

const handle_length = 50.0

// The legs are long enough for the widest circle of the construction.
pub fn Compass.new(widest: F64) -> Compass {
  pose = Pose { needle: page_middle(), angle: 0.0, width: 20.0, side: 1.0, opacity: 0.0 }
  Compass { leg: max(170.0, 0.6 * widest), track: Track.new(pose) }
}

// The angle between a leg and the line from the needle to the pencil.
pub fn Compass.lean(self, width: F64) -> F64 { (width / (2.0 * @leg)).acos() }

// Puts the needle on one point, and opens or closes the compass until the pencil is on the other.
pub fn Compass.measure(edit self, edit clock: Time, from: Point, to: Point) {
  claim clock >= old clock

  angle = nearest_angle(heading(from, to), @track.current().angle, tau)
  @set_width(edit clock, from, angle, distance(from, to))
}

// Puts the needle on a circle's center, and the pencil in the middle of one of its arcs.
pub fn Compass.measure_circle(edit self, edit clock: Time, circle: Circle, drawn: [Arc]) {
  claim clock >= old clock

  first = shortest_route(drawn, @track.current().angle)[0]
  angle = if drawn[0].is_whole() { first.from } else { (first.from + first.to) / 2.0 }
  @set_width(edit clock, circle.center, angle, circle.radius)
}

// Opens the compass on a circle's own center, until the pencil is where it will start to draw.
pub fn Compass.open_for(edit self, edit clock: Time, circle: Circle, drawn: [Arc]) {
  claim clock >= old clock

  first = shortest_route(drawn, @track.current().angle)[0]
  @set_width(edit clock, circle.center, first.from, circle.radius)
}

fn Compass.set_width(edit self, edit clock: Time, needle: Point, angle: F64, width: F64) {
  claim clock >= old clock

  still = Sweep { from: angle, to: angle }

  // If neither side suits all of the move, the width that it ends on matters most.
  side = @needed_side(needle, still, @track.current().width, width)
    else @needed_side(needle, still, width, width)
    else @better_side(needle, width, [angle])
  @carry(edit clock, needle, angle, side)
  opening = spend(edit clock, 250 + moving_time((width - @track.current().width).abs()))
  @track.change(opening, Pose { ..@track.current(), width })
  clock += 300
}

// Draws the arcs of a circle, to whose radius the compass has been opened.
pub fn Compass.swing(edit self, edit clock: Time, circle: Circle, drawn: [Arc]) -> List<Stroke> {
  claim clock >= old clock

  sweeps = shortest_route(drawn, @track.current().angle)
  angles = sweeps.flat_map(it => List.filled_by(9, i => it.from + (it.to - it.from) * F64(i) / 8.0))
  needs = sweeps.map(sweep => @needed_side(circle.center, sweep, circle.radius, circle.radius))

  // Between a circle's arcs, the compass turns over only if it has to.
  var side =
    needs.filter_map(it => it).first() else @better_side(circle.center, circle.radius, angles)
  var strokes = List<Stroke>()
  for at, sweep in sweeps {
    side = needs[at] else side
    @carry(edit clock, circle.center, sweep.from, side)
    span = spend(edit clock, drawing_time((sweep.to - sweep.from).abs() * circle.radius))
    @track.change(span, Pose { ..@track.current(), angle: sweep.to })
    strokes.push(Stroke { span, trace: :arc(circle, sweep.from, sweep.to) })
  }

  strokes
}

pub fn Compass.put_away(edit self, at: Time) {
  @track.fade_out(at, Pose { ..@track.current(), opacity: 0.0 })
}

// Moves the compass with its pencil lifted. It fades in on the way, if it was put away.
fn Compass.carry(edit self, edit clock: Time, needle: Point, angle: F64, side: F64) {
  claim clock >= old clock

  pose = @track.current()
  travel = distance(pose.needle, needle)
    + (angle - pose.angle).abs() * max(pose.width, @leg)
    + (side - pose.side).abs() * 100.0
  if travel == 0.0 and pose.opacity == 1.0 { return }
  @track.change(spend(edit clock, moving_time(travel)), Pose {
    ..pose,
    needle,
    angle,
    side,
    opacity: 1.0,
  })
}

// Returns the side that keeps the hinge on the page throughout a move, if just one of the two does.
// Whether the compass turns or opens, its hinge swings about the needle at the length of a leg.
fn Compass.needed_side(self, needle: Point, turn: Sweep, from_width: F64, to_width: F64) -> F64? {
  orbit = Circle { center: needle, radius: @leg }
  fitting = [1.0, -1.0].filter(side => stays_on_page(orbit, Sweep {
    from: turn.from - side * @lean(from_width),
    to: turn.to - side * @lean(to_width),
  }))

  if fitting is [side] { side } else { none }
}

// An arc is nearest to an edge at one of its ends, or at a whole number of quarter turns.
fn stays_on_page(circle: Circle, sweep: Sweep) -> Bool {
  (low, high) = (min(sweep.from, sweep.to), max(sweep.from, sweep.to))
  quarters = [0.0, 0.5, 1.0, 1.5].map(it => nearest_angle(it * pi, (low + high) / 2.0, tau))
  ([low, high] + quarters.filter(angle => low < angle < high)).all(angle => {
    point = on_circle(circle, angle)
    0.0 <= point.x <= page_width and 0.0 <= point.y <= page_height
  })
}

// Where the hinge doesn't decide, chooses the side that keeps the handle near the page, and upright
// if it can.
fn Compass.better_side(self, needle: Point, width: F64, angles: [F64]) -> F64 {
  side = @track.current().side
  staying = @awkwardness(needle, width, angles, side)

  // Turning the compass over distracts the eye, so it has to be clearly better.
  if @awkwardness(needle, width, angles, -side) + 40.0 < staying { -side } else { side }
}

fn Compass.awkwardness(self, needle: Point, width: F64, angles: [F64], side: F64) -> F64 {
  height = @leg * @lean(width).sin() + handle_length
  var total = 0.0
  for angle in angles {
    handle = needle + vec2(width / 2.0, -side * height).rotate(vec2(angle.cos(), angle.sin()))
    on_page = handle.max(vec2(0.0, 0.0)).min(vec2(page_width, page_height))
    total += distance(handle, on_page) + 50.0 * side * -angle.cos()
  }

  total / F64(angles.size)
}

// Orders the arcs so that the compass turns as little as it can, going one way around. They have to
// be in clockwise order.
fn shortest_route(drawn: [Arc], angle: F64) -> List<Sweep> {
  // Whole circles wind back toward zero, since a browser loses accuracy on large angles.
  if drawn[0].is_whole() {
    return [Sweep { from: angle, to: angle + if angle > pi { -tau } else { tau } }]
  }

  var routes = List<List<Sweep>>()
  for first in 0..drawn.size {
    clockwise = List.filled_by(drawn.size, i => {
      arc = drawn[(first + i) % drawn.size]
      lap = if first + i < drawn.size { 0.0 } else { tau }
      Sweep { from: arcs.to_radians(arc.start) + lap, to: arcs.to_radians(arc.end) + lap }
    })

    routes.push(starting_near(clockwise, angle))
    routes.push(
      starting_near(clockwise.reversed().map(it => Sweep { from: it.to, to: it.from }), angle)
    )
  }

  routes.min_by(
    route => (route[0].from - angle).abs() + (route[route.size - 1].to - route[0].from).abs()
  ) else panic("a circle has at least one arc")
}

fn starting_near(route: [Sweep], angle: F64) -> List<Sweep> {
  shift = nearest_angle(route[0].from, angle, tau) - route[0].from
  route.map(sweep => Sweep { from: sweep.from + shift, to: sweep.to + shift })
}
