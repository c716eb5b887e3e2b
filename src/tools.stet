// Takes up the right instrument for each step, and makes the step's mark with it.
import ./arcs { Arc }
import ./compass { Compass }
import ./drawing { Mark }
import ./geometry { Circle, distance }
import ./motion { Stroke, Time }
import ./plan { Id, Plan, Width }
import ./ruler { Ruler }

pub data Tools { compass: Compass, ruler: Ruler }

const given_point_time = 400

// The shapes light up before a point is marked on them.
const taken_point_time = 1000

// The instruments are large enough for all of the marks.
pub fn Tools.new(plan: Plan, marks: [Mark]) -> Tools {
  Tools { compass: Compass.new(widest_circle(marks)), ruler: Ruler.new(widest_pair(plan, marks)) }
}

// Moves the clock on until a step's mark is complete, and returns the strokes that drew it.
pub fn Tools.make_mark(
  edit self,
  edit clock: Time,
  plan: Plan,
  marks: [Mark],
  id: Id,
) -> List<Stroke> {
  claim clock >= old clock

  mark = marks[id]
  if mark.ink is not :swung(_, _) { @compass.put_away(clock) }
  if mark.ink is not :ruled(_, _) { @ruler.put_away(clock) }

  match (plan.steps[id].action, mark.ink) {
    (:circle(_, width), :swung(circle, drawn)) => {
      if not mark.reuses_width { @set_compass(edit clock, marks, width, circle, drawn) }
      @compass.swing(edit clock, circle, drawn)
    }
    (:straight(_, _, second), :ruled(from, to)) => {
      @ruler.draw(edit clock, from, to, marks[second].dot())
    }
    (:point(_), :dot(_)) => {
      clock += given_point_time
      []
    }
    (:point_on(_, _) | :intersect(_, _, _), :dot(_)) => {
      clock += taken_point_time
      []
    }
    else => panic("a step's ink suits its action")
  }
}

pub fn Tools.put_away(edit self, at: Time) {
  @compass.put_away(at)
  @ruler.put_away(at)
}

// Opens the compass for a circle that's about to be drawn, on the marks that give its width.
fn Tools.set_compass(
  edit self,
  edit clock: Time,
  marks: [Mark],
  width: Width,
  circle: Circle,
  drawn: [Arc],
) {
  claim clock >= old clock

  match width {
    :between(from, to) => @compass.measure(edit clock, marks[from].dot(), marks[to].dot())
    :over_half(_, _) | :short_of(_, _) | :across(_) => @compass.open_for(edit clock, circle, drawn)
    :like(other, _) => {
      :swung(copied, its_arcs) = marks[other].ink else panic("a step's ink suits its action")
      @compass.measure_circle(edit clock, copied, its_arcs)
    }
  }
}

fn widest_circle(marks: [Mark]) -> F64 {
  var widest = 0.0
  for mark in marks {
    if mark.ink is :swung(circle, _) { widest = max(widest, circle.radius) }
  }

  widest
}

// The greatest distance between two points that a line is drawn through.
fn widest_pair(plan: Plan, marks: [Mark]) -> F64 {
  var widest = 0.0
  for step in plan.steps[..marks.size] {
    if step.action is :straight(_, a, b) {
      widest = max(widest, distance(marks[a].dot(), marks[b].dot()))
    }
  }

  widest
}
