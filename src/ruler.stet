// Plans how the ruler is laid down and slid along, and how the pencil runs beside it.
import math { pi }
import ./drawing { page_middle }
import ./geometry { Point, distance }
import ./motion { Stroke, Time, Track, drawing_time, heading, moving_time, nearest_angle, spend }

// `middle` is the middle of the ruler's drawing edge, and `tip` is the point of the pencil.
pub data Pose { middle: Point, angle: F64, tip: Point, opacity: F64 }

pub type Ruler { pub readonly length: F64, pub readonly track: Track<Pose> }

// One stroke, with the place for the ruler's middle. All three are distances along the line.
data Pass { from: F64, to: F64, middle: F64 }

// The pencil stays this far from the ruler's corners.
const corner = 12.0

// The ruler reaches between any two points that it's laid against, with room for a line's overhang.
pub fn Ruler.new(widest: F64) -> Ruler {
  pose = Pose { middle: page_middle(), angle: 0.0, tip: page_middle(), opacity: 0.0 }
  Ruler { length: max(380.0, widest + 140.0), track: Track.new(pose) }
}

// Draws ink from `start` to `end`. The ruler is first laid against the line's own two points, of
// which `second_point` is the nearer to the end.
pub fn Ruler.draw(
  edit self,
  edit clock: Time,
  start: Point,
  end: Point,
  second_point: Point,
) -> List<Stroke> {
  claim clock >= old clock

  // Either end of the ruler can lead, so it never has to be upside down.
  angle = nearest_angle(heading(start, end), 0.0, pi)
  direction = (end - start).normalize_or_zero()
  var strokes = List<Stroke>()
  for pass in passes(distance(start, end), distance(start, second_point), @length - 2.0 * corner) {
    (from, to) = (start + direction * pass.from, start + direction * pass.to)
    before = @track.current()
    laid = Pose { middle: start + direction * pass.middle, angle, tip: from, opacity: 1.0 }
    travel = max(distance(before.middle, laid.middle), distance(before.tip, from))
      + (angle - before.angle).abs() * @length / 2.0
    @track.change(spend(edit clock, moving_time(travel)), laid)
    clock += 200

    span = spend(edit clock, drawing_time(distance(from, to)))
    @track.change(span, Pose { ..laid, tip: to })
    strokes.push(Stroke { span, trace: :line(from, to) })
  }

  strokes
}

pub fn Ruler.put_away(edit self, at: Time) {
  @track.fade_out(at, Pose { ..@track.current(), opacity: 0.0 })
}

// Splits a line into strokes that the ruler can reach. The first takes in both of the line's
// points, the later of which is at `second_point`. Then the ruler slides on, and then back, keeping
// a third of itself against the ink that's there already, as a hand would need to keep it straight.
fn passes(length: F64, second_point: F64, reach: F64) -> List<Pass> {
  var low = max(0.0, second_point - reach), high = min(length, low + reach)
  var all: List<Pass> = [Pass { from: low, to: high, middle: (low + high) / 2.0 }]
  stride = reach * 2.0 / 3.0
  while high < length {
    to = min(length, high + stride)
    all.push(Pass { from: high, to, middle: to - reach / 2.0 })
    high = to
  }

  while low > 0.0 {
    to = max(0.0, low - stride)
    all.push(Pass { from: low, to, middle: to + reach / 2.0 })
    low = to
  }

  all
}
