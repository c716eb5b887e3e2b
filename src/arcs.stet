// Trims a circle to the arcs that are needed. Angles are whole numbers, so rounding can't open a
// gap.
import math { tau }

// The unit is a billionth of a degree.
pub const turn = 360_000_000_000

pub type Angle = Int where 0 <= it < turn
pub type Margin = Int where 0 < it <= turn / 8

// An arc's ends may lie outside the first turn, so that it can pass through zero.
pub data Arc { start: Int, end: Int }

pub const whole = Arc { start: 0, end: turn }

pub fn Arc.is_whole(self) -> Bool { self == whole }

pub fn from_radians(radians: F64) -> Angle {
  ticks = (radians / tau * F64(turn)).round().to_int() else panic("an angle is finite")
  ticks.floor_mod(turn)
}

pub fn to_radians(ticks: Int) -> F64 { F64(ticks) / F64(turn) * tau }

// Whether an arc passes through an angle, and runs on for the margin on both sides of it.
pub spec fn covers(arc: Arc, angle: Int, margin: Int) -> Bool {
  (arc.start == 0 and arc.end == turn)
    or arc.start + margin <= angle <= arc.end - margin
    or arc.start + margin <= angle - turn <= arc.end - margin
}

// Returns a short arc around each angle, in order. Arcs are joined if the gap between them is no
// more than the margin, since lifting the pencil there would only look like a slip.
pub fn trim(angles: [Angle], margin: Margin) -> List<Arc> {
  claim every angle in angles {
    any arc in result { covers(arc, angle, margin) }
  }

  var arcs = spans(angles.sorted(), margin)
  if arcs.is_empty() { return arcs }
  last = arcs[arcs.size - 1]
  if arcs[0].start + turn - last.end > margin { return arcs }
  if arcs.size == 1 { return [whole] }

  // The last arc runs into the first, across zero.
  arcs[0].start = last.start - turn
  arcs.truncate(arcs.size - 1)
  arcs
}

fn spans(angles: [Angle], margin: Margin) -> List<Arc> {
  require angles.is_sorted()
  claim every angle in angles {
    any arc in result { arc.start + margin <= angle <= arc.end - margin }
  }

  claim every arc in result { 0 <= arc.start + margin <= arc.end - margin < turn }

  var arcs = List<Arc>()
  for at, angle in angles {
    invariant if arcs.size > 0 {
      at > 0 and arcs[arcs.size - 1].end == angles[at - 1] + margin
    }

    if arcs.last() is some(last) and angle - margin - last.end <= margin {
      arcs[arcs.size - 1].end = angle + margin
    } else {
      arcs.push(Arc { start: angle - margin, end: angle + margin })
    }
  }

  arcs
}
