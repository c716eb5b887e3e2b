// Sets the steps in time: when each is shown, which instrument moves, and when helpers fade.
import ./compass { Compass }
import ./drawing { Mark }
import ./geometry { distance }
import ./motion { Span, Stroke, Time, spend }
import ./plan { Plan }
import ./ruler { Ruler }

// A step's caption is shown for its span, and its mark is complete at `drawn_at`.
pub data Cue { span: Span, strokes: List<Stroke>, drawn_at: Time, fade: Span? = none }

// During the finale the instruments are away, and the picture rests.
pub data Performance { cues: List<Cue>, compass: Compass, ruler: Ruler, finale: Span }

const helper_fade_time = 900
const finale_time = 5000

// `captions` has the words for each mark, which need time to be read.
pub fn perform(plan: Plan, marks: [Mark], captions: [Text]) -> Performance {
  var compass = Compass.new(widest_circle(marks)), ruler = Ruler.new(widest_pair(plan, marks))
  var cues = List<Cue>(), clock = 0
  keeps_width = drawing.keeps_width(marks)
  for id, mark in marks {
    start = clock
    if mark.ink is not :swung(_, _) { compass.put_away(start) }
    if mark.ink is not :ruled(_, _) { ruler.put_away(start) }

    strokes: List<Stroke> = match (plan.steps[id].action, mark.ink) {
      (:circle(_, from, to), :swung(circle, arcs)) => {
        if not keeps_width[id] {
          compass.measure(edit clock, marks[from].dot(), marks[to].dot())
        }

        compass.swing(edit clock, circle, arcs)
      }
      (:straight(_, _, second), :ruled(from, to)) =>
        ruler.draw(edit clock, from, to, marks[second].dot())
      (:point(_), :dot(_)) => {
        clock += 400
        []
      }
      // The shapes light up before their crossing is marked.
      (:intersect(_, _, _), :dot(_)) => {
        clock += 1000
        []
      }
      else => panic("a step's ink suits its action")
    }

    drawn_at = clock
    clock = max(clock + 450, start + reading_time(captions[id]))
    cues.push(Cue { span: Span { start, end: clock }, strokes, drawn_at })
  }

  compass.put_away(clock)
  ruler.put_away(clock)

  // A helper whose last use comes after a stop is never finished with, so it stays.
  for id, mark in marks {
    if mark.is_helper and mark.last_use < cues.size {
      start = cues[mark.last_use].span.end
      cues[id].fade = Span { start, end: start + helper_fade_time }
    }
  }

  Performance { cues, compass, ruler, finale: spend(edit clock, finale_time) }
}

fn reading_time(caption: Str) -> Time { 300 + 38 * caption.char_count() }

fn widest_circle(marks: [Mark]) -> F64 {
  var widest = 0.0
  for mark in marks {
    if mark.ink is :swung(circle, _) { widest = max(widest, circle.radius) }
  }

  widest
}

// The greatest distance between two points that a line is drawn through.
fn widest_pair(plan: Plan, marks: [Mark]) -> F64 {
  var widest = 0.0
  for step in plan.steps[..marks.size] {
    if step.action is :straight(_, a, b) {
      widest = max(widest, distance(marks[a].dot(), marks[b].dot()))
    }
  }

  widest
}
