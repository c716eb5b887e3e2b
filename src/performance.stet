// Sets the steps in time: when each is shown, which instrument moves, and when helpers fade.
import ./clip { Clip }
import ./compass { Compass }
import ./drawing { Mark }
import ./figure { Figure }
import ./lookahead
import ./geometry { distance }
import ./motion { Span, Stroke, Time, fade_time, spend }
import ./plan { Id, Plan }
import ./ruler { Ruler }

// A step's caption is shown for its span, and its mark is complete at `drawn_at`.
pub data Cue { span: Span, strokes: List<Stroke>, drawn_at: Time, fade: Span? = none }

// What comes before the opening isn't played. During the finale the instruments are away, and the
// picture rests.
pub data Performance {
  cues: List<Cue>,
  compass: Compass,
  ruler: Ruler,
  opening: Time,
  finale: Span,
}

const helper_fade_time = 900
const finale_time = 5000

// Whether each step is complete before it ends, and ends before any later one starts.
spec fn take_turns(cues: [Cue], end: Time) -> Bool {
  (every cue in cues { 0 <= cue.span.start <= cue.drawn_at < cue.span.end <= end })
    and every id, cue in cues {
      every earlier in 0..id { cues[earlier].span.end <= cue.span.start }
    }
}

spec fn opens_on(first: Id, opening: Time, cues: [Cue]) -> Bool {
  every id, cue in cues {
    if id < first { cue.span.end <= opening } else { opening <= cue.span.start }
  }
}

// Whether a mark starts to fade just as its last use ends, if it's a helper, and otherwise stays.
spec fn fades_on_time(mark: Mark, fade: Span?, cues: [Cue]) -> Bool {
  if mark.is_helper and mark.last_use < cues.size {
    fade is some(span)
      and span.start == cues[mark.last_use].span.end
      and span.start < span.end <= span.start + 1000
  } else {
    fade is none
  }
}

// `captions` has the words for each mark, which need time to be read. The steps before the clip are
// performed too, so that the compass has the width and the way up that they leave it with.
pub fn perform(plan: Plan, marks: [Mark], captions: [Text], clip: Clip) -> Performance {
  claim result.cues.size == min(marks.size, clip.end)
  claim take_turns(result.cues, result.finale.start)
  claim every id, cue in result.cues { fades_on_time(marks[id], cue.fade, result.cues) }

  // A clip opens once the earlier steps are over, and before any of its own has started.
  claim if clip.first <= result.cues.size { opens_on(clip.first, result.opening, result.cues) }
  claim result.opening <= result.finale.start

  // The finished picture is seen without its helpers.
  claim every cue in result.cues {
    if cue.fade is some(fade) { fade.end < result.finale.end }
  }

  var compass = Compass.new(widest_circle(marks)), ruler = Ruler.new(widest_pair(plan, marks))
  var cues = List<Cue>(), clock = 0, opening = 0
  performed = marks.first_items(clip.end)
  for id, mark in performed {
    invariant cues.size == id and clock >= 0 and take_turns(cues, clock)
    invariant every cue in cues { cue.fade is none }
    invariant opening <= clock and if clip.first <= id { opens_on(clip.first, opening, cues) }

    start = clock
    if mark.ink is not :swung(_, _) { compass.put_away(start) }
    if mark.ink is not :ruled(_, _) { ruler.put_away(start) }

    strokes: List<Stroke> = match (plan.steps[id].action, mark.ink) {
      (:circle(_, width), :swung(circle, arcs)) => {
        if not mark.reuses_width {
          match width {
            :between(from, to) => compass.measure(edit clock, marks[from].dot(), marks[to].dot())
            :over_half(_, _) | :short_of(_, _) | :across(_) => {
              compass.open_for(edit clock, circle, arcs)
            }
            :like(other, _) => {
              :swung(copied, ink) = marks[other].ink else panic("a step's ink suits its action")
              compass.measure_circle(edit clock, copied, ink)
            }
          }
        }

        compass.swing(edit clock, circle, arcs)
      }
      (:straight(_, _, second), :ruled(from, to)) =>
        ruler.draw(edit clock, from, to, marks[second].dot())
      (:point(_), :dot(_)) => {
        clock += 400
        []
      }
      // The shapes light up before a point is marked on them.
      (:point_on(_, _) | :intersect(_, _, _), :dot(_)) => {
        clock += 1000
        []
      }
      else => panic("a step's ink suits its action")
    }

    drawn_at = clock
    clock = max(clock + 450, start + reading_time(captions[id]))
    cues.push(Cue { span: Span { start, end: clock }, strokes, drawn_at })

    // A clip opens with no instrument in view.
    if cues.size == clip.first {
      compass.put_away(clock)
      ruler.put_away(clock)
      clock += fade_time
      opening = clock
    }
  }

  compass.put_away(clock)
  ruler.put_away(clock)

  // A helper whose last use comes after a stop, or after the clip, isn't finished with, so it
  // stays.
  for id, mark in performed {
    if mark.is_helper and mark.last_use < cues.size {
      start = cues[mark.last_use].span.end
      cues[id].fade = Span { start, end: start + helper_fade_time }
    }
  }

  Performance { cues, compass, ruler, opening, finale: spend(edit clock, finale_time) }
}

// From the plan to the times: whatever a step works from is complete before the step starts, and
// doesn't begin to fade until it has ended. Nor does anything that its caption or a heading names.
pub proof fn nothing_is_missing_when_used(
  plan: Plan,
  figure: Figure,
  captions: [Text],
  clip: Clip,
  id: Id,
  user: Id,
) {
  require figure.objects.size <= plan.steps.size,
    id < min(figure.objects.size, clip.end),
    user < min(figure.objects.size, clip.end)
  claim if drawing.draw(plan, figure) returns marks
      and perform(plan, marks, captions, clip) returns show {
    (if plan.steps[user].action.points_used().has(id)
        or plan.steps[user].action.shapes_used().has(id) {
      show.cues[id].drawn_at < show.cues[user].span.start
    })
      and (if lookahead.is_used_by(plan, id, user) and show.cues[id].fade is some(fade) {
        fade.start >= show.cues[user].span.end
      })
  }
}

// The compass never takes a width from a circle that isn't on the page, or whose center isn't.
pub proof fn a_copied_circle_is_there(
  plan: Plan,
  figure: Figure,
  captions: [Text],
  clip: Clip,
  user: Id,
) {
  require user < figure.objects.size <= plan.steps.size, user < clip.end
  claim if drawing.draw(plan, figure) returns marks
      and perform(plan, marks, captions, clip) returns show
      and plan.steps[user].action is :circle(_, :like(copied, _)) {
    copied < user
      and plan.steps[copied].action is :circle(center, _)
      and center < user
      and is_there(show.cues[copied], show.cues[user].span)
      and is_there(show.cues[center], show.cues[user].span)
  }
}

spec fn is_there(cue: Cue, during: Span) -> Bool {
  cue.drawn_at < during.start and if cue.fade is some(fade) { fade.start >= during.end }
}

fn reading_time(caption: Str) -> Time { 300 + 38 * caption.char_count() }

fn widest_circle(marks: [Mark]) -> F64 {
  var widest = 0.0
  for mark in marks {
    if mark.ink is :swung(circle, _) { widest = max(widest, circle.radius) }
  }

  widest
}

// The greatest distance between two points that a line is drawn through.
fn widest_pair(plan: Plan, marks: [Mark]) -> F64 {
  var widest = 0.0
  for step in plan.steps[..marks.size] {
    if step.action is :straight(_, a, b) {
      widest = max(widest, distance(marks[a].dot(), marks[b].dot()))
    }
  }

  widest
}
