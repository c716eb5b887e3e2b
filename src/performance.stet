// Sets the steps in time: when each is shown, when a clip opens, and when helpers fade.
import ./clip { Clip }
import ./compass { Compass }
import ./drawing { Mark }
import ./figure { Figure }
import ./lookahead
import ./motion { Span, Stroke, Time, fade_time, spend }
import ./plan { Id, Plan }
import ./ruler { Ruler }
import ./tools { Tools }

// A step's caption is shown for its span, and its mark is complete at `drawn_at`.
pub data Cue { span: Span, strokes: List<Stroke>, drawn_at: Time, fade: Span? = none }

// What comes before the opening isn't played. During the finale the instruments are away, and the
// picture rests.
pub data Performance {
  cues: List<Cue>,
  compass: Compass,
  ruler: Ruler,
  opening: Time,
  finale: Span,
}

const pause_after_mark = 450
const helper_fade_time = 900
const finale_time = 5000

// A caption takes a glance to find, and then some time for each character.
const glance_time = 300
const time_per_character = 38

// Whether each step is complete before it ends, and ends before any later one starts.
spec fn take_turns(cues: [Cue], end: Time) -> Bool {
  (every cue in cues { 0 <= cue.span.start <= cue.drawn_at < cue.span.end <= end })
    and every id, cue in cues {
      every earlier in 0..id { cues[earlier].span.end <= cue.span.start }
    }
}

spec fn opens_on(first: Id, opening: Time, cues: [Cue]) -> Bool {
  every id, cue in cues {
    if id < first { cue.span.end <= opening } else { opening <= cue.span.start }
  }
}

// Whether a mark starts to fade just as its last use ends, if it's a helper, and otherwise stays.
spec fn fades_on_time(mark: Mark, fade: Span?, cues: [Cue]) -> Bool {
  if mark.is_helper and mark.last_use < cues.size {
    fade is some(span)
      and span.start == cues[mark.last_use].span.end
      and span.start < span.end <= span.start + 1000
  } else {
    fade is none
  }
}

// `captions` has the words for each mark, which need time to be read. The steps before the clip are
// performed too, so that the compass has the width and the way up that they leave it with.
pub fn perform(plan: Plan, marks: [Mark], captions: [Text], clip: Clip) -> Performance {
  claim result.cues.size == min(marks.size, clip.end)
  claim take_turns(result.cues, result.finale.start)
  claim every id, cue in result.cues { fades_on_time(marks[id], cue.fade, result.cues) }

  // A clip opens once the earlier steps are over, and before any of its own has started.
  claim if clip.first <= result.cues.size { opens_on(clip.first, result.opening, result.cues) }
  claim result.opening <= result.finale.start

  // The finished picture is seen without its helpers.
  claim every cue in result.cues {
    if cue.fade is some(fade) { fade.end < result.finale.end }
  }

  var tools = Tools.new(plan, marks), cues = List<Cue>(), clock = 0, opening = 0
  for id in 0..min(marks.size, clip.end) {
    invariant cues.size == id and clock >= 0 and take_turns(cues, clock)
    invariant opening <= clock and if clip.first <= id { opens_on(clip.first, opening, cues) }

    cues.push(perform_step(edit tools, edit clock, plan, marks, id, captions[id]))
    if cues.size == clip.first { opening = open_clip(edit tools, edit clock) }
  }

  tools.put_away(clock)
  for id in 0..cues.size { cues[id].fade = fade_of(marks[id], cues) }

  Tools { compass, ruler } = take tools
  Performance { cues, compass, ruler, opening, finale: spend(edit clock, finale_time) }
}

// A step lasts until its mark has been seen and its caption has been read.
fn perform_step(
  edit tools: Tools,
  edit clock: Time,
  plan: Plan,
  marks: [Mark],
  id: Id,
  caption: Str,
) -> Cue {
  start = clock
  strokes = tools.make_mark(edit clock, plan, marks, id)
  drawn_at = clock
  reading_time = glance_time + time_per_character * caption.char_count()
  clock = max(drawn_at + pause_after_mark, start + reading_time)
  Cue { span: Span { start, end: clock }, strokes, drawn_at }
}

// Returns when a clip opens, which is once no instrument is in view.
fn open_clip(edit tools: Tools, edit clock: Time) -> Time {
  tools.put_away(clock)
  spend(edit clock, fade_time).end
}

// A helper whose last use comes after a stop, or after the clip, isn't finished with, so it stays.
fn fade_of(mark: Mark, cues: [Cue]) -> Span? {
  if not mark.is_helper { return none }
  start = (try cues.get(mark.last_use)).span.end
  Span { start, end: start + helper_fade_time }
}

// From the plan to the times: whatever a step works from is complete before the step starts, and
// doesn't begin to fade until it has ended. Nor does anything that its caption or a heading names.
pub proof fn nothing_is_missing_when_used(
  plan: Plan,
  figure: Figure,
  captions: [Text],
  clip: Clip,
  id: Id,
  user: Id,
) {
  require figure.objects.size <= plan.steps.size,
    id < min(figure.objects.size, clip.end),
    user < min(figure.objects.size, clip.end)
  claim if drawing.draw(plan, figure) returns marks
      and perform(plan, marks, captions, clip) returns show {
    (if plan.steps[user].action.points_used().has(id)
        or plan.steps[user].action.shapes_used().has(id) {
      show.cues[id].drawn_at < show.cues[user].span.start
    })
      and (if lookahead.is_used_by(plan, id, user) and show.cues[id].fade is some(fade) {
        fade.start >= show.cues[user].span.end
      })
  }
}

// The compass never takes a width from a circle that isn't on the page, or whose center isn't.
pub proof fn a_copied_circle_is_there(
  plan: Plan,
  figure: Figure,
  captions: [Text],
  clip: Clip,
  user: Id,
) {
  require user < figure.objects.size <= plan.steps.size, user < clip.end
  claim if drawing.draw(plan, figure) returns marks
      and perform(plan, marks, captions, clip) returns show
      and plan.steps[user].action is :circle(_, :like(copied, _)) {
    copied < user
      and plan.steps[copied].action is :circle(center, _)
      and center < user
      and is_there(show.cues[copied], show.cues[user].span)
      and is_there(show.cues[center], show.cues[user].span)
  }
}

spec fn is_there(cue: Cue, during: Span) -> Bool {
  cue.drawn_at < during.start and if cue.fade is some(fade) { fade.start >= during.end }
}
