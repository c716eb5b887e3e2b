// The steps that a teacher has chosen to show.
import ./drawing { Mark }
import ./figure { Figure, Stop }
import ./lookahead
import ./plan { Id, Plan }

// The steps from `first` up to `end`, which isn't included. They may run past a stop.
pub data Clip { first: Id, end: Size }

// As a caption gives it.
pub type StepNumber = Int where it >= 1, "has to be a whole number from 1 up"

// What the picture rests on, once the steps have been played.
pub type Ending = complete | stopped(Stop) | continued(next: Id)

pub fn Clip.whole(plan: Plan) -> Clip { Clip { first: 0, end: plan.steps.size } }

// Includes both `from` and `to`. Returns none if either is past the last step.
pub fn Clip.of(plan: Plan, from: StepNumber?, to: StepNumber?) -> Clip? {
  claim (result is none) == ((from else 1) > plan.steps.size or (to else 1) > plan.steps.size)
  claim if result is some(clip) {
    every id: Id {
      clip.has(id) == ((from else 1) <= id + 1 <= (to else plan.steps.size))
    }
  }

  (first, last) = (from else 1, to else plan.steps.size)
  if max(first, last) > plan.steps.size { none } else { Clip { first: first - 1, end: last } }
}

pub fn Clip.has(self, id: Id) -> Bool { @first <= id < @end }

// A clip ends as the construction does, unless it runs out first.
pub fn Clip.ending(self, plan: Plan, figure: Figure) -> Ending {
  reaches_a_stop = @end > figure.objects.size
  if @end < plan.steps.size and not reaches_a_stop { return :continued(@end) }
  if figure.stop is some(stop) { :stopped(stop) } else { :complete }
}

// Whether a step's mark is on the page at some time in the clip. An earlier helper is left out,
// unless it's still to be used.
pub fn Clip.shows(self, id: Id, mark: Mark) -> Bool {
  id < @end and not (mark.is_helper and mark.last_use < @first)
}

// A clip never leaves out a mark that's used or named by one of its steps, or by a later one.
pub proof fn nothing_needed_is_left_out(plan: Plan, figure: Figure, clip: Clip, id: Id, user: Id) {
  require id < figure.objects.size <= plan.steps.size, id < clip.end
  require clip.first <= user < plan.steps.size
  claim if drawing.draw(plan, figure) returns marks
      and (id == user or lookahead.is_used_by(plan, id, user)) {
    clip.shows(id, marks[id])
  }
}

// A clip has every kept mark up to its end, no later mark, and no helper that's finished with.
pub proof fn the_figure_is_clean(plan: Plan, figure: Figure, clip: Clip, id: Id) {
  require id < figure.objects.size <= plan.steps.size
  claim if drawing.draw(plan, figure) returns marks {
    clip.shows(id, marks[id])
      == (id < clip.end
        and (id >= clip.first
          or not lookahead.only_helps(plan, id)
          or any user in clip.first..plan.steps.size { lookahead.is_used_by(plan, id, user) }))
  }
}
