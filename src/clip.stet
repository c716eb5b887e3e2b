// The steps that a teacher has chosen to show.
import ./drawing { Mark }
import ./plan { Id, Plan }

// The steps from `first` up to `end`, which isn't included. They may run past a stop.
pub data Clip { first: Id, end: Size }

// As a caption gives it.
pub type StepNumber = Int where it >= 1, "has to be a whole number from 1 up"

// Includes both `from` and `to`. Returns none if either is past the last step.
pub fn Clip.of(plan: Plan, from: StepNumber?, to: StepNumber?) -> Clip? {
  (first, last) = (from else 1, to else plan.steps.size)
  if max(first, last) > plan.steps.size { none } else { Clip { first: first - 1, end: last } }
}

pub fn Clip.has(self, id: Id) -> Bool { @first <= id < @end }

// Whether a step's mark is on the page at some time in the clip. An earlier helper is left out,
// unless it's still to be used.
pub fn Clip.shows(self, id: Id, mark: Mark) -> Bool {
  id < @end and not (mark.is_helper and mark.last_use < @first)
}
