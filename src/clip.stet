// The steps that a teacher has chosen to show.
import ./drawing { Mark }
import ./plan { Id, Plan }

// The steps from `first` up to `end`, which isn't included. They may run past a stop.
pub data Clip { first: Id, end: Size }

pub fn Clip.whole(plan: Plan) -> Clip { Clip { first: 0, end: plan.steps.size } }

pub fn Clip.has(self, id: Id) -> Bool { @first <= id < @end }

// Whether a step's mark is on the page at some time in the clip. An earlier helper is left out,
// unless it's still to be used.
pub fn Clip.shows(self, id: Id, mark: Mark) -> Bool {
  id < @end and not (mark.is_helper and mark.last_use < @first)
}
