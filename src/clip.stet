// The steps that a teacher has chosen to show.
import ./plan { Id, Plan }

// The steps from `first` up to `end`, which isn't included. They may run past a stop.
pub data Clip { first: Id, end: Size }

pub fn Clip.whole(plan: Plan) -> Clip { Clip { first: 0, end: plan.steps.size } }

pub fn Clip.has(self, id: Id) -> Bool { @first <= id < @end }
