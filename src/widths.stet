// Finds where the compass can keep its width. That goes by the steps and never by the figure, since
// widths that just happen to match there needn't match on a student's sheet.
import ./plan { Id, Plan }

// What a width goes back to: two points, the earlier one first, or the step that chose it. The
// steps make two widths equal just when they have the same source.
type Source = points(Id, Id) | choice(Id)

// Says which steps draw a circle that has to be as wide as the circle before.
pub fn kept(plan: Plan) -> List<Bool> {
  var sources = Map<Id, Source>(), last: Id? = none, answers = List<Bool>()
  for id, step in plan.steps {
    :circle(_, width) = step.action else {
      answers.push(false)
      continue
    }

    source: Source = match width {
      :between(a, b) if circle_with_radius(plan, a, b) is some(circle) => sources[circle]
      :between(a, b) => :points(min(a, b), max(a, b))
      :like(circle, _) => sources[circle]
      :over_half(_, _) | :short_of(_, _) | :across(_) => :choice(id)
    }

    answers.push(last is some(before) and sources[before] == source)
    sources[id] = source
    last = id
  }

  answers
}

// Returns the circle about one of two points that the other was taken from.
fn circle_with_radius(plan: Plan, a: Id, b: Id) -> Id? {
  for shape in plan.steps[max(a, b)].action.taken_from() {
    if plan.steps[shape].action is :circle(center, _) and center == min(a, b) { return shape }
  }

  none
}
