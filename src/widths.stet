// Finds where the compass can keep its width. That goes by the steps and never by the figure, since
// widths that just happen to match there needn't match on a student's sheet.
import ./plan { Id, Plan, takes_from }

// What a width goes back to: two points, the earlier one first, or the step that chose it. The
// steps make two widths equal just when they have the same source.
type Source = points(Id, Id) | choice(Id)

// The lengths on one student's sheet, by their steps: each circle's radius, and the distance
// between each two points. Only their equality matters here, so whole numbers stand for them.
spec data Sheet { radii: List<Int>, distances: List<List<Int>> }

spec fn Sheet.radius(self, circle: Id) -> Int { @radii.get(circle) else 0 }

spec fn Sheet.apart(self, a: Id, b: Id) -> Int {
  row = @distances.get(min(a, b)) else return 0
  row.get(max(a, b)) else 0
}

// Whether a student has done the first `count` steps properly. This leaves them free to put the
// given points anywhere, to choose any widths and points, and to take either intersection.
spec fn Sheet.follows(self, plan: Plan, count: Int) -> Bool {
  every id, step in plan.steps {
    if id < count {
      (if step.action is :circle(_, :between(a, b)) { @radius(id) == @apart(a, b) })
        and (if step.action is :circle(_, :like(other, _)) { @radius(id) == @radius(other) })
        and every shape, its in plan.steps {
          if takes_from(step.action, shape) and its.action is :circle(center, _) {
            @apart(center, id) == @radius(shape)
          }
        }
    }
  }
}

spec fn Sheet.length_of(self, source: Source) -> Int {
  match source {
    :points(a, b) => @apart(a, b)
    :choice(circle) => @radius(circle)
  }
}

spec fn is_last_circle(plan: Plan, circle: Id, before: Int) -> Bool {
  circle < before <= plan.steps.size
    and plan.steps[circle].action is :circle(_, _)
    and every id in circle + 1..before { plan.steps[id].action is not :circle(_, _) }
}

// Whether every student's compass is right for a step, just as their last circle left it.
pub spec fn suits_every_student(plan: Plan, id: Id) -> Bool {
  any last: Id {
    is_last_circle(plan, last, id) and every sheet: Sheet {
      if sheet.follows(plan, id + 1) { sheet.radius(id) == sheet.radius(last) }
    }
  }
}

// Says which steps draw a circle that has to be as wide as the circle before.
pub fn reused(plan: Plan) -> List<Bool> {
  claim result.size == plan.steps.size
  claim every id, is_reused in result {
    if is_reused { suits_every_student(plan, id) }
  }

  var sources = Map<Id, Source>(), last: Id? = none, answers = List<Bool>()
  for id, step in plan.steps {
    invariant if last is some(circle) { is_last_circle(plan, circle, id) }
    invariant every circle, source in sources {
      circle < id and every sheet: Sheet {
        if sheet.follows(plan, id) { sheet.radius(circle) == sheet.length_of(source) }
      }
    }

    :circle(_, width) = step.action else {
      answers.push(false)
      continue
    }

    source: Source = match width {
      :between(a, b) if circle_with_radius(plan, a, b) is some(circle) => sources[circle]
      :between(a, b) => :points(min(a, b), max(a, b))
      :like(circle, _) => sources[circle]
      :over_half(_, _) | :short_of(_, _) | :across(_) => :choice(id)
    }

    answers.push(last is some(before) and sources[before] == source)
    sources[id] = source
    last = id
  }

  answers
}

// Returns the circle about one of two points that the other was taken from.
fn circle_with_radius(plan: Plan, a: Id, b: Id) -> Id? {
  for shape in plan.steps[max(a, b)].action.taken_from() {
    if plan.steps[shape].action is :circle(center, _) and center == min(a, b) { return shape }
  }

  none
}
