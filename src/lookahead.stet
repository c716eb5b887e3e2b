// What the later steps of a plan need from each object.
import ./plan { Id, Plan, encloses, takes_from }

// Returns the points that are taken from each object by the first `count` steps.
pub fn points_taken(plan: Plan, count: Size) -> List<List<Id>> {
  require count <= plan.steps.size
  claim result.size == plan.steps.size
  claim every point in 0..count {
    every shape in plan.steps[point].action.taken_from() { result[shape].has(point) }
  }

  claim every shape, points in result {
    every point in points {
      point < count and plan.steps[point].action.taken_from().has(shape)
    }
  }

  var taken = List.filled(plan.steps.size, List<Id>())
  for point in 0..count {
    for shape in plan.steps[point].action.taken_from() { taken[shape].push(point) }
  }

  taken
}

// Unless the teacher says otherwise, the helpers include any circle that a point is taken from.
pub spec fn only_helps(plan: Plan, id: Id) -> Bool {
  step = plan.steps.get(id) else return false
  gives_a_point = any later in plan.steps { takes_from(later.action, id) }
  step.role == :helper
    or (step.role == :unstated and step.action is :circle(_, _) and gives_a_point)
}

// Says which objects are only there to help.
pub fn helpers(plan: Plan) -> List<Bool> {
  claim result.size == plan.steps.size
  claim every id, is_helper in result { is_helper == only_helps(plan, id) }

  taken = points_taken(plan, plan.steps.size)
  List.filled_by(plan.steps.size, id => match plan.steps[id].role {
    :kept => false
    :helper => true
    :unstated => plan.steps[id].action is :circle(_, _) and not taken[id].is_empty()
  })
}

// Whether a step works from an object, or names it. A shape that has no label is named by its
// points, so they're used wherever it is.
pub spec fn is_used_by(plan: Plan, id: Id, user: Id) -> Bool {
  opaque
  step = plan.steps.get(user) else return false
  step.action.points_used().has(id) or any named: Id {
    is_named_by(plan, named, user) and (id == named or goes_by(plan, named, id))
  }
}

// Whether an object is one of a step's shapes, or is in its caption or a heading that it's under.
spec fn is_named_by(plan: Plan, id: Id, user: Id) -> Bool {
  opaque
  step = plan.steps.get(user) else return false
  step.action.shapes_used().has(id)
    or (plan.notes.get(user) is some(note) and note.mentions.has(id))
    or any at, call in plan.calls {
      encloses(plan.calls, at, step.call) and call.heading.mentions.has(id)
    }
}

spec fn goes_by(plan: Plan, shape: Id, point: Id) -> Bool {
  step = plan.steps.get(shape) else return false
  step.label is none and match step.action {
    :straight(_, start, end) => point == start or point == end
    :circle(center, _) => point == center
    :point(_) | :point_on(_, _) | :intersect(_, _, _) => false
  }
}

// Whether `last` is the last step that uses an object, or is the object's own if no later one does.
pub spec fn is_last_use(plan: Plan, id: Id, last: Id) -> Bool {
  id <= last < plan.steps.size
    and (last == id or is_used_by(plan, id, last))
    and every user in last + 1..plan.steps.size { not is_used_by(plan, id, user) }
}

// Returns all that a student has to see to follow a step: what it works from, and whatever else its
// caption and its headings name.
pub fn objects_needed(plan: Plan, id: Id) -> List<Id> {
  require id < plan.steps.size
  claim every used: Id { result.has(used) == is_used_by(plan, used, id) }

  named = objects_named(plan, id)
  in_names = named.flat_map(object => points_in_name(plan, object))
  prove every object in named {
    every point: Id {
      if goes_by(plan, object, point) { in_names.has(point) }
    }
  }

  plan.steps[id].action.points_used() + named + in_names
}

fn objects_named(plan: Plan, id: Id) -> List<Id> {
  claim every object: Id { result.has(object) == is_named_by(plan, object, id) }

  step = plan.steps[id]
  var named = step.action.shapes_used()
  if plan.notes.get(id) is some(note) { named.extend(note.mentions) }
  named + plan.enclosing_calls(step.call).flat_map(call => plan.calls[call].heading.mentions)
}

// A shape that has no label goes by its points, as in "line AB".
fn points_in_name(plan: Plan, id: Id) -> List<Id> {
  claim every point: Id { result.has(point) == goes_by(plan, id, point) }

  if plan.steps[id].label is not none { return [] }
  match plan.steps[id].action {
    :straight(_, start, end) => [start, end]
    :circle(center, _) => [center]
    :point(_) | :point_on(_, _) | :intersect(_, _, _) => []
  }
}

// Returns the last step that needs each object, which is its own if no later one does.
pub fn last_uses(plan: Plan) -> List<Id> {
  claim result.size == plan.steps.size

  // Nothing is given up while a later step still uses it, or kept any longer than that.
  claim every id, last in result { is_last_use(plan, id, last) }

  var last: List<Id> = List.filled_by(plan.steps.size, id => id)
  for user in 0..plan.steps.size {
    invariant every id, known in last {
      id <= known < plan.steps.size and (known == id or is_used_by(plan, id, known))
    }

    invariant every id, known in last {
      every done in 0..user {
        if is_used_by(plan, id, done) { known >= done }
      }
    }

    needed = objects_needed(plan, user)
    spec before = last
    for at, id in needed {
      invariant every other, known in last {
        known == if needed[..at].has(other) { max(before[other], user) } else { before[other] }
      }

      last[id] = max(last[id], user)
    }
  }

  last
}
