// What the later steps of a plan need from each object.
import ./plan { Id, Plan }

// Returns the points that are taken from each object by the first `count` steps.
pub fn points_taken(plan: Plan, count: Size) -> List<List<Id>> {
  require count <= plan.steps.size
  claim result.size == plan.steps.size
  claim every point in 0..count {
    every shape in plan.steps[point].action.shapes_used() { result[shape].has(point) }
  }

  var taken = List.filled(plan.steps.size, List<Id>())
  for point in 0..count {
    if plan.steps[point].action is :intersect(first, second, _) {
      taken[first].push(point)
      taken[second].push(point)
    }
  }

  taken
}

// Says which objects are only there to help. Unless the teacher says otherwise, that includes any
// circle that a point is taken from.
pub fn helpers(plan: Plan) -> List<Bool> {
  claim result.size == plan.steps.size

  taken = points_taken(plan, plan.steps.size)
  List.filled_by(plan.steps.size, id => match plan.steps[id].role {
    :kept => false
    :helper => true
    :unstated => plan.steps[id].action is :circle(_, _, _) and not taken[id].is_empty()
  })
}

// Returns all that a student has to see to follow a step: what it works from, and whatever else its
// caption names.
pub fn objects_needed(plan: Plan, id: Id) -> List<Id> {
  require id < plan.steps.size
  claim every used in plan.steps[id].action.points_used() { result.has(used) }
  claim every used in plan.steps[id].action.shapes_used() { result.has(used) }

  action = plan.steps[id].action
  var named = action.shapes_used()
  if plan.notes.get(id) is some(note) { named.extend(note.mentions) }
  action.points_used() + named + named.flat_map(object => points_in_name(plan, object))
}

// A shape that has no label goes by its points, as in "line AB".
fn points_in_name(plan: Plan, id: Id) -> List<Id> {
  if plan.steps[id].label is not none { return [] }
  match plan.steps[id].action {
    :straight(_, start, end) => [start, end]
    :circle(center, _, _) => [center]
    :point(_) | :intersect(_, _, _) => []
  }
}

// Returns the last step that needs each object, which is its own if no later one does.
pub fn last_uses(plan: Plan) -> List<Id> {
  claim result.size == plan.steps.size

  // Nothing is given up while a later step still works from it.
  claim every user, step in plan.steps {
    (every id in step.action.points_used() { result[id] >= user })
      and (every id in step.action.shapes_used() { result[id] >= user })
  }

  var last: List<Id> = List.filled_by(plan.steps.size, id => id)
  for user in 0..plan.steps.size {
    for id in objects_needed(plan, user) { last[id] = max(last[id], user) }
  }

  last
}
