// A construction as a flat list of basic steps. Each step makes one object.
import ./geometry { Extent }
import ./syntax { Choice, Coordinates, Location, Role }

// An object is known by the position of the step that makes it. People count steps from 1.
pub type Id = Size

pub type Action =
  | point(Coordinates)
  | point_on(shape: Id, at: F64)  // A fraction of a straight shape, or degrees around a circle.
  | straight(Extent, Id, Id)
  | circle(center: Id, Width)
  | intersect(Id, Id, Pick)

// How far the compass is opened.
pub type Width =
  | between(Id, Id)
  | over_half(Id, Id)
  | short_of(Id, Id?)
  | across(Id)
  | like(circle: Id, its_center: Id)

// Which of two intersections a step takes. `new` is the one that isn't a known point already.
pub type Pick = new | first | chosen(Choice<Id>)

// Every point has a label. A shape has one only if the teacher named it outside any method.
pub data Step {
  action: Action,
  label: Text?,
  role: Role,
  location: Location,
  call: CallId?,
  // The method whose working mark this is: the innermost call that it's in and isn't a result of.
  owner: CallId?,
}

// One use of a method, which may be inside another.
pub data Call { method: Text, location: Location, parent: CallId?, heading: Note = Note {} }
pub type CallId = Size

// A call's heading, or the teacher's own caption for a step, and the objects that it names.
pub data Note { text: Text = "", mentions: List<Id> = [] }

// Methods that use methods multiply, so a few lines can ask for more than any machine holds.
const max_steps = 100_000
const max_calls = 100_000

pub data TooLong { limit: Int, what: Text }

pub type Plan {
  pub readonly steps: List<Step> = [],
  pub readonly calls: List<Call> = [],
  pub notes: Map<Id, Note> = Map(),
  labeled: Map<Text, Id> = Map(),
}
  // No step uses an object before it has been constructed, or takes a shape for a point.
  claim every id, step in @steps { can_follow(step.action, @steps, id) }
  // Every label names exactly one object.
  claim every id, step in @steps {
    if step.label is some(label) { @labeled.get(label) == id }
  }
  // A call comes after the one that it's inside.
  claim every id, call in @calls {
    if call.parent is some(parent) { parent < id }
  }
  // However its methods are written, a plan never grows past the limits.
  claim @steps.size <= max_steps and @calls.size <= max_calls

pub fn Action.makes_point(self) -> Bool {
  self is :point(_) | :point_on(_, _) | :intersect(_, _, _)
}

// The plan's claims go by these lists, so each has to leave nothing out.
pub fn Action.points_used(self) -> List<Id> {
  claim if self is :straight(_, a, b) { result.has(a) and result.has(b) }
  claim if self is :circle(center, _) { result.has(center) }
  claim if self is :circle(_, :between(a, b) | :over_half(a, b) | :short_of(a, some(b))) {
    result.has(a) and result.has(b)
  }

  claim if self is :circle(_, :short_of(a, none) | :like(_, a)) { result.has(a) }
  claim if self is :intersect(_, _, :chosen(choice)) {
    every id in choice.points { result.has(id) }
  }

  match self {
    :point(_) | :point_on(_, _) | :intersect(_, _, :new | :first) => []
    :straight(_, start, end) => [start, end]
    :circle(center, :between(a, b) | :over_half(a, b) | :short_of(a, some(b))) => [center, a, b]
    :circle(center, :short_of(a, none) | :like(_, a)) => [center, a]
    :circle(center, :across(_)) => [center]
    :intersect(_, _, :chosen(choice)) => choice.points
  }
}

pub fn Action.shapes_used(self) -> List<Id> {
  claim every shape in @taken_from() { result.has(shape) }
  claim if self is :circle(_, :across(shape) | :like(shape, _)) { result.has(shape) }

  if self is :circle(_, :across(shape) | :like(shape, _)) { [shape] } else { @taken_from() }
}

// A point that's marked anywhere on a shape is taken from it, just as an intersection is.
pub spec fn takes_from(action: Action, shape: Id) -> Bool {
  (action is :intersect(a, b, _) and (shape == a or shape == b))
    or (action is :point_on(on, _) and shape == on)
}

// Returns the shapes that a step's point is taken from.
pub fn Action.taken_from(self) -> List<Id> {
  claim every shape: Id { result.has(shape) == takes_from(self, shape) }

  match self {
    :intersect(first, second, _) => [first, second]
    :point_on(shape, _) => [shape]
    :point(_) | :straight(_, _, _) | :circle(_, _) => []
  }
}

// Whether the first `count` steps make all that an action needs.
pub spec fn can_follow(action: Action, steps: [Step], count: Int) -> Bool {
  (every id in action.points_used() { id < count and makes(steps, id, true) })
    and (every id in action.shapes_used() { id < count and makes(steps, id, false) })
    and if action is :circle(_, :like(circle, center)) { is_circle_about(steps, circle, center) }
}

pub spec fn is_circle_about(steps: [Step], id: Id, center: Id) -> Bool {
  id < steps.size and steps[id].action is :circle(its_center, _) and its_center == center
}

pub spec fn makes(steps: [Step], id: Id, is_point: Bool) -> Bool {
  id < steps.size and steps[id].action.makes_point() == is_point
}

pub fn Plan.new() -> Plan { Plan {} }

pub fn Plan.has_label(self, label: Str) -> Bool { @labeled.has(label) }

pub fn Plan.add(edit self, take step: Step) -> Id {
  proved require can_follow(step.action, @steps, @steps.size)
  proved require not (step.label is some(label) and @has_label(label))
  claim fails == ((old @steps).size == max_steps)
  claim if succeeds {
    result == (old @steps).size and identical(@steps, old @steps + [old step])
  }

  if @steps.size == max_steps { fail TooLong { limit: max_steps, what: "steps" } }
  id = @steps.size
  if step.label is some(label) { @labeled[label] = id }
  @steps.push(step)
  id
}

pub fn Plan.add_call(edit self, take call: Call) {
  require not (call.parent is some(parent) and parent >= @calls.size)
  claim fails == ((old @calls).size == max_calls)

  if @calls.size == max_calls { fail TooLong { limit: max_calls, what: "uses of methods" } }
  @calls.push(call)
}

pub fn Plan.set_heading(edit self, call: CallId, take heading: Note) {
  @calls[call].heading = heading
}

// Whether `outer` is a given call, or one that it's inside, however deeply.
pub spec fn encloses(calls: [Call], outer: CallId, innermost: CallId?) -> Bool {
  decreases if innermost is some(inner) { inner + 1 } else { 0 }
  claim if result { outer < calls.size }

  inner = innermost else return false
  call = calls.get(inner) else return false
  inner == outer
    or (call.parent is some(parent) and parent < inner and encloses(calls, outer, parent))
}

// Returns a call and those that it's inside, innermost first.
pub fn Plan.enclosing_calls(self, innermost: CallId?) -> List<CallId> {
  claim every outer: CallId { result.has(outer) == encloses(@calls, outer, innermost) }

  var chain = List<CallId>(), next = innermost
  while next is some(call) {
    invariant every outer: CallId {
      encloses(@calls, outer, innermost) == (chain.has(outer) or encloses(@calls, outer, next))
    }

    chain.push(call)
    next = @calls[call].parent
  }

  chain
}

// Says how a line of a method came to be used, as in " (in midpoint, used at a.geo:7)".
pub fn Plan.trail(self, innermost: CallId?) -> Text {
  links = @enclosing_calls(innermost)
    .map(id => "in {@calls[id].method}, used at {@calls[id].location.text()}")
  if links.is_empty() { "" } else { " ({links.join("; ")})" }
}

pub proof fn labels_are_unique(plan: Plan, a: Id, b: Id) {
  require a < b < plan.steps.size, plan.steps[a].label is not none
  claim plan.steps[a].label != plan.steps[b].label
}
