// Turns a script into a plan, by expanding its methods and looking up what each label names.
import unicode
import ./captions
import ./given_points
import ./plan {
  Action, Call, CallId, Id, Note, Pick, Plan, Step, TooLong, Width, can_follow, makes,
}
import ./roles
import ./syntax { Choice, Location, Method, Mistake, Role, Script, Statement, Template }

// The top level of the script, or the inside of one call.
type Scope {
  ids: Map<Text, Id> = Map(),
  call: CallId? = none,
  context: roles.Context = :top_level,
  results: Map<Text, Purpose> = Map(),  // What the caller wants of each of the method's results.
}

// What an object is for. Its name is the outermost that it's given. Unless that's the teacher's
// own, at the top level, it needs a number in the picture, since a method may be used again.
data Purpose { name: Text?, is_teachers: Bool, owner: CallId?, wish: roles.Wish }

// A call whose method is being expanded, and the scope to go back to.
type OpenCall { method: Text, statement: Statement, caller: Scope, lines_done: Size = 0 }

type Expander {
  plan: Plan,
  top_level_names: Set<Text>,
  last_numbers: Map<Text, Int> = Map(),
  open_methods: Set<Text> = Set(),
}

pub fn expand(script: Script) -> Plan {
  var methods = Map<Text, Method>()
  for method in script.methods {
    if methods.get(method.name) is some(earlier) {
      fail method.location.mistake("{method.name} is already defined at {earlier.location.text()}")
    }

    methods[method.name] = method
  }

  top_level_names = Set.of(script.statements.flat_map(statement => statement.names))
  var expander = Expander { plan: Plan.new(), top_level_names }, scope = Scope {}
  for statement in script.statements {
    // No one line of a method is to blame for this, so it's reported at the teacher's own.
    expander.add_line(methods, edit scope, statement) catch TooLong { limit, what } {
      fail statement.location.mistake(
        "the construction is too long: the limit is {limit.with_commas()} {what}"
      )
    }
  }

  check_in_reach(expander.plan)
  expander.plan
}

fn check_in_reach(plan: Plan) {
  id = given_points.first_too_far(plan) else return
  Step { location, call, .. } = plan.steps[id]
  reason = "more than a million times the spread of the given points"
  fail location.mistake(
    "{captions.name_of(plan, id)} is too far from (0, 0), at {reason}{plan.trail(call)}"
  )
}

// Adds one of the teacher's lines. Methods can be nested more deeply than a recursion has stack
// for, so the calls that are under way are kept in a list, and `scope` is that of the innermost.
fn Expander.add_line(edit self, methods: Map<Text, Method>, edit scope: Scope, line: Statement) {
  var open = List<OpenCall>()
  @start_statement(methods, edit scope, edit open, line)
  while open.pop() is some(call) {
    method = methods[call.method]
    if method.body.get(call.lines_done) is some(statement) {
      open.push(OpenCall { ..call, lines_done: call.lines_done + 1 })
      @start_statement(methods, edit scope, edit open, statement)
    } else {
      inner = replace(edit scope, call.caller)
      @close_call(method, inner, edit scope, call.statement)
    }
  }
}

// Adds a statement's basic steps, or enters the method that it uses.
fn Expander.start_statement(
  edit self,
  methods: Map<Text, Method>,
  edit scope: Scope,
  edit open: List<OpenCall>,
  statement: Statement,
) {
  if statement.operation is :call(name, arguments) {
    inner = @open_call(methods, scope, statement, name, arguments) catch Mistake(e) {
      fail @with_trail(e, scope)
    }

    open.push(OpenCall { method: name, statement, caller: replace(edit scope, inner) })
  } else {
    @add_basic_steps(edit scope, statement) catch Mistake(e) { fail @with_trail(e, scope) }
  }
}

fn Expander.with_trail(self, mistake: Mistake, scope: Scope) -> Mistake {
  mistake.location.mistake(mistake.message + @plan.trail(scope.call))
}

// Adds a call to the plan, and returns the scope that its method's body starts in.
fn Expander.open_call(
  edit self,
  methods: Map<Text, Method>,
  scope: Scope,
  statement: Statement,
  name: Str,
  arguments: [Text],
) -> Scope {
  location = statement.location
  check_unused(scope, statement.names, location)
  method = methods.get(name) else fail location.mistake("there's no step or method called {name}")
  @check_call(method, statement, arguments)

  inner = scope.enter(@plan.calls.size, method, statement, arguments)
  @plan.add_call(Call { method: name, location, parent: scope.call })
  @open_methods.add(name)
  inner
}

fn Expander.check_call(self, method: Method, statement: Statement, arguments: [Text]) {
  Method { name, parameters, results, .. } = method
  Statement { location, names, .. } = statement
  if @open_methods.has(name) {
    fail location.mistake("{name} uses itself, so it would never end")
  }

  if arguments.size != parameters.size {
    fail location.mistake("{name} needs {parameters.size.with_noun("object", "objects")}")
  }

  if names.size != 0 and names.size != results.size {
    fail location.mistake("{name} gives {results.size.with_noun("result", "results")}")
  }
}

// Returns the scope inside a call, which has its arguments and knows what its results are for.
fn Scope.enter(
  self,
  call: CallId,
  method: Method,
  statement: Statement,
  arguments: [Text],
) -> Scope {
  var ids = Map<Text, Id>(), results = Map<Text, Purpose>()
  for at, parameter in method.parameters {
    ids[parameter] = @object(arguments[at], statement.location)
  }

  for at, name in method.results {
    results[name] = @purpose(statement.names.get(at), statement.role)
  }

  context = roles.inside_call(@context, statement.role, results.map((_, purpose) => purpose.wish))
  Scope { ids, call, context, results }
}

// Gives the caller a method's results, and the call its heading.
fn Expander.close_call(
  edit self,
  method: Method,
  inner: Scope,
  edit caller: Scope,
  statement: Statement,
) {
  _ = @open_methods.swap_remove(method.name)
  results = method.results.map(name => {
    inner.ids.get(name) else fail method.location.mistake("{method.name} never constructs {name}")
  })

  for at, label in statement.names { caller.ids[label] = results[at] }

  var heading = if method.caption is some(template) {
    fill(@plan, inner, template, method.location)
  } else {
    captions.plain_heading(@plan, method.name, method.parameters.map(name => inner.ids[name]))
  }

  // The caller's caption takes the place of the method's own.
  if statement.caption is some(template) {
    heading = fill(@plan, caller, template, statement.location) catch e {
      fail @with_trail(e, caller)
    }
  }

  @plan.set_heading(inner.call else panic("a method's scope has its call"), heading)
}

fn Expander.add_basic_steps(edit self, edit scope: Scope, statement: Statement) {
  Statement { location, names, operation, caption, .. } = statement
  check_unused(scope, names, location)
  match operation {
    :point(_) | :point_on(_, _) if names.size != 1 => {
      fail location.mistake("a point needs one label")
    }
    :intersect(_, _, _) if names.size is not 1..=2 => {
      fail location.mistake("an intersection needs one label, or two to take both points")
    }
    :straight(_, _, _) | :circle(_, _) if names.size > 1 => {
      fail location.mistake("a shape has at most one label")
    }
    else => {}
  }

  action = resolve(@plan, scope, statement)
  id = @add_step(edit scope, action, names.first(), statement)

  // Taking both intersections is two steps, and the second takes whichever the first didn't.
  if action is :intersect(first, second, _) and names is [_, name] {
    other = Action.intersect(first, second, :chosen(Choice { rule: :other, points: [id] }))
    _ = @add_step(edit scope, other, name, statement)
  }

  if caption is some(template) {
    note = fill(@plan, scope, template, location)
    for added in id..@plan.steps.size { @plan.notes[added] = note }
  }
}

fn Expander.add_step(
  edit self,
  edit scope: Scope,
  action: Action,
  name: Text?,
  statement: Statement,
) -> Id {
  proved require can_follow(action, @plan.steps, @plan.steps.size)

  purpose = scope.purpose(name, statement.role)
  var label: Text? = none
  if purpose.name is some(wanted) and (action.makes_point() or purpose.is_teachers) {
    label = @unused_label(wanted, purpose.is_teachers)
  }

  id = @plan.add(Step {
    action,
    label,
    role: purpose.wish.role(),
    location: statement.location,
    call: scope.call,
    owner: purpose.owner,
  })

  if name is some(local) { scope.ids[local] = id }
  id
}

// A teacher can't write a subscript, so numbering never takes a label that a later line wants.
fn Expander.unused_label(edit self, name: Str, is_teachers: Bool) -> Text {
  claim not @plan.has_label(result) and identical(@plan, old @plan)

  if is_teachers and not @plan.has_label(name) { return name }
  loop {
    edit number = @last_numbers.get_or_insert(name, 0)
    number += 1
    label = name + subscript(number)

    // P₁ is passed over if the teacher has a P1, which sounds the same in class.
    sounds_taken = @top_level_names.has("{name}{number}")
    if not sounds_taken and not @plan.has_label(label) { return label }
  }
}

fn subscript(number: Int) -> Text {
  subscripts = "₀₁₂₃₄₅₆₇₈₉".char_list()
  "{number}".bytes.map(digit => "{subscripts[digit - '0']}").join("")
}

fn fill(plan: Plan, scope: Scope, template: Template, location: Location) -> Note {
  var note = Note {}
  for piece in template {
    match piece {
      :words(words) => note.text.add(words)
      :label(name) => {
        if unicode.trim(name).is_empty() { fail location.mistake("empty braces need a label") }
        id = scope.object(name, location)
        note.text.add(captions.name_of(plan, id))
        note.mentions.push(id)
      }
    }
  }

  note
}

// Returns the purpose of an object that one of this scope's lines makes. For the method's results,
// the caller has had its say first.
fn Scope.purpose(self, name: Text?, word: Role) -> Purpose {
  if name is some(local) and @results.get(local) is some(callers) {
    return Purpose { ..callers, name: callers.name else local, wish: callers.wish.after(word) }
  }

  is_named = name is not none
  wish = roles.wish_for(@context, is_named, word)
  Purpose { name, is_teachers: is_named and @call is none, owner: @call, wish }
}

fn check_unused(scope: Scope, names: [Text], location: Location) {
  claim fails == any at, name in names { scope.ids.has(name) or names[..at].has(name) }

  for at, name in names {
    if scope.ids.has(name) or names[..at].has(name) {
      fail location.mistake("the label {name} already names something else")
    }
  }
}

fn resolve(plan: Plan, scope: Scope, statement: Statement) -> Action {
  here = statement.location
  match statement.operation {
    :point(given) => :point(given)
    :point_on(shape, at) => :point_on(scope.shape(plan, shape, here), at)
    :straight(extent, start, end) => {
      :straight(extent, scope.point(plan, start, here), scope.point(plan, end, here))
    }
    :circle(center, width) => {
      :circle(scope.point(plan, center, here), scope.width(plan, width, here))
    }
    :intersect(first, second, choice) => {
      shapes = (scope.shape(plan, first, here), scope.shape(plan, second, here))
      pick: Pick = match choice {
        some(Choice { rule, points }) => {
          :chosen(Choice { rule, points: points.map(name => scope.point(plan, name, here)) })
        }
        none => if statement.names.size == 2 { :first } else { :new }
      }

      :intersect(shapes.0, shapes.1, pick)
    }
    :call(_, _) => panic("a call is expanded, and never becomes a step")
  }
}

fn Scope.width(self, plan: Plan, written: syntax.Width, here: Location) -> Width {
  match written {
    :between(from, to) => :between(@point(plan, from, here), @point(plan, to, here))
    :over_half(a, b) => :over_half(@point(plan, a, here), @point(plan, b, here))
    :short_of(a, b) => :short_of(@point(plan, a, here), b.map(name => @point(plan, name, here)))
    :across(name) => {
      id = @object(name, here)
      if plan.steps[id].action is not :straight(_, _, _) {
        fail here.mistake("{name} isn't a line, a ray or a segment")
      }

      :across(id)
    }
    :like(name) => {
      id = @object(name, here)
      :circle(center, _) = plan.steps[id].action else fail here.mistake("{name} isn't a circle")
      :like(id, center)
    }
  }
}

fn Scope.object(self, name: Str, location: Location) -> Id {
  @ids.get(name) else fail location.mistake("{name} hasn't been constructed yet")
}

fn Scope.point(self, plan: Plan, name: Str, location: Location) -> Id {
  claim if succeeds { makes(plan.steps, result, true) }

  id = @object(name, location)
  if not plan.steps[id].action.makes_point() { fail location.mistake("{name} isn't a point") }
  id
}

fn Scope.shape(self, plan: Plan, name: Str, location: Location) -> Id {
  claim if succeeds { makes(plan.steps, result, false) }

  id = @object(name, location)
  if plan.steps[id].action.makes_point() {
    fail location.mistake("{name} isn't a line or a circle")
  }

  id
}
