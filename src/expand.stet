// Turns a script into a plan, by looking up what each label names.
import ./plan { Action, Id, Pick, Plan, Step, makes }
import ./syntax { Choice, Location, Script, Statement }

// The objects that a statement can name.
type Scope { ids: Map<Text, Id> = Map() }

pub fn expand(script: Script) -> Plan {
  var plan = Plan.new(), scope = Scope {}
  for statement in script.statements { expand_statement(edit plan, edit scope, statement) }
  plan
}

fn expand_statement(edit plan: Plan, edit scope: Scope, statement: Statement) {
  Statement { location, names, operation } = statement
  check_unused(scope, names, location)
  match operation {
    :point(_) if names.size != 1 => fail location.mistake("a point needs one label")
    :intersect(_, _, _) if names.size is not 1..=2 => {
      fail location.mistake("an intersection needs one label, or two to take both points")
    }
    :straight(_, _, _) | :circle(_, _, _) if names.size > 1 => {
      fail location.mistake("a shape has at most one label")
    }
    else => {}
  }

  action = resolve(plan, scope, statement)
  id = plan.add(Step { action, label: names.first(), location })
  if names.first() is some(name) { scope.ids[name] = id }

  // Taking both intersections is two steps, and the second takes whichever the first didn't.
  if action is :intersect(first, second, _) and names is [_, name] {
    other = Action.intersect(first, second, :chosen(Choice { rule: :other, points: [id] }))
    scope.ids[name] = plan.add(Step { action: other, label: name, location })
  }
}

fn check_unused(scope: Scope, names: [Text], location: Location) {
  claim fails == any at, name in names { scope.ids.has(name) or names[..at].has(name) }

  for at, name in names {
    if scope.ids.has(name) or names[..at].has(name) {
      fail location.mistake("the label {name} already names something else")
    }
  }
}

fn resolve(plan: Plan, scope: Scope, statement: Statement) -> Action {
  here = statement.location
  match statement.operation {
    :point(position) => :point(position)
    :straight(extent, start, end) => {
      :straight(extent, scope.point(plan, start, here), scope.point(plan, end, here))
    }
    :circle(center, from, to) => {
      center_id = scope.point(plan, center, here)
      :circle(center_id, scope.point(plan, from, here), scope.point(plan, to, here))
    }
    :intersect(first, second, choice) => {
      shapes = (scope.shape(plan, first, here), scope.shape(plan, second, here))
      pick: Pick = match choice {
        some(Choice { rule, points }) => {
          :chosen(Choice { rule, points: points.map(name => scope.point(plan, name, here)) })
        }
        none => if statement.names.size == 2 { :first } else { :new }
      }

      :intersect(shapes.0, shapes.1, pick)
    }
  }
}

fn Scope.object(self, name: Str, location: Location) -> Id {
  @ids.get(name) else fail location.mistake("{name} hasn't been constructed yet")
}

fn Scope.point(self, plan: Plan, name: Str, location: Location) -> Id {
  claim if succeeds { makes(plan.steps, result, true) }

  id = @object(name, location)
  if not plan.steps[id].action.makes_point() { fail location.mistake("{name} isn't a point") }
  id
}

fn Scope.shape(self, plan: Plan, name: Str, location: Location) -> Id {
  claim if succeeds { makes(plan.steps, result, false) }

  id = @object(name, location)
  if plan.steps[id].action.makes_point() {
    fail location.mistake("{name} isn't a line or a circle")
  }

  id
}
