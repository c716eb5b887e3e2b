import vectors { vec2 }
import ./figure { construct }
import ./geometry { coincide, meet }
import ./helpers { complaint, midpoint, plan_of, two_circles, two_points }
import ./sketch { Block, Line, Recipe, Sketch, Slot, sketched }
import ./syntax { Coordinates }

test "labels become the steps that made them" {
  steps = plan_of("{two_circles}; P, Q = intersect(d, c); segment(Q, A)").steps
  expect steps.map(step => step.label else "-") == ["A", "B", "c", "d", "P", "Q", "-"]
  expect steps[3].action == :circle(1, :between(1, 0))
  expect steps[4].action == :intersect(3, 2, :first)
  expect steps[5].action == :intersect(3, 2, :chosen(Choice { rule: :other, points: [4] }))
  expect steps[6].action == :straight(:segment, 5, 0)
}

test "nothing is used before it's constructed" {
  expect complaint("{two_points}; line(A, C); C = point(1, 1)")
    == "3: C hasn't been constructed yet"
  expect complaint("{two_circles}; P = intersect(c, d) nearest P")
    == "5: P hasn't been constructed yet"
}

test "a label can't be given twice" {
  expect complaint("{two_points}; A = circle(A, B)")
    == "3: the label A already names something else"
  expect complaint("{two_circles}; P, P = intersect(c, d)")
    == "5: the label P already names something else"
}

test "a step needs the right kinds of object, and the right number of labels" {
  expect complaint("{two_circles}; line(A, c)") == "5: c isn't a point"
  expect complaint("{two_circles}; P = intersect(c, A)") == "5: A isn't a line or a circle"
  expect complaint("point(0, 0)") == "1: a point needs one label"
  expect complaint("{two_circles}; {each("", "P, Q =")} point(c) at 9")
    == "5: a point needs one label"
  expect complaint("{two_points}; P = point(A) at 0.5") == "3: A isn't a line or a circle"
  expect complaint("{two_points}; l, m = line(A, B)") == "3: a shape has at most one label"
  expect complaint("{two_circles}; intersect(c, d)")
    == "5: an intersection needs one label, or two to take both points"
}

test "a width needs the right kinds of object" {
  words = each("over half c B", "over half A c", "short of c", "short of A c")
  expect complaint("{two_circles}; circle(A) {words}") == "5: c isn't a point"
  wrong = each("c", "B")
  expect complaint("{two_circles}; circle(A) across {wrong}")
    == "5: {wrong} isn't a line, a ray or a segment"
  expect complaint("{two_circles}; circle(A) like B") == "5: B isn't a circle"
  expect complaint("{two_points}; c = circle(A) like c") == "3: c hasn't been constructed yet"
}

fn labels(text: Str) -> Text {
  plan_of(text).steps.map(step => step.label else "-").join(" ")
}

test "a method's points get new labels at each use, and its results get the caller's" {
  expect labels("{two_points}; P = midpoint(A, B); M = midpoint(A, P); {midpoint}")
    == "A B - - P₁ Q₁ - - P - - P₂ Q₂ - - M"
  expect labels("{two_points}; l = bisector(A, B); midpoint(A, B); {midpoint}")
    == "A B - - P₁ Q₁ l - - P₂ Q₂ - - M₁"
  expect labels("{two_points}; bisector(A, B); P1 = point(1, 1); {midpoint}")
    == "A B - - P₂ Q₁ - P1"
  expect subscript(1_234_567_890) == "₁₂₃₄₅₆₇₈₉₀"
}

test "a method and its caller can't see each other's labels" {
  expect complaint("{two_points}; M = midpoint(A, B); line(M, P); {midpoint}")
    == "4: P hasn't been constructed yet"
  expect complaint("{two_points}; f(A); method f(X) \{; line(X, B); }")
    == "5: B hasn't been constructed yet (in f, used at f:3)"
}

test "a method has to be used as it's defined" {
  expect complaint("{two_points}; f(A)") == "3: there's no step or method called f"
  expect complaint("{two_points}; midpoint(A); {midpoint}") == "3: midpoint needs 2 objects"
  expect complaint("{two_points}; M, N = midpoint(A, B); {midpoint}")
    == "3: midpoint gives 1 result"
  expect complaint("{two_points}; A = midpoint(A, B); {midpoint}")
    == "3: the label A already names something else"
}

test "a faulty method is refused" {
  expect complaint("method f() -> P \{; }; f()") == "1: f never constructs P"
  expect complaint("method f() \{; }; method f() \{; }") == "3: f is already defined at f:1"
  expect complaint("method f(A) -> A \{; }") == "1: the label A appears twice in f's first line"
  expect complaint("method line(A) \{; }") == "1: a method can't be called line"
  expect complaint("method f() \{") == "1: the method f has no closing `}`"
  expect complaint("method f() \{; g(); }; method g() \{; f(); }; f()")
    == "5: f uses itself, so it would never end (in g, used at f:2; in f, used at f:7)"
}

// Each use of `thousand` is that many of the line, and makes 11 uses of methods itself.
fn thousands(count: Int, line: Str) -> Text {
  """
    {"thousand(A, B); ".repeat(count)}
    method thousand(A, B) \{; {"hundred(A, B); ".repeat(10)} }
    method hundred(A, B) \{; {"{line}; ".repeat(100)} }
    method nothing() \{; }
    """
}

test "a construction can have 100,000 steps, and no more" {
  start = "{two_circles}; {"line(A, B); ".repeat(995)}"
  rest = thousands(99, "line(A, B)")
  too_long = "the construction is too long: the limit is 100,000 steps"
  expect complaint("{start}P = intersect(c, d); {rest}") == "accepted"
  expect complaint("{start}P, Q = intersect(c, d); {rest}") == "1099: {too_long}"
}

test "a construction can have 100,000 uses of methods, and no more" {
  start = "{two_points}; {"nothing(); ".repeat(100_000 - 98 * 1011)}"
  rest = thousands(98, "nothing()")
  too_long = "the construction is too long: the limit is 100,000 uses of methods"
  expect complaint("{start}{rest}") == "accepted"
  expect complaint("{start}nothing(); {rest}") == "1023: {too_long}"
}

test "a caption can name only what exists by the end of its line" {
  expect complaint("A = point(0, 0) \"\{A} and \{B}\"; B = point(1, 0)")
    == "1: B hasn't been constructed yet"
  expect complaint("A = point(0, 0) \"\{A\"") == "1: a `\{` in the caption isn't closed"
}

type Blank = Int where 0 <= it < 4

test "braces with only spaces in them need a label, in any caption or heading" (blanks: [Blank]) {
  spaces = blanks.map(at => [" ", "\t", "\u{a0}", "\u{3000}"][at]).join("")
  caption = "\"{each("", "Join \{A} to ")}\{{spaces}}{each("", " and \{A}.")}\""
  message = "empty braces need a label"
  expect complaint("{two_points}; line(A, B) {caption}") == "3: {message}"
  expect complaint("{two_points}; f(A) {caption}; method f(A) \{; }") == "3: {message}"
  expect complaint("{two_points}; f(A); method f(A) {caption} \{; }") == "4: {message}"
  expect complaint("{two_points}; f(A); method f(A) \{; line(A, A) {caption}; }")
    == "5: {message} (in f, used at f:3)"
}

// What README.md and NOTES.md say that a step should come to. `name` is the one that was written
// furthest out, and `is_teachers` says whether that was at the top level. `headings` has what each
// of the step's headings names, innermost first.
data Expected {
  action: Action,
  mentions: List<Id> = [],
  headings: List<List<Id>> = [],
  wish: Wish,
  // A word that a result brought out of its method, which overrules the wish.
  carried: Role? = none,
  // Whether a method that made this has ended without giving it as a result.
  is_forgotten: Bool = false,
}

data Wish { name: Text?, is_teachers: Bool, role: Role }

// Expands a block by its slots, with no names to look up. Returns the object in each slot.
fn model(
  sketch: Sketch,
  block: Block,
  arguments: [Id],
  call_role: Role?,  // none at the top level
  for_results: [Wish],
  edit steps: List<Expected>,
) -> List<Id> {
  var ids = copy arguments
  for line in block.lines {
    role = if call_role == :helper or line.role == :unstated {
      call_role else Role.unstated
    } else {
      line.role
    }

    unnamed = Wish { name: none, is_teachers: false, role }
    wishes = line.gives.map(slot => {
      if block.results.find(slot) is some(at) { return for_results[at] }
      is_working_mark = call_role is not none and line.role == :unstated
      Wish {
        name: block.slots[slot].name,
        is_teachers: call_role is none,
        role: if is_working_mark { :helper } else { role },
      }
    })

    start = steps.size
    if line.move is :call(index, given) {
      method = sketch.methods[index]
      passed = if wishes.is_empty() {
        method.results.map(slot => Wish { ..unnamed, name: method.slots[slot].name })
      } else {
        wishes
      }

      inner_role = if wishes.is_empty() {
        role
      } else {
        wishes.map(wish => wish.role).first_where(it => it != :helper) else Role.helper
      }

      inner = model(sketch, method, given.map(slot => ids[slot]), inner_role, passed, edit steps)
      for at in 0..line.gives.size { ids.push(inner[method.results[at]]) }
      heading = if not line.mentions.is_empty() {
        line.mentions.map(slot => ids[slot])
      } else if not method.mentions.is_empty() {
        method.mentions.map(slot => inner[slot])
      } else {
        given.map(slot => ids[slot])
      }

      for edit step in steps[start..] { step.headings.push(heading) }
      for id in start..steps.size {
        if not method.results.any(slot => inner[slot] == id) { steps[id].is_forgotten = true }
      }

      // An unnamed result is one of this block's marks, so it goes if the whole call is a helper.
      if line.gives.is_empty() and (line.role != :unstated or call_role == :helper) {
        for slot in method.results { steps[inner[slot]].carried = none }
      }
    } else {
      for at, action in actions_of(line, ids, steps) {
        if at < line.gives.size { ids.push(steps.size) }
        steps.push(Expected { action, wish: wishes.get(at) else unnamed })
      }

      for edit step in steps[start..] { step.mentions = line.mentions.map(slot => ids[slot]) }
    }

    // Lines further out come later, so each overrules those inside it.
    for slot in line.gives {
      if block.results.has(slot) {
        if line.role != :unstated { steps[ids[slot]].carried = line.role }
      } else if line.role != :unstated or call_role is not none {
        steps[ids[slot]].carried = none
      }
    }
  }

  ids
}

fn actions_of(line: Line, ids: [Id], earlier: [Expected]) -> List<Action> {
  match line.move {
    :point(x, y) => [:point(Coordinates { point: vec2(x, y), written: ("{x}", "{y}") })]
    :point_on(shape, at) => [:point_on(ids[shape], at)]
    :straight(extent, a, b) => [:straight(extent, ids[a], ids[b])]
    :circle(center, from, to) => [:circle(ids[center], :between(ids[from], ids[to]))]
    :over_half(center, a, b) => [:circle(ids[center], :over_half(ids[a], ids[b]))]
    :short_of(center, a, b) => [:circle(ids[center], :short_of(ids[a], b.map(slot => ids[slot])))]
    :across(center, shape) => [:circle(ids[center], :across(ids[shape]))]
    :like(center, circle) => {
      :circle(its_center, _) = earlier[ids[circle]].action else panic("expected a circle")
      [:circle(ids[center], :like(ids[circle], its_center))]
    }
    :cross(a, b, choice) => {
      pick: Pick = match choice {
        some(it) => :chosen(Choice { rule: it.rule, points: it.points.map(slot => ids[slot]) })
        none => if line.gives.size == 1 { :new } else { :first }
      }

      other = Pick.chosen(Choice { rule: :other, points: [earlier.size] })
      [pick, other][..line.gives.size].map(it => Action.intersect(ids[a], ids[b], it))
    }
    :call(_, _) => panic("a call isn't a step")
  }
}

test "a name leads to the right object, through nested and repeated methods" (
  recipe: Recipe,
  can_stop: Bool,
) {
  sketch = sketched(recipe, can_stop)
  plan = sketch.plan()
  var expected = List<Expected>()
  _ = model(sketch, sketch.main, [], none, [], edit expected)

  expect plan.steps.map(step => step.action) == expected.map(it => it.action)
  expect plan.steps.map(step => step.role) == expected.map(it => it.carried else it.wish.role)
  for id, Expected { action, mentions, headings, wish, .. } in expected {
    label = plan.steps[id].label
    if wish.is_teachers {
      expect label == wish.name
    } else if action.makes_point() {
      expect label is some(text) and wish.name is some(name) and is_numbered(text, name)
    } else {
      expect label is none
    }

    words = "See {mentions.map(it => captions.name_of(plan, it)).join(", ")}"
    expect plan.notes.get(id)?.mentions == if mentions.is_empty() { none } else { some(mentions) }
    if plan.notes.get(id) is some(note) { expect note.text == words }

    calls = plan.enclosing_calls(plan.steps[id].call)
    expect calls.map(call => plan.calls[call].heading.mentions) == headings
  }
}

fn is_numbered(label: Str, name: Str) -> Bool {
  number = label.strip_prefix(name) else return false
  not number.is_empty() and number.char_list().all(c => c is '₀'..='₉')
}

// Each construction ends by asking, with no rule, where each two of the teacher's shapes meet.
test "no working point of a method that has ended decides an intersection" (recipe: Recipe) {
  var sketch = sketched(recipe)
  slots = sketch.main.slots
  shapes = List.filled_by(slots.size, at => at).filter(at => slots[at].kind != :point)
  sketch.main.slots.push(Slot { name: "Z", kind: :point })
  for at, first in shapes {
    for second in shapes[..at] {
      var longer = copy sketch
      longer.main.lines.push(Line { gives: [slots.size], move: :cross(first, second, none) })
      check_last_intersection(longer)
    }
  }
}

fn check_last_intersection(sketch: Sketch) {
  var steps = List<Expected>()
  _ = model(sketch, sketch.main, [], none, [], edit steps)
  (figure, last) = (construct(sketch.plan()), steps.size - 1)
  if figure.objects.size < last { return }
  :intersect(first, second, :new) = steps[last].action else panic("expected no rule")
  :at(points) = meet(figure.shape(first), figure.shape(second)) else return
  if points.size < 2 { return }

  known = List.filled_by(last, id => Id(id)).filter(id => {
    not steps[id].is_forgotten and [first, second].any(shape => {
      steps[id].action.taken_from().has(shape)
        or (steps[shape].action is :straight(_, a, b) | :circle(_, :between(a, b))
          and (id == a or id == b))
    })
  })

  if points.filter(point => known.all(id => not coincide(figure.point(id), point))) is [only] {
    expect figure.stop is none and figure.point(last) == only
  } else {
    expect figure.stop == :both_fit
  }
}
