// The words that a student or a teacher reads about each step.
import unicode
import ./clip { Clip, Ending }
import ./drawing { Mark }
import ./figure { Figure, Stop }
import ./geometry { Shape, Straight, meet }
import ./plan { CallId, Id, Note, Plan, Width }
import ./syntax { Choice }

// What a viewer calls an animation that the teacher gave no title.
pub const plain_title = "A construction with compass and straightedge"

// Returns an object's label, or describes a shape that has none by its points.
pub fn name_of(plan: Plan, id: Id) -> Text { plan.steps[id].label else noun_phrase(plan, id) }

// For example, "circle c" or "the circle about A".
fn noun_phrase(plan: Plan, id: Id) -> Text {
  step = plan.steps[id]
  match (step.action, step.label) {
    (:straight(extent, _, _), some(label)) => "{extent.name} {label}"
    (:straight(extent, start, end), none) => "{extent.name} {pair(plan, start, end)}"
    (:circle(_, _), some(label)) => "circle {label}"
    (:circle(center, _), none) => "the circle about {name_of(plan, center)}"
    (_, label) => "point {label else panic("every point has a label")}"
  }
}

fn pair(plan: Plan, first: Id, second: Id) -> Text { name_of(plan, first) + name_of(plan, second) }

fn pair_of_shapes(plan: Plan, first: Id, second: Id) -> Text {
  (a, b) = (plan.steps[first], plan.steps[second])
  match (a.action, a.label, b.action, b.label) {
    (:circle(one, _), none, :circle(other, _), none) => {
      "the circles about {name_of(plan, one)} and {name_of(plan, other)}"
    }
    else => "{noun_phrase(plan, first)} and {noun_phrase(plan, second)}"
  }
}

// The heading for a method that has no caption, as in "Bisect angle (A, B, C)".
pub fn plain_heading(plan: Plan, method: Str, arguments: [Id]) -> Note {
  var heading = ""
  for c in method.replace("_", " ").chars {
    heading.push_char(if heading.is_empty() { unicode.title_char(c) } else { c })
  }

  if not arguments.is_empty() {
    heading.add(" ({arguments.map(id => name_of(plan, id)).join(", ")})")
  }

  Note { text: heading, mentions: arguments }
}

// Names the methods that a step is inside, from the outermost.
pub fn headings_over(plan: Plan, id: Id) -> Text {
  calls = plan.enclosing_calls(plan.steps[id].call).reversed()
  calls.map(call => plan.calls[call].heading.text).join(" › ")
}

// What stands under a step's number.
pub fn out_of(plan: Plan) -> Text { "of {plan.steps.size}" }

// Lists the clip's steps that were drawn, indented under the headings of their methods.
pub fn listing(plan: Plan, marks: [Mark], clip: Clip) -> Text {
  var text = "", previous = List<CallId>()
  for id, sentence in instructions(plan, marks) {
    if not clip.has(id) { continue }

    calls = plan.enclosing_calls(plan.steps[id].call).reversed()
    for depth, call in calls {
      if previous.get(depth) != call {
        text.add("{"  ".repeat(depth)}{printable(plan.calls[call].heading.text)}\n")
      }
    }

    text.add("{"  ".repeat(calls.size)}{id + 1}. {printable(sentence)}\n")
    previous = calls
  }

  text
}

// A terminal would obey a control character in the teacher's words.
fn printable(words: Str) -> Text {
  var text = ""
  for c in words.chars {
    text.push_char(match c {
      '\t' => ' '
      _ if c < ' ' => '\u{fffd}'
      else => c
    })
  }

  text
}

// Tells a student how to do each step that was drawn.
pub fn instructions(plan: Plan, marks: [Mark]) -> List<Text> {
  List.filled_by(marks.size, id => instruction(plan, id, marks[id]))
}

fn instruction(plan: Plan, id: Id, mark: Mark) -> Text {
  if plan.notes.get(id) is some(note) { return note.text }

  step = plan.steps[id]
  match step.action {
    :point(_) => "Start with {noun_phrase(plan, id)}."
    :point_on(shape, _) => "Mark any point {name_of(plan, id)} on {noun_phrase(plan, shape)}."
    :straight(extent, start, end) => {
      (a, b) = (name_of(plan, start), name_of(plan, end))
      shape = if step.label is none { "the {extent.name}" } else { noun_phrase(plan, id) }
      match extent {
        :line => "Draw {shape} through {a} and {b}."
        :ray => "Draw {shape} from {a} through {b}."
        :segment => "Draw {shape} from {a} to {b}."
      }
    }
    :circle(center, width) => {
      setup = compass_setup(plan, center, width, mark.reuses_width)
      circle = if step.label is none { "the circle" } else { noun_phrase(plan, id) }
      if mark.ink is :swung(_, arcs) and not arcs[0].is_whole() {
        part = if arcs.size == 1 { "an arc" } else { "{arcs.size} arcs" }
        "{setup} and draw {part}{if step.label is none { "" } else { " of {circle}" }}."
      } else {
        "{setup} and draw {circle}."
      }
    }
    :intersect(first, second, pick) => {
      which = match pick {
        :new | :first => ""
        :chosen(choice) if choice.points.is_empty() => ", at the {choice.rule.words} point"
        :chosen(choice) => ", {choice_phrase(plan, choice)}"
      }

      "Mark {name_of(plan, id)} where {pair_of_shapes(plan, first, second)} meet{which}."
    }
  }
}

// Says how to open the compass, and where its needle goes.
fn compass_setup(plan: Plan, center: Id, width: Width, reuses_width: Bool) -> Text {
  needle = name_of(plan, center)
  opening = match width {
    :between(from, to) if reuses_width => "Keep the width {pair(plan, from, to)}"
    :between(from, to) if from == center => {
      return "Put the needle on {needle}, open the compass to {name_of(plan, to)}"
    }
    :between(from, to) => "Open the compass to the width {pair(plan, from, to)}"
    :over_half(a, b) => "Open the compass to more than half of {pair(plan, a, b)}"
    :short_of(a, none) => "Open the compass to any width short of {name_of(plan, a)}"
    :short_of(a, some(b)) => {
      "Open the compass to any width short of {name_of(plan, a)} and {name_of(plan, b)}"
    }
    :across(shape) => "Open the compass wide enough to cross {noun_phrase(plan, shape)} twice"
    :like(circle, _) if reuses_width => "Keep the width of {noun_phrase(plan, circle)}"
    :like(circle, _) => "Open the compass to the width of {noun_phrase(plan, circle)}"
  }

  "{opening}, put the needle on {needle}"
}

// For example, "other than P" or "left of AB".
fn choice_phrase(plan: Plan, choice: Choice<Id>) -> Text {
  "{choice.rule.words} {choice.points.map(id => name_of(plan, id)).join("")}"
}

pub fn closing_words(plan: Plan, figure: Figure, ending: Ending) -> Text {
  match ending {
    :complete => "The construction is complete, in {plan.steps.size.with_noun("step", "steps")}."
    :stopped(stop) => "The construction stops here: {explanation(plan, figure, stop)}."
    :continued(next) => "To be continued at step {next + 1}."
  }
}

// Says why the construction stopped, at the step after the figure's last object.
pub fn explanation(plan: Plan, figure: Figure, stop: Stop) -> Text {
  id = figure.objects.size
  step = plan.steps[id]
  shapes = step.action.shapes_used()
  both = if shapes is [first, second] { pair_of_shapes(plan, first, second) } else { "" }
  match stop {
    :same_point(a, b) => "{name_of(plan, a)} and {name_of(plan, b)} are at the same place"
    :miss => {
      meeting = meet(extended(figure.shape(shapes[0])), extended(figure.shape(shapes[1])))
      hint = if meeting is :at([]) { "" } else { ", though they would if extended" }
      "{both} don't meet{hint}"
    }
    :overlap => "{both} overlap, so they have no single intersection"
    :none_fits(choice) => "{both} have no point in common {choice_phrase(plan, choice)}"
    :both_fit => "{both} meet twice, and the step doesn't settle which point is meant"
    :out_of_reach if step.action is :point_on(_, _) => {
      "{name_of(plan, id)} would be too far away to draw"
    }
    :out_of_reach => "{both} meet too far away to draw"
    :off_shape => "{name_of(plan, id)} would be off {noun_phrase(plan, shapes[0])}"
    :no_crossing(center, shape) => {
      "no width about {name_of(plan, center)} crosses {noun_phrase(plan, shape)} twice"
    }
  }
}

fn extended(shape: Shape) -> Shape {
  if shape is :straight(part) { :straight(Straight { ..part, extent: :line }) } else { shape }
}
