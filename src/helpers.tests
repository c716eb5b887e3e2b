// What the tests share: a short way from a script to each later stage, and some sample scripts.
import ./clip { Clip }
import ./drawing { Mark }
import ./expand
import ./figure { construct }
import ./performance { Performance }
import ./plan { Plan }
import ./svg
import ./syntax

// Tests write `; ` between lines, to keep a construction short.
pub fn plan_of(text: Str) -> Plan { expand.expand(syntax.parse("f", text.replace("; ", "\n"))) }

// Returns the line of the mistake in a script, and its message.
pub fn complaint(text: Str) -> Text {
  _ = plan_of(text) catch e { return "{e.location.line}: {e.message}" }
  "accepted"
}

pub fn marks_of(plan: Plan) -> List<Mark> { drawing.draw(plan, construct(plan)) }

// The captions are empty, so that only the instruments set the pace.
pub fn performance_of(plan: Plan) -> Performance {
  marks = marks_of(plan)
  performance.perform(plan, marks, marks.map(_ => ""), Clip.whole(plan))
}

pub fn svg_of(plan: Plan, clip: Clip? = none, title: Text? = none, repeats: Bool = false) -> Text {
  options = svg.Options { title, speed: 1.0, repeats, clip: clip else Clip.whole(plan) }
  svg.animation(plan, construct(plan), marks_of(plan), options)
}

pub const two_points = "A = point(0, 0); B = point(4, 0)"
pub const two_circles = "{two_points}; c = circle(A, B); d = circle(B, A)"

pub data Triangle { base: Length, x: Offset, height: Length }
pub type Length = Int where 1 <= it <= 9
pub type Offset = Int where -3 <= it <= 12

pub fn Triangle.corners(self) -> Text {
  "A = point(0, 0); B = point({@base}, 0); C = point({@x}, {@height})"
}

pub const standard_methods: Str = embed "../examples/methods.geo"
pub const textbook_methods: Str = embed "../examples/textbook-methods.geo"

const examples = embed "../examples/"

// Returns the examples that have steps of their own. Some of them need a file of methods.
pub fn example_lessons() -> List<Text> {
  examples.filter(it => not it.0.ends_with("methods.geo")).map(it => it.1.utf8_lossy())
}

pub const midpoint = """
  method bisector(A, B) -> l \{
    c = circle(A, B); d = circle(B, A); P, Q = intersect(c, d); l = line(P, Q)
  }
  method midpoint(A, B) -> M \{
    l = bisector(A, B); s = segment(A, B); M = intersect(l, s)
  }
  """
