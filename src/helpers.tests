import ./clip { Clip }
import ./expand
import ./plan { Plan }
import ./syntax

// Tests write `; ` between lines, to keep a construction short.
pub fn plan_of(text: Str) -> Plan { expand.expand(syntax.parse("f", text.replace("; ", "\n"))) }

pub fn every_step(plan: Plan) -> Clip { Clip { first: 0, end: plan.steps.size } }

pub const two_points = "A = point(0, 0); B = point(4, 0)"
pub const two_circles = "{two_points}; c = circle(A, B); d = circle(B, A)"

pub const standard_methods: Str = embed "../examples/methods.geo"
pub const textbook_methods: Str = embed "../examples/textbook-methods.geo"

pub const midpoint = """
  method bisector(A, B) -> l \{
    c = circle(A, B); d = circle(B, A); P, Q = intersect(c, d); l = line(P, Q)
  }
  method midpoint(A, B) -> M \{
    l = bisector(A, B); s = segment(A, B); M = intersect(l, s)
  }
  """
