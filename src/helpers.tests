import ./expand
import ./plan { Plan }
import ./syntax { Role }
import ./figure { construct }
import ./geometry { Extent }

// Tests write `; ` between lines, to keep a construction short.
pub fn plan_of(text: Str) -> Plan { expand.expand(syntax.parse("f", text.replace("; ", "\n"))) }

pub const two_points = "A = point(0, 0); B = point(4, 0)"
pub const two_circles = "{two_points}; c = circle(A, B); d = circle(B, A)"

pub const midpoint = """
  method bisector(A, B) -> l \{
    c = circle(A, B); d = circle(B, A); P, Q = intersect(c, d); l = line(P, Q)
  }
  method midpoint(A, B) -> M \{
    l = bisector(A, B); s = segment(A, B); M = intersect(l, s)
  }
  """

// A generated step. Its numbers choose among the points and shapes that exist so far.
pub type Move = point(u8, u8) | straight(Extent, u8, u8) | circle(u8, u8, u8) | cross(u8, u8, Bool)

// Builds a construction from generated moves. A move that would stop it is left out, unless it's
// the last, so that constructions get long and some of them stop.
pub fn generated(moves: [(Role, Move)]) -> Plan {
  var text = "{two_circles}; C = intersect(c, d) upper"
  var points: List<Text> = ["A", "B", "C"], shapes: List<Text> = ["c", "d"]
  for at, (role, move) in moves.first_items(25) {
    step = match move {
      :point(x, y) => "point({x % 9}, {y % 7})"
      :straight(extent, a, b) => "{extent.name}({nth(points, a)}, {nth(points, b)})"
      :circle(o, a, b) => "circle({nth(points, o)}, {nth(points, a)}, {nth(points, b)})"
      :cross(a, b, is_upper) => {
        "intersect({nth(shapes, a)}, {nth(shapes, b)}) {if is_upper { "upper" } else { "leftmost" }}"
      }
    }

    prefix = match role {
      :kept => "keep "
      :helper => "helper "
      :unstated => ""
    }

    longer = "{text}; {prefix}x{at} = {step}"
    if at < moves.size - 1 and construct(plan_of(longer)).stop is not none { continue }
    text = longer
    if move is :point(_, _) | :cross(_, _, _) { points.push("x{at}") } else { shapes.push("x{at}") }
  }

  plan_of(text)
}

fn nth(names: [Text], n: u8) -> Text { names[Int(n) % names.size] }
