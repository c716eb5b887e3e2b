import vectors { vec2 }
import ./figure { construct }
import ./geometry { Circle }
import ./helpers { midpoint, plan_of, svg_of, two_points }
import ./sketch { Recipe, generated }
import ./syntax { Mistake }

fn repeating_svg(text: Str, title: Text? = none) -> Text {
  svg_of(plan_of(text), title: title, repeats: true)
}

test "an arc is written in pieces, in the direction that it's drawn" {
  circle = Circle { center: vec2(0.0, 0.0), radius: 10.0 }
  expect path_of(:arc(circle, 0.0, pi)) == "M10 0A10 10 0 0 1 0 10A10 10 0 0 1 -10 0"
  expect path_of(:arc(circle, 0.0, -pi / 2.0)) == "M10 0A10 10 0 0 0 0 -10"
}

test "a still viewer sees the kept marks and the last caption" {
  svg = repeating_svg("{two_points}; M = midpoint(A, B); {midpoint}")
  expect svg.count(`class="kept" opacity="1"`) == 3
    and not svg.contains(`class="helper" opacity="1"`)
  expect svg.count(`class="card" opacity="0"`) == 9 and svg.count(`class="card" opacity="1"`) == 1
  expect svg.contains(">Midpoint (A, B) › Bisector (A, B)<")
}

test "only the instruments that are used are drawn" {
  svg = repeating_svg("{two_points}; line(A, B)")
  expect svg.contains(`id="ruler"`) and not svg.contains(`id="compass"`)
}

test "a teacher's words can't become markup" {
  svg = repeating_svg("A = point(0, 0) \"<script> & \u{1}\"", "</title>")
  expect svg.contains("&lt;script&gt; &amp; \u{fffd}") and svg.count("</title>") == 1
}

test "a long heading is shown to its end" {
  words = "Now find the middle of the base, just as we did last week, but this time take care that"
    + " the two arcs have exactly equal radii"
  svg = repeating_svg("{two_points}; M = midpoint(A, B) \"{words}\"; {midpoint}")
  expect svg.count("radii") == 7
}

test "any construction can be animated, with only real numbers" (recipe: Recipe) {
  plan = generated(recipe)
  svg = svg_of(plan)
  expect not svg.lower_ascii().contains("nan") and not svg.contains("inf")
  expect svg.count(`class="card`) == construct(plan).objects.size + 1
}

const bisected_angle: Str = embed "../examples/bisect-angle.geo"

const textbook_steps = """
  A = point(0, 0)
  B = point(10, 0)
  s = segment(A, B)
  P = point(s) at 0.4
  c = circle(P) across s
  Q = point(c) at 100
  d = circle(Q) over half A P
  circle(B) like d
  circle(A) short of P Q
  """

test "a damaged script is refused or animated, and never panics" (
  position: u16,
  removed: u8,
  added: Char?,
) {
  sample = each(bisected_angle, textbook_steps)
  at = Int(position) % sample.size
  inserted = if added is some(c) { "{c}" } else { "" }
  text = sample[..at] + inserted + sample[min(at + Int(removed) % 4, sample.size)..]
  _ = repeating_svg(text) catch Mistake(mistake) {
    expect 1 <= mistake.location.line <= text.replace("\r\n", "\n").replace("\r", "\n").lines().size
    return
  }
}
