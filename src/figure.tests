import ./helpers { plan_of, standard_methods, textbook_methods, two_points }
import ./sketch { Block, Recipe, Sketch, sketched }

// The circles cross at (4, 3) and (4, -3).
const crossing =
  "A = point(0, 0); B = point(8, 0); R = point(0, 5); c = circle(A, R); d = circle(B, A, R)"

// Returns the last point or the last circle's radius, in the script's own units, or else the step
// that stopped and why.
fn outcome(text: Str) -> Text {
  plan = plan_of(text)
  figure = construct(plan)
  if figure.stop is some(stop) { return "step {figure.objects.size + 1}: {stop}" }
  frame = frame_for(plan)
  match figure.objects[figure.objects.size - 1] {
    :point(placed) => {
      point = frame.origin + placed * frame.unit * 2.0
      "({point.x.round_to(6) + 0.0}, {point.y.round_to(6) + 0.0})"
    }
    :shape(:circle(circle)) => "{(circle.radius * frame.unit * 2.0).round_to(6)}"
    :shape(:straight(_)) => panic("expected a point or a circle")
  }
}

test "each rule takes the intersection that it describes" {
  upper = each("upper", "nearest R", "left of A B", "right of B A")
  lower = each("lower", "farthest from R", "right of A B", "left of B A")
  shapes = each("c, d", "d, c")
  expect outcome("{crossing}; P = intersect({shapes}) {upper}") == "(4, 3)"
  expect outcome("{crossing}; P = intersect({shapes}) {lower}") == "(4, -3)"
  expect outcome("{crossing}; l = line(A, B); P = intersect(l, c) leftmost") == "(-5, 0)"
  expect outcome("{crossing}; l = line(A, B); P = intersect(l, c) rightmost") == "(5, 0)"
}

test "two labels take both points, the chosen one first" {
  expect outcome("{crossing}; P, Q = intersect(c, d)") == "(4, -3)"
  expect outcome("{crossing}; P, Q = intersect(c, d) lower") == "(4, 3)"
}

test "with no rule, a step takes the point that isn't known yet" {
  expect outcome("{crossing}; l = line(R, A); P = intersect(l, c)") == "(0, -5)"
  expect outcome("{crossing}; P = intersect(c, d) lower; Q = intersect(c, d)") == "(4, 3)"
  expect outcome("{crossing}; r = ray(A, R); P = intersect(r, c)") == "(0, 5)"
}

// X is made three methods deep, at one of the two places where l and k meet. It's a result of the
// innermost `passes` methods, and Z is marked once `ended` of them have ended.
test "a method's point is known just where it's a result of every method that has ended" {
  (passes, ended, is_named) = (each(0..4), each(0..4), each(true, false))
  word = each("", "keep ", "helper ")
  var text = "O = point(0, 0); A = point(5, 0); T = point(0, 1); k = circle(O, A); l = line(O, T)"
  var body = "{word}X = {each("intersect(l, k) upper", "point(k) at 90", "point(l) at 5")}"
  for level in 0..3 {
    if level == ended { body.add("; Z = intersect(l, k)") }
    text.add("; method m{level}(l, k) {if level < passes { "-> X" } else { "" }} \{; {body}; }")
    takes_it = level + 1 < passes or (level + 1 == passes and is_named)
    body = "{word}{if takes_it { "X = " } else { "" }}m{level}(l, k)"
  }

  if ended == 3 { body.add("; Z = intersect(l, k)") }
  expect outcome("{text}; {body}") == if ended <= passes { "(0, -5)" } else { "step 7: both_fit" }
}

test "a working point that gave a shape its direction or its radius isn't known afterward" {
  (shape, other) = each(("line(O, X)", "circle(O, A)"), ("circle(O, X)", "line(O, T)"))
  start = "O = point(0, 0); A = point(5, 0); T = point(0, 1); t = {other}"
  body = "{each("", "keep ")}X = point(0, 5); s = {shape}"
  ask = "Z = intersect(s, t)"
  expect outcome("{start}; s = f(O); {ask}; method f(O) -> s \{; {body}; }") == "step 7: both_fit"
  expect outcome("{start}; s, X = f(O); {ask}; method f(O) -> s, X \{; {body}; }") == "(0, -5)"
  expect outcome("{start}; helper {body.trim_prefix("keep ")}; {ask}") == "(0, -5)"
}

test "the command never guesses between two points" {
  rule = each("", "leftmost", "nearest A", "farthest from B", "other than R", "right of A R")
  expect outcome("{crossing}; P = intersect(c, d) {rule}") == "step 6: both_fit"
  expect outcome("{crossing}; P, Q = intersect(c, d); S = intersect(c, d)") == "step 8: both_fit"
}

test "a step that can't be done stops the construction there" {
  expect outcome("{crossing}; l = line(A, R); P = intersect(l, d); line(A, B)") == "step 7: miss"
  expect outcome("{crossing}; P = intersect(c, c)") == "step 6: overlap"
  expect outcome("{crossing}; P = intersect(c, d) left of A R").starts_with("step 6: none_fits")
  expect outcome("{crossing}; r = ray(A, B); P, Q = intersect(r, c)")
    .starts_with("step 8: none_fits")
  expect outcome("{two_points}; C = point(4, 0); line(B, C)") == "step 4: same_point(1, 2)"
  expect outcome("{two_points}; circle(B, A, A)") == "step 3: same_point(0, 0)"
  expect outcome("{crossing}; P = intersect(c, d) left of A A") == "step 6: same_point(0, 0)"
}

const corner = "O = point(0, 0); A = point(6, 0); B = point(0, 8)"

test "over half is two thirds, and short of is halfway to the nearer point" {
  expect outcome("{corner}; circle({each("O", "A", "B")}) over half O A") == "4"
  expect outcome("{corner}; circle(O) short of {each("A", "A B", "B A", "A A")}") == "3"
  expect outcome("{corner}; circle(O) short of B") == "4"
}

// The shape runs from (0, 0) through (20, 0), so a fifth of it is 4.
fn width_across(extent: Str, center: Str) -> Text {
  outcome("""
    A = point(0, 0); B = point(20, 0); s = {extent}(A, B); O = point({center}); circle(O) across s
    """)
}

test "across goes by the center's distance or the shape's length, whichever gives more" {
  extent = each("line", "ray", "segment")
  expect width_across(extent, "10, {each("8", "-8")}") == "10"
  expect width_across(extent, "10, 3") == "5"
  expect width_across(extent, "10, 0") == "4"
}

test "across stays clear of the ends that a shape has" {
  expect width_across(each("ray", "segment"), "4, 4") == "5"
  expect width_across("segment", "16, 4") == "5"
  expect width_across("segment", "2, 0") == "1.5"
  expect width_across(each("line", "ray"), "{each("16", "20", "90")}, 3") == "5"
  expect width_across("line", "{each("4", "0", "-90")}, 3") == "5"
}

test "across stops if the foot is at an end, past it or so near that the circle would only touch" {
  y = each("0", "4")
  stop = "step 5: no_crossing(3, 2)"
  expect width_across(each("ray", "segment"), "{each("0", "-1", "-90")}, {y}") == stop
  expect width_across("segment", "{each("20", "21", "19.99999999")}, {y}") == stop
  expect width_across("segment", "0.0001, 4") == stop
}

test "a width of nothing stops the construction" {
  twin = "{corner}; T = point({each("0", "0.00000001")}, 0)"
  expect outcome("{twin}; circle(A) over half T O") == "step 5: same_point(3, 0)"
  expect outcome("{twin}; circle(O) short of {each("T", "T A", "A T")}")
    == "step 5: same_point(0, 3)"
}

test "no point is already on a circle whose width was chosen, until it's taken from it" {
  // The circle passes through A, which is one of the points that gave its width.
  start = "O = point(0, 0); A = point(2, 0); B = point(5, 0); c = circle(O) over half A B"
  rest = "l = line(O, B); P = intersect(c, l)"
  expect outcome("{start}; {rest}") == "step 6: both_fit"
  expect outcome("{start}; {rest} rightmost; Q = intersect(c, l)") == "(-2, 0)"
}

test "a copy has its circle's width, and none of its points" {
  expect outcome("{corner}; c = circle(O, B); d = circle(A) like c; circle(B) like d") == "8"

  // B gave c its radius, and lies on d too.
  copied = "{corner}; c = circle(O, B); d = circle(O) like c; T = point(0, 1); l = line(O, T)"
  expect outcome("{copied}; P = intersect(c, l)") == "(0, -8)"
  expect outcome("{copied}; P = intersect(d, l)") == "step 8: both_fit"
}

test "a point on a straight shape is a fraction of the way along, as far as the shape runs" {
  extent = each(Extent.all)
  on = "A = point(2, 1); B = point(6, 3); s = {extent.name}(A, B); P = point(s) at"
  off = "step 4: off_shape"
  expect outcome("{on} 0.25") == "(3, 1.5)"
  expect outcome("{on} {each("0", "-0")}") == "(2, 1)" and outcome("{on} 1") == "(6, 3)"
  expect outcome("{on} -0.5") == if extent == :line { "(0, 0)" } else { off }
  expect outcome("{on} 1.5") == if extent == :segment { off } else { "(8, 4)" }
  expect outcome("{on} 1.0000000001") == if extent == :segment { off } else { "(6, 3)" }
}

test "a point on a circle is some degrees counterclockwise from its rightmost point" {
  on = "O = point(1, 1); A = point(1, 3); c = circle(O, A); P = point(c) at"
  expect outcome("{on} {each("0", "360")}") == "(3, 1)"
  expect outcome("{on} {each("90", "-270", "3600000000000090")}") == "(1, 3)"
  expect outcome("{on} 210") == "(-0.732051, 0)"
  expect construct(plan_of("{on} {"9".repeat(308)}")).stop is none
}

test "a point that's marked on a shape is already on it, and has to be in reach" {
  on_circle = "{crossing}; l = line(A, B); P = point(c) at 180"
  expect outcome("{on_circle}; Q = intersect(l, c)") == "(5, 0)"
  expect outcome("{crossing}; l = line(A, B); P = point(l) at 0.625; Q = intersect(l, c)")
    == "(-5, 0)"

  on_line = "{two_points}; l = line(A, B); P = point(l) at"
  expect outcome("{on_line} 500000") == "(2000000, 0)"
  expect outcome("{on_line} {each("2000000", "-2000000", "9".repeat(308))}")
    == "step 4: out_of_reach"
}

test "lines that are all but parallel meet out of reach" {
  points = "{two_points}; C = point(0, 1); D = point(4, 1.0000001)"
  expect outcome("{points}; l = line(A, B); m = line(C, D); P = intersect(l, m)")
    == "step 7: out_of_reach"
}

// The claims take the tolerance and the reach from the code, so these tests hold them to NOTES.md.
test "a hundred-millionth of the spread settles a tie or a touch, and a ten-billionth doesn't" {
  tilted = "{crossing}; P = intersect(c, d) nearest T"
  expect outcome(tilted.replace("; c =", "; T = point(4, 0.00000004); c =")) == "(4, 3)"
  expect outcome(tilted.replace("; c =", "; T = point(4, 0.0000000004); c =")) == "step 7: both_fit"

  rest = "c = circle(A, B); d = circle(C, A, B); P = intersect(c, d)"
  expect outcome("{two_points}; C = point(8.00000008, 0); {rest}") == "step 6: miss"
  expect outcome("{two_points}; C = point(8.0000000008, 0); {rest}") == "(4, 0)"
}

test "an intersection is in reach at half a million times the spread, and not at two million" {
  start = "A = point(0, 0); B = point(1, 0); C = point(0, 1)"
  rest = "l = line(A, B); m = line(C, D); P = intersect(l, m)"
  expect construct(plan_of("{start}; D = point(1, 1.000002); {rest}")).stop is none
  expect outcome("{start}; D = point(1, 1.0000005); {rest}") == "step 7: out_of_reach"
}

const pentagon: Str = embed "../examples/pentagon.geo"

type Coordinate = Int where -6 <= it <= 6

test "the methods of both files do what they say, for any triangle" (
  corners: [(Coordinate, Coordinate); 2],
) {
  [(bx, by), (cx, cy)] = corners
  if bx * cy == by * cx { return }
  plan = plan_of("""
    A = point(0, 0); B = point({bx}, {by}); C = point({cx}, {cy}); M = midpoint(A, B)
    half = bisect_angle(B, A, C); down = drop_perpendicular(C, A, B); up = raise_perpendicular(A, B)
    middle = perpendicular_bisector(A, B)
    beside = parallel(C, A, B); {each(standard_methods, textbook_methods)}
    """)
  figure = construct(plan)
  expect figure.stop is none

  (a, b, c) = (figure.point(0), figure.point(1), figure.point(2))
  (along, toward_c) = ((b - a).normalize_or_zero(), (c - a).normalize_or_zero())
  expect coincide(figure.point(id_of(plan, "M")), (a + b) / 2.0)
  expect runs(figure.shape(id_of(plan, "half")), a, along + toward_c)
  expect runs(figure.shape(id_of(plan, "down")), c, along.perpendicular())
  expect runs(figure.shape(id_of(plan, "up")), a, along.perpendicular())
  expect runs(figure.shape(id_of(plan, "beside")), c, along)

  // Which point comes first on a line depends on its direction, so both files have to agree on it.
  (left, side) = (along.perpendicular(), along.cross(toward_c).sign())
  expect heads(plan, figure, "half", along + toward_c) and heads(plan, figure, "down", left * -side)
  expect heads(plan, figure, "up", left) and heads(plan, figure, "beside", along)
  expect heads(plan, figure, "middle", -left)
}

fn heads(plan: Plan, figure: Figure, label: Str, direction: Point) -> Bool {
  figure.shape(id_of(plan, label)) is :straight(line) and line.direction().dot(direction) > 0.0
}

test "the textbook's methods have the names, parameters and results of the standard ones" {
  [standard, textbook] = [standard_methods, textbook_methods].map(text => {
    syntax.parse("f", text).methods.map(it => (it.name, it.parameters, it.results))
  }) else panic("expected two files")

  expect textbook.filter(it => it.0 != "copy_angle") == standard
}

test "the textbook's method copies any angle, to the left of any arm" (
  spots: [(Coordinate, Coordinate); 3],
) {
  [(ax, ay), (bx, by), (x, y)] = spots
  if ax * by == ay * bx or (x, y) == (1, 2) { return }
  plan = plan_of("""
    A = point({ax}, {ay}); V = point(0, 0); B = point({bx}, {by}); W = point(1, 2)
    X = point({x}, {y}); r = copy_angle(A, V, B, W, X); {textbook_methods}
    """)
  figure = construct(plan)
  expect figure.stop is none

  turn = vec2(F64(ax * bx + ay * by), F64((ax * by - ay * bx).abs())).normalize_or_zero()
  wanted = vec2(F64(x - 1), F64(y - 2)).rotate(turn)
  expect runs(figure.shape(id_of(plan, "r")), figure.point(3), wanted)
  expect heads(plan, figure, "r", wanted)
}

test "the example's pentagon is regular" {
  plan = plan_of(pentagon + each(standard_methods, textbook_methods))
  figure = construct(plan)
  corners = ["A", "B", "C", "D", "E", "A"].map(label => figure.point(id_of(plan, label)))
  side = 2.0 * distance(figure.point(0), corners[0]) * (36.0).to_radians().sin()
  for at in 0..5 {
    expect distance(corners[at], corners[at + 1]).is_near(side, 1e-9)
  }
}

fn id_of(plan: Plan, label: Str) -> Id {
  plan.steps.find_where(step => step.label == label) else panic("no such label")
}

fn runs(shape: Shape, through: Point, direction: Point) -> Bool {
  shape is :straight(line)
    and coincide(line.start, through)
    and line.direction().cross(direction).abs() < 1e-9
}

// Returns the same construction, written so that it's worked out another way: the given points are
// moved and scaled, which changes the rounding, and each intersection names its shapes in the other
// order. That's left alone for `P, Q =` with no rule, where the order says which point is which.
fn rewritten(take sketch: Sketch) -> Sketch {
  for edit method in sketch.methods { rewrite(edit method) }
  rewrite(edit sketch.main)
  sketch
}

fn rewrite(edit block: Block) {
  for edit line in block.lines {
    line.move = match line.move {
      :point(x, y) => :point(0.7 * x + 0.3, 0.7 * y - 11.1)
      :cross(a, b, choice) if choice is not none or line.gives.size == 1 => :cross(b, a, choice)
      else => line.move
    }
  }
}

test "neither rounding nor the order of the shapes decides which point is taken" (recipe: Recipe) {
  sketch = sketched(recipe)
  (figure, other) = (construct(sketch.plan()), construct(rewritten(sketch).plan()))
  expect figure.stop == other.stop and figure.objects.size == other.objects.size
  for id, object in figure.objects {
    if object is :point(point) { expect distance(point, other.point(id)) < 1e-7 }
  }
}
