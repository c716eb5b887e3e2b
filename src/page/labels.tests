// Where the labels stand, and that none seems to name another mark.
import ../drawing
import ../geometry { Point, distance }
import ../helpers { Triangle, example_lessons, plan_of, standard_methods }
import ../plan { Id, Plan }
import ../sketch { Recipe, generated }
import ./reader { Label, Page, page_of }

test "no label seems to name another mark" (recipe: Recipe) { _ = check_labels(generated(recipe)) }

// The labels E, H, Y and Z were once nearer to other dots than to their own.
const nine_point_circle = """
  A = point(0, 0); B = point(7, 0); C = point(1, 4)
  a = segment(B, C); b = segment(C, A); c = segment(A, B)
  D = midpoint(B, C); E = midpoint(C, A); F = midpoint(A, B)
  ha = drop_perpendicular(A, B, C); hb = drop_perpendicular(B, C, A); hc = drop_perpendicular(C, A, B)
  H = intersect(ha, hb); X = intersect(ha, a); Y = intersect(hb, b); Z = intersect(hc, c)
  helper l = perpendicular_bisector(D, E); helper m = perpendicular_bisector(E, F)
  N = intersect(l, m); circle(N, D)
  """

test "the nine-point circle and the examples have room for each label beside its own mark" {
  expect check_labels(plan_of("{nine_point_circle}; {standard_methods}")) == []
  for lesson in example_lessons() {
    expect check_labels(plan_of(lesson + standard_methods)) == []
  }
}

test "a point that's hemmed in gets a pointer, unless its neighbors have faded by then" {
  ring = ["N = point(50, 1)", "S = point(50, -1)", "W = point(49, 0)", "E = point(51, 0)"]
  ends = "A = point(0, 0); B = point(100, 0)"
  expect check_labels(plan_of("{ends}; {ring.join("; ")}; O = point(50, 0)")) == ["O"]
  faded = ring.map(line => "helper {line}").join("; ")
  expect check_labels(plan_of("{ends}; {faded}; segment(A, B); O = point(50, 0)")) == []
}

const medians = """
  a = segment(B, C); b = segment(C, A); c = segment(A, B)
  D = midpoint(B, C); E = midpoint(C, A); F = midpoint(A, B)
  p = segment(A, D); q = segment(B, E); r = segment(C, F); G = intersect(p, q)
  """

const incircle = """
  a = line(B, C); b = line(C, A); c = line(A, B)
  u = bisect_angle(B, A, C); v = bisect_angle(A, B, C); I = intersect(u, v)
  helper h = drop_perpendicular(I, A, B); T = intersect(h, c); keep k = circle(I, T)
  """

test "the label of a median doesn't seem to name a side" {
  corners = "A = point(0, 0); B = point(5, 0); C = point(7, 2)"
  _ = check_labels(plan_of("{corners}; {medians}; {standard_methods}"))
}

test "no label seems to name another mark, in a triangle's medians or its incircle" (
  triangle: Triangle,
  has_medians: Bool,
) {
  lesson = if has_medians { medians } else { incircle }
  _ = check_labels(plan_of("{triangle.corners()}; {lesson}; {standard_methods}"))
}

// A label is beside its own mark and nearer to it than to any other dot, or else it points to it.
// A shape's label is also nearer to it than to any other shape. Returns the labels that point.
fn check_labels(plan: Plan) -> List<Text> {
  page = page_of(plan)
  var pointing = List<Text>()
  for id, drawn in page.drawn {
    label = drawn.label else continue
    half_width = 6.0 * F64(label.text.char_count())
    own = drawn.points()
    expect 0.0 < label.middle.x < drawing.page_width and 0.0 < label.middle.y < drawing.page_height
    if label.pointer is [start, .., end] {
      expect distance(start, label.middle) < half_width + 10.0 and distance(start, end) > 12.0
      expect own.any(point => distance(point, end) < 0.52)
      if drawn.dot is none and has_clear_stretch(page, id) {
        dots = page.shown_with(label).filter_map(other => other.dot)
        expect dots.all(dot => distance(dot, end) > 6.0)
        expect rival_ink(page, label, own, end, 6.0) == []
      }

      pointing.push(label.text)
      continue
    }

    reach = own.map(point => distance(point, label.middle)).min() else panic("a mark has ink")
    expect reach < half_width + 30.0
    if drawn.dot is none {
      expect rival_ink(page, label, own, label.middle, reach + 2.0) == []
    }

    for dot in page.shown_with(label).filter_map(other => other.dot) {
      match drawn.dot {
        some(named) if distance(dot, named) < 2.0 => {}
        some(named) =>
          expect distance(dot, label.middle) > reach + min(3.0, distance(dot, named) / 4.0)
        none => expect distance(dot, label.middle) > reach + 10.0
      }
    }
  }

  pointing
}

// Returns the ink that's near a place while a label is showing, apart from any that runs along the
// label's own.
fn rival_ink(page: Page, label: Label, own: [Point], place: Point, radius: F64) -> List<Point> {
  page.shown_with(label)
    .flat_map(other => other.ink().filter(point => distance(point, place) < radius))
    .filter(point => own.all(it => distance(it, point) > 4.5))
}

// Whether some part of a shape is well away from every other mark, so that a pointer could end
// there.
fn has_clear_stretch(page: Page, id: Id) -> Bool {
  others = page.drawn.keys().filter(it => it != id).flat_map(other => page.drawn[other].points())
  page.drawn[id].ink().any(point => others.all(other => distance(other, point) > 20.0))
}
