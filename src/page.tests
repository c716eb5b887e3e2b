// Checks the rules of NOTES.md on the SVG that's written, as a viewer plays it.
import ./clip { Clip }
import ./drawing
import ./geometry { Point, distance }
import ./helpers {
  every_step, example_lessons, plan_of, standard_methods, textbook_methods, two_circles,
}
import ./page/ink { center_of, check_picture, check_tips, radius_for }
import ./page/reader { Card, Drawn, Label, Page, already, page_of, page_of_clip }
import ./page/viewer { Animation, Document }
import ./page/watch { Watch, watch_compass }
import ./plan { Id, Plan }
import ./sketch { Recipe, any_clip, generated }

fn moments(start: F64, end: F64) -> List<F64> {
  List.filled_by(61, at => start + (end - start) * F64(at) / 60.0)
}

test "the hinge is in view as the arcs of a parallel are drawn" {
  given = "A = point(0, 0); B = point(6, 0); P = point(2, 3); line(A, B)"
  page = page_of(plan_of("{given}; l = parallel(P, A, B); {standard_methods}"))
  watch = watch_compass(page.document)
  [stroke] = page.drawn[each(4, 5)].strokes else panic("expected one arc")
  for time in moments(stroke.start, stroke.end) {
    expect watch.sees(page.document.origin_of(watch.hinge, time))
  }
}

// Where the hinge is, and where it would be if the compass were turned over on the same two points.
data Hold { hinge: Point, turned_over: Point, is_clockwise: Bool }

fn Watch.hold_at(self, document: Document, time: F64) -> Hold {
  [needle, hinge, pencil] = [@needle, @hinge, @pencil].map(it => document.origin_of(it, time))
    else panic("expected three parts")
  Hold {
    hinge,
    turned_over: needle + pencil - hinge,
    is_clockwise: (hinge - needle).cross(pencil - hinge) > 0.0,
  }
}

// The margin is for how far the hinge could stray between two moments.
fn Watch.check_move(self, document: Document, times: [F64]) {
  holds = times.map(time => @hold_at(document, time))
  expect holds.all(it => it.is_clockwise == holds[0].is_clockwise)
  if holds.all(it => @sees(it.turned_over, 2.0)) { expect holds.all(it => @sees(it.hinge)) }
}

fn check_hinge(plan: Plan) {
  Page { document, drawn, .. } = page_of(plan)
  watch = watch_compass(document)
  for id, it in drawn {
    if plan.steps[id].action is not :circle(_, _) { continue }
    for stroke in it.strokes {
      watch.check_move(document, moments(stroke.start, stroke.end))
    }
  }

  for (start, end) in watch.settings(document) {
    watch.check_move(document, moments(start, end))

    // Even if neither way suits all of the move, one may suit the width that it ends on.
    watch.check_move(document, [end])
  }
}

test "the hinge is in view while the compass works, if either way up allows it" (recipe: Recipe) {
  check_hinge(generated(recipe))
}

test "so is the hinge in each method of both files, on any triangle" (
  triangle: Triangle,
  which: u8,
) {
  Triangle { base, x, height } = triangle
  corners = "A = point(0, 0); B = point({base}, 0); C = point({x}, {height})"
  uses = [
    "parallel(C, A, B)",
    "bisect_angle(B, A, C)",
    "midpoint(A, C)",
    "drop_perpendicular(C, A, B)",
    "raise_perpendicular(A, C)",
  ]
  methods = each(standard_methods, textbook_methods)
  plan = plan_of("{corners}; {uses[Int(which) % uses.size]}; {methods}")
  check_hinge(plan)
  check_settings(plan)
}

// Finds each circle's setting of the width, and looks at where the needle and the pencil are.
fn check_settings(plan: Plan) {
  page = page_of(plan)
  watch = watch_compass(page.document)
  settings = watch.settings(page.document)
  var before: F64? = none
  for id, drawn in page.drawn {
    :circle(center, width) = plan.steps[id].action else continue
    (card, radius) = (page.cards[id].showing, radius_for(page, plan, center, width))
    own = settings.filter(((start, _)) => card.appears <= start < card.gone)
    expect own.size <= 1
    if before is some(last) and not last.is_near(radius, 0.1) { expect own.size == 1 }
    before = radius

    (start, end) = own.first() else continue
    expect end < drawn.strokes[0].start
    pencil = page.document.origin_of(watch.pencil, end) - watch.low
    needle = match width {
      :between(from, to) => {
        expect distance(pencil, page.drawn[to].at()) < 0.1
        from
      }
      :over_half(_, _) | :short_of(_, _) | :across(_) => {
        expect distance(pencil, drawn.strokes[0].points[0]) < 0.1
        center
      }
      :like(circle, _) => {
        expect page.drawn[circle].passes_through(pencil) and page.drawn[circle].is_there(start, end)
        center_of(plan, circle)
      }
    }

    expect page.drawn[needle].is_there(start, end)
    for time in [start, end] {
      spot = page.document.origin_of(watch.needle, time) - watch.low
      expect distance(spot, page.drawn[needle].at()) < 0.1
    }
  }
}

test "the compass is set on the marks that give its width, or else on its own center" (
  recipe: Recipe,
) {
  check_settings(generated(recipe))
}

test "a width is copied from a helper's short arc, long after its point was taken" {
  plan = plan_of("""
    helper O = point(0, 0); A = point(6, 0); B = point({each("1, 5", "-3, -2", "7, 1")})
    c = circle(O) short of A; r = ray(O, B); P = intersect(c, r)
    circle(A, B); circle(B) like c
    """)
  check_settings(plan)
  check_hinge(plan)
  check_picture(plan)
}

// A label is beside its own mark and nearer to it than to any other dot, or else it points to it.
// A shape's label is also nearer to it than to any other shape. Returns the labels that point.
fn check_labels(plan: Plan) -> List<Text> {
  page = page_of(plan)
  var pointing = List<Text>()
  for id, drawn in page.drawn {
    label = drawn.label else continue
    half_width = 6.0 * F64(label.text.char_count())
    own = drawn.points()
    expect 0.0 < label.middle.x < drawing.page_width and 0.0 < label.middle.y < drawing.page_height
    if label.pointer is [start, .., end] {
      expect distance(start, label.middle) < half_width + 10.0 and distance(start, end) > 12.0
      expect own.any(point => distance(point, end) < 0.52)
      if drawn.dot is none and has_clear_stretch(page, id) {
        dots = page.shown_with(label).filter_map(other => other.dot)
        expect dots.all(dot => distance(dot, end) > 6.0)
        expect rival_ink(page, label, own, end, 6.0) == []
      }

      pointing.push(label.text)
      continue
    }

    reach = own.map(point => distance(point, label.middle)).min() else panic("a mark has ink")
    expect reach < half_width + 30.0
    if drawn.dot is none {
      expect rival_ink(page, label, own, label.middle, reach + 2.0) == []
    }

    for dot in page.shown_with(label).filter_map(other => other.dot) {
      match drawn.dot {
        some(named) if distance(dot, named) < 2.0 => {}
        some(named) =>
          expect distance(dot, label.middle) > reach + min(3.0, distance(dot, named) / 4.0)
        none => expect distance(dot, label.middle) > reach + 10.0
      }
    }
  }

  pointing
}

// Returns the ink that's near a place while a label is showing, apart from any that runs along the
// label's own.
fn rival_ink(page: Page, label: Label, own: [Point], place: Point, radius: F64) -> List<Point> {
  page.shown_with(label)
    .flat_map(other => other.ink().filter(point => distance(point, place) < radius))
    .filter(point => own.all(it => distance(it, point) > 4.5))
}

// Whether some part of a shape is well away from every other mark, so that a pointer could end
// there.
fn has_clear_stretch(page: Page, id: Id) -> Bool {
  others = page.drawn.keys().filter(it => it != id).flat_map(other => page.drawn[other].points())
  page.drawn[id].ink().any(point => others.all(other => distance(other, point) > 20.0))
}

test "no label seems to name another mark" (recipe: Recipe) { _ = check_labels(generated(recipe)) }

// The labels E, H, Y and Z were once nearer to other dots than to their own.
const nine_point_circle = """
  A = point(0, 0); B = point(7, 0); C = point(1, 4)
  a = segment(B, C); b = segment(C, A); c = segment(A, B)
  D = midpoint(B, C); E = midpoint(C, A); F = midpoint(A, B)
  ha = drop_perpendicular(A, B, C); hb = drop_perpendicular(B, C, A); hc = drop_perpendicular(C, A, B)
  H = intersect(ha, hb); X = intersect(ha, a); Y = intersect(hb, b); Z = intersect(hc, c)
  helper l = perpendicular_bisector(D, E); helper m = perpendicular_bisector(E, F)
  N = intersect(l, m); circle(N, D)
  """

test "the nine-point circle and the examples have room for each label beside its own mark" {
  expect check_labels(plan_of("{nine_point_circle}; {standard_methods}")) == []
  for lesson in example_lessons() {
    expect check_labels(plan_of(lesson + standard_methods)) == []
  }
}

test "a point that's hemmed in gets a pointer, unless its neighbors have faded by then" {
  ring = ["N = point(50, 1)", "S = point(50, -1)", "W = point(49, 0)", "E = point(51, 0)"]
  ends = "A = point(0, 0); B = point(100, 0)"
  expect check_labels(plan_of("{ends}; {ring.join("; ")}; O = point(50, 0)")) == ["O"]
  faded = ring.map(line => "helper {line}").join("; ")
  expect check_labels(plan_of("{ends}; {faded}; segment(A, B); O = point(50, 0)")) == []
}

const medians = """
  a = segment(B, C); b = segment(C, A); c = segment(A, B)
  D = midpoint(B, C); E = midpoint(C, A); F = midpoint(A, B)
  p = segment(A, D); q = segment(B, E); r = segment(C, F); G = intersect(p, q)
  """

const incircle = """
  a = line(B, C); b = line(C, A); c = line(A, B)
  u = bisect_angle(B, A, C); v = bisect_angle(A, B, C); I = intersect(u, v)
  helper h = drop_perpendicular(I, A, B); T = intersect(h, c); keep k = circle(I, T)
  """

test "the label of a median doesn't seem to name a side" {
  corners = "A = point(0, 0); B = point(5, 0); C = point(7, 2)"
  _ = check_labels(plan_of("{corners}; {medians}; {standard_methods}"))
}

data Triangle { base: Length, x: Offset, height: Length }
type Length = Int where 1 <= it <= 9
type Offset = Int where -3 <= it <= 12

test "no label seems to name another mark, in a triangle's medians or its incircle" (
  triangle: Triangle,
  has_medians: Bool,
) {
  Triangle { base, x, height } = triangle
  corners = "A = point(0, 0); B = point({base}, 0); C = point({x}, {height})"
  lesson = if has_medians { medians } else { incircle }
  _ = check_labels(plan_of("{corners}; {lesson}; {standard_methods}"))
}

// These compare a clip with the whole animation, which the tests above have checked.
fn check_clip(plan: Plan, clip: Clip) {
  (page, slide) = (page_of(plan), page_of_clip(plan, clip))
  check_clip_marks(page, slide, clip)
  check_clip_cards(plan, page, slide, clip)
  check_clip_instruments(plan, page, slide, clip)
  check_clip_glows(page, slide, clip)
  check_nothing_is_missing(plan, slide, clip)
}

// Returns all that says where a mark and its label are.
fn Drawn.layout(self) -> (Point?, List<Point>, (Text, Point, List<Point>)?) {
  (@dot, @ink(), @label.map(it => (it.text, it.middle, it.pointer)))
}

fn check_clip_marks(page: Page, slide: Page, clip: Clip) {
  // The page is as large, and so are the bands that place the picture on it.
  frames = [page.document, slide.document].map(document => {
    document.elements
      .filter(it => it.tag == "svg" or it.has_class("band") or it.parent == 0)
      .map(it => it.attributes)
  })

  expect frames[0] == frames[1]

  for id, whole in page.drawn {
    has_faded = whole.showing.fades <= page.cards[clip.first].showing.appears
    expect slide.drawn.has(id) == (id < clip.end and not has_faded)
    drawn = slide.drawn.get(id) else continue
    expect drawn.layout() == whole.layout()
    if id < clip.first {
      expect drawn.showing.whole == already and drawn.strokes.all(it => it.end == already)
      if drawn.label is some(label) { expect label.showing.whole == already }
    } else {
      card = slide.cards[id - clip.first].showing
      expect card.appears <= drawn.showing.appears and drawn.finished_at() < card.gone
    }

    // It fades after the same step, if the clip gets that far.
    last_use = page.cards.find_where(card => card.showing.gone == whole.showing.fades)
      else panic("a mark fades with a caption, or stays with the last")
    expect drawn.showing.fades == slide.cards[min(last_use, clip.end) - clip.first].showing.gone
    if drawn.label is some(label) { expect label.showing.fades == drawn.showing.fades }
  }
}

fn check_clip_cards(plan: Plan, page: Page, slide: Page, clip: Clip) {
  var expected = page.cards.first_items(clip.end)[clip.first..].map(it => (it.number, it.words))
  if clip.end == plan.steps.size == page.drawn.size {
    expected.push((none, page.cards[clip.end].words))
  } else if clip.end <= page.drawn.size {
    expected.push((none, ["To", "be", "continued", "at", "step", "{clip.end + 1}"]))
  }

  expect slide.cards.map(it => (it.number, it.words)) == expected
  expect slide.cards[0].showing.appears == 0.0
  for at, card in slide.cards {
    expect card.showing.gone == (slide.cards.get(at + 1)?.showing.appears else F64.infinity())
  }
}

fn check_clip_instruments(plan: Plan, page: Page, slide: Page, clip: Clip) {
  document = slide.document
  for tool in document.find_all(it => it.attributes.get("id") is some("compass" | "ruler")) {
    values = document.opacity(tool).values
    expect values.first() == [0.0] and values.has([1.0]) and values.last() == [0.0]
  }

  var has_compass = false
  for id in clip.first..min(clip.end, page.drawn.size) {
    drawn = slide.drawn.get(id) else panic("a chosen step's mark is missing")
    check_tips(document, plan.steps[id].action, drawn)
    if plan.steps[id].action is not :circle(_, _) { continue }

    // The compass is set in the same way, if at all, and held in the same way for each stroke.
    has_compass = true
    in_whole = compass_poses(page.document, page.cards[id], page.drawn[id])
    in_clip = compass_poses(document, slide.cards[id - clip.first], drawn)
    expect in_clip.size == in_whole.size
    for at, point in in_clip { expect distance(point, in_whole[at]) < 0.01 }
  }

  expect document.elements.any(it => it.attributes.get("id") == "compass") == has_compass
}

// Returns where the needle, the hinge and the pencil are, through a step's setting and its strokes.
fn compass_poses(document: Document, card: Card, drawn: Drawn) -> List<Point> {
  watch = watch_compass(document)
  settings = watch.settings(document)
    .filter(((start, _)) => card.showing.appears <= start < card.showing.gone)
  (settings + drawn.strokes.map(it => (it.start, it.end)))
    .flat_map(((start, end)) => [start, (start + end) / 2.0, end])
    .flat_map(
      time => [watch.needle, watch.hinge, watch.pencil].map(it => document.origin_of(it, time))
    )
}

// The same marks light up under each step's caption, and none under the closing words.
fn check_clip_glows(page: Page, slide: Page, clip: Clip) {
  for at, card in slide.cards {
    expect lit_under(slide.document, card)
      == if card.number is none {
        []
      } else {
        lit_under(page.document, page.cards[clip.first + at])
      }
  }
}

fn lit_under(document: Document, card: Card) -> List<Map<Text, Text>> {
  document
    .find_all(it => it.has_class("glow"))
    .filter(at => document.opacity(at).at(card.showing.appears + 0.3) != [0.0])
    .map(at => document.elements[at].attributes)
}

// This goes by the clip alone. A class has to see all that a step works from, and any earlier mark
// that its words name.
fn check_nothing_is_missing(plan: Plan, slide: Page, clip: Clip) {
  labels = Set.of(plan.steps.filter_map(step => step.label))
  for at, card in slide.cards {
    if card.number is none { continue }
    id = clip.first + at
    used = plan.steps[id].action.points_used() + plan.steps[id].action.shapes_used()
    for earlier, step in plan.steps[..id] {
      is_named = step.label is some(label) and card.names(label, labels)
      if is_named or used.has(earlier) {
        expect slide.drawn.get(earlier) is some(drawn)
          and drawn.finished_at() < card.showing.appears
          and drawn.showing.fades >= card.showing.gone
      }
    }
  }
}

test "a clip plays its own steps on the figure so far, each where it is in the whole" (
  recipe: Recipe,
  seed: u32,
) {
  plan = generated(recipe)
  check_clip(plan, any_clip(plan, seed))
}

// Step 4 keeps a width, step 8 copies an arc from long before, and step 10 stops under a caption
// that needs a taller band than any other.
test "so does every clip of a construction that stops" {
  plan = plan_of("""
    {two_circles}; P = intersect(c, d) upper; helper line(A, P); circle(B) short of A
    circle(P) like d; s = segment(A, P); fall_off(s); line(A, B)
    method fall_off(s) "{"Go on and on. ".repeat(20)}" \{; X = point(s) at 2; }
    """)
  first = each(0..10)
  check_clip(plan, Clip { first, end: each(first + 1..12) })
}

test "a clip leaves out an earlier helper, unless that's still to be used" {
  plan = plan_of("""
    {two_circles}; P = intersect(c, d) upper; helper l = line(A, P); segment(A, B)
    Q = intersect(l, d) lower; segment(B, P)
    """)
  (number, shown) =
    each((5, "A B c d P"), (6, "A B d P l"), (7, "A B d P l"), (8, "A B d P l Q"), (9, "A B P Q"))

  slide = page_of_clip(plan, Clip { first: number - 1, end: number })
  expect slide.drawn.filter_map((_, it) => it.label?.text).join(" ") == shown
}

// A viewer that can't animate goes by the attributes alone, and may take dashes to be in pixels
// whatever `pathLength` says.
fn check_still(page: Page) {
  document = page.document
  for element in document.elements {
    for Animation { property, values, .. } in element.animations {
      if property == "opacity" { expect values.last() == [element.number("opacity")] }
    }
  }

  for stroke in page.drawn.values().flat_map(drawn => drawn.strokes) {
    length = distance(stroke.points[0], stroke.points[1]) * F64(stroke.points.size - 1)
    for element in document.lineage(stroke.element).map(at => document.elements[at]) {
      expect not element.attributes.has("stroke-dashoffset")
      if element.attributes.has("stroke-dasharray") {
        expect element.number("stroke-dasharray") >= length
      }
    }
  }
}

test "a still viewer shows the ink that the animation ends on" (recipe: Recipe, seed: u32) {
  plan = generated(recipe)
  for clip in [every_step(plan), any_clip(plan, seed)] { check_still(page_of_clip(plan, clip)) }
}
