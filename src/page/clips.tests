// Compares a clip with the whole animation, which the other tests in this folder check. `page` is
// the whole one throughout, and `slide` is the clip.
import ../clip { Clip }
import ../geometry { Point, distance }
import ../helpers { plan_of, two_circles }
import ../plan { Plan }
import ../sketch { Recipe, any_clip, generated }
import ./ink { check_tips }
import ./reader { Card, Drawn, Page, already, page_of, page_of_clip }
import ./viewer { Document }
import ./watch { watch_compass }

test "a clip plays its own steps on the figure so far, each where it is in the whole" (
  recipe: Recipe,
  seed: u32,
) {
  plan = generated(recipe)
  check_clip(plan, any_clip(plan, seed))
}

// Step 4 keeps a width, step 8 copies an arc from long before, and step 10 stops under a caption
// that needs a taller band than any other.
test "every clip of a construction that stops matches the whole animation" {
  plan = plan_of("""
    {two_circles}; P = intersect(c, d) upper; helper line(A, P); circle(B) short of A
    circle(P) like d; s = segment(A, P); fall_off(s); line(A, B)
    method fall_off(s) "{"Go on and on. ".repeat(20)}" \{; X = point(s) at 2; }
    """)
  first = each(0..10)
  check_clip(plan, Clip { first, end: each(first + 1..12) })
}

test "a clip leaves out an earlier helper, unless that's still to be used" {
  plan = plan_of("""
    {two_circles}; P = intersect(c, d) upper; helper l = line(A, P); segment(A, B)
    Q = intersect(l, d) lower; segment(B, P)
    """)
  (number, shown) =
    each((5, "A B c d P"), (6, "A B d P l"), (7, "A B d P l"), (8, "A B d P l Q"), (9, "A B P Q"))

  slide = page_of_clip(plan, Clip { first: number - 1, end: number })
  expect slide.drawn.filter_map((_, it) => it.label?.text).join(" ") == shown
}

fn check_clip(plan: Plan, clip: Clip) {
  (page, slide) = (page_of(plan), page_of_clip(plan, clip))
  check_clip_marks(page, slide, clip)
  check_clip_cards(plan, page, slide, clip)
  check_clip_instruments(plan, page, slide, clip)
  check_clip_glows(page, slide, clip)
  check_nothing_is_missing(plan, slide, clip)
}

// Returns all that says where a mark and its label are.
fn Drawn.layout(self) -> (Point?, List<Point>, (Text, Point, List<Point>)?) {
  (@dot, @ink(), @label.map(it => (it.text, it.middle, it.pointer)))
}

fn check_clip_marks(page: Page, slide: Page, clip: Clip) {
  // The page is as large, and so are the bands that place the picture on it.
  frames = [page.document, slide.document].map(document => {
    document.elements
      .filter(it => it.tag == "svg" or it.has_class("band") or it.parent == 0)
      .map(it => it.attributes)
  })

  expect frames[0] == frames[1]

  for id, whole in page.drawn {
    has_faded = whole.showing.fades <= page.cards[clip.first].showing.appears
    expect slide.drawn.has(id) == (id < clip.end and not has_faded)
    drawn = slide.drawn.get(id) else continue
    expect drawn.layout() == whole.layout()
    if id < clip.first {
      expect drawn.showing.whole == already and drawn.strokes.all(it => it.end == already)
      if drawn.label is some(label) { expect label.showing.whole == already }
    } else {
      card = slide.cards[id - clip.first].showing
      expect card.appears <= drawn.showing.appears and drawn.finished_at() < card.gone
    }

    // It fades after the same step, if the clip gets that far.
    last_use = page.cards.find_where(card => card.showing.gone == whole.showing.fades)
      else panic("a mark fades with a caption, or stays with the last")
    expect drawn.showing.fades == slide.cards[min(last_use, clip.end) - clip.first].showing.gone
    if drawn.label is some(label) { expect label.showing.fades == drawn.showing.fades }
  }
}

fn check_clip_cards(plan: Plan, page: Page, slide: Page, clip: Clip) {
  var expected = page.cards.first_items(clip.end)[clip.first..].map(it => (it.number, it.words))
  if clip.end == plan.steps.size == page.drawn.size {
    expected.push((none, page.cards[clip.end].words))
  } else if clip.end <= page.drawn.size {
    expected.push((none, ["To", "be", "continued", "at", "step", "{clip.end + 1}"]))
  }

  expect slide.cards.map(it => (it.number, it.words)) == expected
  expect slide.cards[0].showing.appears == 0.0
  for at, card in slide.cards {
    expect card.showing.gone == (slide.cards.get(at + 1)?.showing.appears else F64.infinity())
  }
}

fn check_clip_instruments(plan: Plan, page: Page, slide: Page, clip: Clip) {
  document = slide.document
  for tool in document.find_all(it => it.attributes.get("id") is some("compass" | "ruler")) {
    values = document.opacity(tool).values
    expect values.first() == [0.0] and values.has([1.0]) and values.last() == [0.0]
  }

  var has_compass = false
  for id in clip.first..min(clip.end, page.drawn.size) {
    drawn = slide.drawn.get(id) else panic("a chosen step's mark is missing")
    check_tips(document, plan.steps[id].action, drawn)
    if plan.steps[id].action is not :circle(_, _) { continue }

    // The compass is set in the same way, if at all, and held in the same way for each stroke.
    has_compass = true
    in_whole = compass_poses(page.document, page.cards[id], page.drawn[id])
    in_clip = compass_poses(document, slide.cards[id - clip.first], drawn)
    expect in_clip.size == in_whole.size
    for at, point in in_clip { expect distance(point, in_whole[at]) < 0.01 }
  }

  expect document.elements.any(it => it.attributes.get("id") == "compass") == has_compass
}

// Returns where the needle, the hinge and the pencil are, through a step's setting and its strokes.
fn compass_poses(document: Document, card: Card, drawn: Drawn) -> List<Point> {
  watch = watch_compass(document)
  settings = watch.settings(document)
    .filter(((start, _)) => card.showing.appears <= start < card.showing.gone)
  (settings + drawn.strokes.map(it => (it.start, it.end)))
    .flat_map(((start, end)) => [start, (start + end) / 2.0, end])
    .flat_map(
      time => [watch.needle, watch.hinge, watch.pencil].map(it => document.origin_of(it, time))
    )
}

// The same marks light up under each step's caption, and none under the closing words.
fn check_clip_glows(page: Page, slide: Page, clip: Clip) {
  for at, card in slide.cards {
    expect lit_under(slide.document, card)
      == if card.number is none {
        []
      } else {
        lit_under(page.document, page.cards[clip.first + at])
      }
  }
}

fn lit_under(document: Document, card: Card) -> List<Map<Text, Text>> {
  document
    .find_all(it => it.has_class("glow"))
    .filter(at => document.opacity(at).at(card.showing.appears + 0.3) != [0.0])
    .map(at => document.elements[at].attributes)
}

// This goes by the clip alone. A class has to see all that a step works from, and any earlier mark
// that its words name.
fn check_nothing_is_missing(plan: Plan, slide: Page, clip: Clip) {
  labels = Set.of(plan.steps.filter_map(step => step.label))
  for at, card in slide.cards {
    if card.number is none { continue }
    id = clip.first + at
    used = plan.steps[id].action.points_used() + plan.steps[id].action.shapes_used()
    for earlier, step in plan.steps[..id] {
      is_named = step.label is some(label) and card.names(label, labels)
      if is_named or used.has(earlier) {
        expect slide.drawn.get(earlier) is some(drawn)
          and drawn.finished_at() < card.showing.appears
          and drawn.showing.fades >= card.showing.gone
      }
    }
  }
}
