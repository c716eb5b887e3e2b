// Reads the SVG that's written back into marks and captions, with their places and times. The tests
// in this folder check the rules of NOTES.md on those, as a viewer would show them.
import vectors { vec2 }
import ../clip { Clip }
import ../figure { construct }
import ../geometry { Point, distance }
import ../helpers { svg_of }
import ../plan { Id, Plan }
import ./viewer { Animation, Document }

// When something starts to appear, is fully there, starts to fade and is gone. The first two are
// minus infinity if it's there from the start, and the last two are infinite if it stays.
pub data Showing { appears: F64, whole: F64, fades: F64, gone: F64 }

pub data Card { showing: Showing, number: Text?, words: List<Text> }
pub data Stroke { points: List<Point>, start: F64, end: F64, element: Size }
pub data Label { text: Text, middle: Point, pointer: List<Point>, showing: Showing }

// All that one step leaves on the page. A dot has no strokes.
pub data Drawn { dot: Point?, strokes: List<Stroke>, showing: Showing, label: Label? }

// There's a card for each step that's played, and then one for the ending. `drawn` has the marks by
// their steps, in order, and a clip may leave some of them out.
pub data Page { document: Document, cards: List<Card>, drawn: Map<Id, Drawn> }

// Reads the whole animation, which has a mark for each step that was carried out.
pub fn page_of(plan: Plan) -> Page {
  page = page_of_clip(plan, Clip.whole(plan))
  expect page.drawn.size == construct(plan).objects.size
  page
}

pub fn page_of_clip(plan: Plan, clip: Clip) -> Page {
  document = viewer.load(svg_of(plan, clip, "A title"))
  labels = document.find_all(it => it.has_class("label")).map(at => label_at(document, at))
  var drawn = Map<Id, Drawn>()
  for id in 0..construct(plan).objects.size {
    own_labels = labels.filter(it => plan.steps[id].label == it.text)
    if drawn_by(document, id, own_labels) is some(mark) { drawn[id] = mark }
  }

  // The page has no dot, ink or label but those of the steps that were carried out.
  shown = drawn.values()
  expect document.find_all(it => it.has_class("dot")).size == shown.count(it => it.dot is not none)
  expect document.find_all(it => it.has_class("ink")).size == shown.sum(it => it.strokes.size)
  expect labels.size == shown.count(it => it.label is not none)

  cards = document.find_all(it => it.has_class("card")).map(at => card_at(document, at))
  Page { document, cards, drawn }
}

fn drawn_by(document: Document, id: Id, labels: [Label]) -> Drawn? {
  dot = document.find_all(it => it.attributes.get("id") == "point-{id + 1}").first()
  paths = document.find_all(it => it.has_class("step-{id + 1}"))
  showing = showing_of(document, try (dot else paths.first()))
  expect paths.all(at => showing_of(document, at) == showing) and labels.size <= 1
  Drawn {
    dot: dot.map(
      at => vec2(document.elements[at].number("cx"), document.elements[at].number("cy"))
    ),
    strokes: paths.map(at => stroke_at(document, at)),
    showing,
    label: labels.first(),
  }
}

// Nothing flickers, and a viewer that can't animate shows each thing as it ends.
fn showing_of(document: Document, element: Size) -> Showing {
  Animation { times, values, .. } = document.opacity(element)
  first = values.find([1.0]) else panic("it's never shown")
  last = values.find_last_where(it => it == [1.0]) else panic("it's never shown")
  for at, value in values {
    expect value == [if first <= at <= last { 1.0 } else { 0.0 }]
  }

  group = if document.elements[element].tag == "g" {
    element
  } else {
    document.elements[element].parent else panic("it has no group")
  }

  expect [document.elements[group].number("opacity")] == values[values.size - 1]

  gone = times.get(last + 1) else F64.infinity()
  fades = if gone == F64.infinity() { gone } else { times[last] }
  (appears, whole) = change_to(first, times)
  Showing { appears, whole, fades, gone }
}

pub const already = -F64.infinity()

// Returns when the change to a keyframe starts and ends.
fn change_to(key: Int, times: [F64]) -> (F64, F64) {
  if key == 0 { (already, already) } else { (times[key - 1], times[key]) }
}

// A stroke is one dash as long as its path, which is out of sight while its offset is 1 or more.
fn stroke_at(document: Document, element: Size) -> Stroke {
  path = document.elements[element]
  expect path.attributes["pathLength"] == "1" and path.while_playing["stroke-dasharray"] == "1 2"
  [Animation { property, times, values, .. }] = path.animations else panic("expected one animation")
  done = values.find([0.0]) else panic("the stroke is never finished")
  expect property == "stroke-dashoffset"
  expect values[..done].all(it => 1.0 <= it[0] < 2.0) and values[done..].all(it => it == [0.0])
  (start, end) = change_to(done, times)
  Stroke { points: viewer.traced(path.attributes["d"]), start, end, element }
}

// The middle of a letter is about 6 pixels above its baseline.
fn label_at(document: Document, at: Size) -> Label {
  element = document.elements[at]
  middle = vec2(element.number("x"), element.number("y") - 6.0)
  pointer = document
    .find_all(it => it.parent == element.parent and it.has_class("pointer"))
    .flat_map(path => viewer.traced(document.elements[path].attributes["d"]))
  Label { text: element.text, middle, pointer, showing: showing_of(document, at) }
}

fn card_at(document: Document, at: Size) -> Card {
  texts = document.find_all(it => it.parent == at).map(it => document.elements[it])
  lines = texts.filter(it => it.has_class("heading") or it.has_class("caption")).map(it => it.text)
  Card {
    showing: showing_of(document, at),
    number: texts.first_where(it => it.has_class("number"))?.text,
    words: lines.join(" ").words().map(word => "{word.trim_chars(punctuation)}"),
  }
}

const punctuation = ascii_set(".,:()")

pub fn Drawn.at(self) -> Point { @dot else panic("expected a dot") }

pub fn Drawn.ink(self) -> List<Point> { @strokes.flat_map(stroke => stroke.points) }

pub fn Drawn.points(self) -> List<Point> {
  if @dot is some(dot) { [dot] } else { @ink() }
}

// The points of a stroke are up to a pixel apart.
pub fn Drawn.passes_through(self, point: Point) -> Bool {
  @ink().any(it => distance(it, point) < 0.52)
}

pub fn Drawn.finished_at(self) -> F64 {
  var time = max(@showing.whole, @label?.showing.whole else already)
  for stroke in @strokes { time = max(time, stroke.end) }
  time
}

pub fn Drawn.is_there(self, start: F64, end: F64) -> Bool {
  @finished_at() < start and end < @showing.fades
}

// The pieces of a stroke are all of one length, so its points are evenly spaced.
pub fn Stroke.point_at(self, share: F64) -> Point {
  last = @points.size - 1
  @points[(share * F64(last)).round().to_int(0, last) else panic("a share is from 0 to 1")]
}

// Returns the marks that can be seen at some time when a label can.
pub fn Page.shown_with(self, label: Label) -> List<Drawn> {
  @drawn.values().filter(mark => {
    appears = mark.strokes.first()?.start else mark.showing.appears
    appears < label.showing.gone and label.showing.appears < mark.showing.gone
  })
}

// Whether a card's words name one of the labels. A word may be two that are run together, as in
// "line AB".
pub fn Card.names(self, label: Str, labels: Set<Text>) -> Bool {
  @words.any(word => {
    word == label
      or (word.strip_prefix(label) is some(rest) and labels.has(rest))
      or (word.strip_suffix(label) is some(rest) and labels.has(rest))
  })
}
