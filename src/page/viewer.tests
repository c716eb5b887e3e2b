// Reads an SVG and plays it as a viewer would, so that tests can look at what's really written. It
// goes by the SVG standard, and shares nothing with the code that writes one. Times are in seconds.
import math { tau }
import vectors { Vec2, vec2 }

type Point = Vec2<F64>

// An element is known by its position in the file.
pub data Document { elements: List<Element> = [] }

pub data Element {
  tag: Text,
  attributes: Map<Text, Text>,
  text: Text,
  parent: Size?,
  animations: List<Animation> = [],
  while_playing: Map<Text, Text> = Map(),  // The attributes that a <set> gives it.
}

// `property` is the name of an attribute, or a kind of transform.
pub data Animation {
  property: Text,
  times: List<F64>,
  values: List<List<F64>>,
  splines: List<List<F64>>,
}

pub fn load(svg: Str) -> Document {
  var document = Document {}, open = List<Size>()
  for piece in svg.split('<').list()[1..] {
    (head, some(text)) = piece.cut('>') else panic("a tag isn't closed")
    if head.strip_prefix("/") is some(tag) {
      expect open.pop().map(at => document.elements[at].tag) == tag
      continue
    }

    // Of the characters that are escaped, a label can have only this one.
    words = text.replace("&#39;", "'")
    var element = Element {
      tag: head.cut(' ').0,
      attributes: Map(),
      text: words,
      parent: open.last(),
    }

    parts = head.split('"').list()
    for at in 0..parts.size / 2 {
      name = parts[2 * at].cut_last(' ').1 else panic("attributes have spaces between them")
      element.attributes[name.trim_suffix("=")] = parts[2 * at + 1]
    }

    if element.tag.starts_with("animate") {
      document.elements[open[open.size - 1]].animations.push(animation_of(element))
    } else if element.tag == "set" {
      // With no times of its own, it holds from the start and for ever.
      expect element.attributes.size == 2
      edit parent = document.elements[open[open.size - 1]]
      parent.while_playing[element.attributes["attributeName"]] = element.attributes["to"]
    } else {
      if not head.ends_with("/") { open.push(document.elements.size) }
      document.elements.push(element)
    }
  }

  expect open.is_empty()
  document
}

// A viewer ignores an animation that breaks any of these rules.
fn animation_of(element: Element) -> Animation {
  shares = numbers(element.attributes["keyTimes"])
  values = element.attributes["values"].split(';').map(it => numbers(it))
  splines = element.attributes["keySplines"].split(';').map(it => numbers(it))
  expect element.attributes["calcMode"] == "spline"
  expect shares.first() == 0.0 and shares.last() == 1.0 and shares == shares.sorted_by(it => it)
  expect values.size == shares.size and splines.size == shares.size - 1

  duration = numbers(element.attributes["dur"].trim_suffix("s"))[0]
  property = element.attributes.get("type") else element.attributes["attributeName"]
  Animation { property, times: shares.map(share => share * duration), values, splines }
}

fn numbers(text: Str) -> List<F64> {
  text.replace(";", " ").words().map(word => word.to_float() else panic("expected a number"))
}

pub fn Element.number(self, name: Str) -> F64 { numbers(@attributes[name])[0] }

pub fn Element.has_class(self, class: Str) -> Bool {
  @attributes.get("class") is some(classes) and classes.words().has(class)
}

pub fn Document.find_all(self, is_wanted: fn(Element) -> Bool) -> List<Size> {
  List.filled_by(@elements.size, at => Size(at)).filter(at => is_wanted(@elements[at]))
}

pub fn Animation.at(self, time: F64) -> List<F64> {
  next = @times.find_where(it => it > time) else return @values[@values.size - 1]
  share = eased(@splines[next - 1], (time - @times[next - 1]) / (@times[next] - @times[next - 1]))
  (from, to) = (@values[next - 1], @values[next])
  List.filled_by(from.size, at => from[at] + (to[at] - from[at]) * share)
}

// Finds the height of a Bézier curve at x, by halving.
fn eased(spline: [F64], x: F64) -> F64 {
  var low = 0.0, high = 1.0
  for _ in 0..24 {
    middle = (low + high) / 2.0
    if bezier(spline[0], spline[2], middle) < x { low = middle } else { high = middle }
  }

  bezier(spline[1], spline[3], low)
}

fn bezier(first: F64, second: F64, t: F64) -> F64 {
  3.0 * t * (1.0 - t) * (first * (1.0 - t) + second * t) + t * t * t
}

// Returns an element and those that it's inside, innermost first.
pub fn Document.lineage(self, element: Size) -> List<Size> {
  var chain: List<Size> = [element]
  while @elements[chain[chain.size - 1]].parent is some(parent) { chain.push(parent) }
  chain
}

// Returns the one animation that shows and hides an element.
pub fn Document.opacity(self, element: Size) -> Animation {
  [only] = @lineage(element)
      .flat_map(at => @elements[at].animations.filter(it => it.property == "opacity"))
    else panic("expected one animation of opacity")
  only
}

// Returns where a point in an element's own coordinates is on the screen.
pub fn Document.on_screen(self, element: Size, local: Point, time: F64) -> Point {
  var point = local
  for at in @lineage(element) {
    written = @elements[at].attributes.get("transform") else ""
    for part in written.split(')').list().reversed() {
      if part.cut('(') is (kind, some(rest)) { point = moved(point, kind.trim(), numbers(rest)) }
    }

    for animation in @elements[at].animations {
      if animation.property is "translate" | "rotate" | "scale" {
        point = moved(point, animation.property, animation.at(time))
      }
    }
  }

  point
}

pub fn Document.origin_of(self, element: Size, time: F64) -> Point {
  @on_screen(element, vec2(0.0, 0.0), time)
}

fn moved(point: Point, kind: Str, by: [F64]) -> Point {
  match (kind, by) {
    ("translate", [x, y]) => point + vec2(x, y)
    ("scale", [x, y]) => point * vec2(x, y)
    ("rotate", [degrees]) => point.rotate(unit(degrees.to_radians()))
    else => panic("an unknown transform")
  }
}

fn unit(radians: F64) -> Point { vec2(radians.cos(), radians.sin()) }

// Returns points along a path, evenly spaced within each piece, and at most a pixel apart.
pub fn traced(path: Str) -> List<Point> {
  var points = List<Point>()
  for command in path.replace("L", "|L").replace("A", "|A").split('|') {
    values = numbers(command[1..])
    end = vec2(values[values.size - 2], values[values.size - 1])
    match (command[..1], points.last(), values[..]) {
      ("M", none, [_, _]) => points.push(end)
      ("L", some(start), [_, _]) => {
        points.extend(shares_of((end - start).length()).map(share => start.mix(end, share)))
      }
      ("A", some(start), [radius, same, _, large, sweep, _, _]) if radius == same => {
        points.extend(arc(start, end, radius, large == 1.0, sweep == 1.0))
      }
      else => panic("an unknown command in a path")
    }
  }

  points
}

fn arc(start: Point, end: Point, radius: F64, is_large: Bool, is_clockwise: Bool) -> List<Point> {
  direction = (end - start).normalize() else return []
  half = (end - start).length() / 2.0
  rise = max(0.0, radius * radius - half * half).sqrt()
  center = start.mix(end, 0.5)
    + direction.perpendicular() * if is_large == is_clockwise { -rise } else { rise }
  minor = 2.0 * half.atan2(rise)
  size = if is_large { tau - minor } else { minor }
  sweep = if is_clockwise { size } else { -size }
  shares_of(size * radius).map(share => center + (start - center).rotate(unit(sweep * share)))
}

fn shares_of(length: F64) -> List<F64> {
  count = 1 + (length.to_int() else panic("a length is finite"))
  List.filled_by(count, at => F64(at + 1) / F64(count))
}

test "an arc bulges to the side that its flags say" {
  expect traced("M0 0A10 10 0 0 1 20 0").any(it => (it - vec2(10.0, -10.0)).length() < 0.51)
  expect traced("M10 0A10 10 0 0 1 0 10").all(it => it.length().is_near(10.0, 1e-9))
  expect traced("M10 0A10 10 0 1 0 0 10").any(it => (it - vec2(-10.0, 0.0)).length() < 0.51)
}

test "an element is moved by all that it's inside" {
  document = load("""
    <g transform="translate(5 0)"><g><animateTransform attributeName="transform" type="rotate" dur="2s" calcMode="spline" values="0;180" keyTimes="0;1" keySplines=".4 0 .6 1"/><path d=""/></g></g>
    """)
  expect (document.on_screen(2, vec2(1.0, 0.0), 1.0) - vec2(5.0, 1.0)).length() < 1e-6
}
