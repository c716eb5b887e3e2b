// Finds the compass in an SVG, so that tests can follow its needle, its hinge and its pencil.
import vectors { vec2 }
import ../geometry { Point }
import ./viewer { Animation, Document }

// The compass's parts, and the corners of the picture, which lies between the two bands.
pub data Watch { needle: Size, hinge: Size, pencil: Size, low: Point, high: Point }

pub fn watch_compass(document: Document) -> Watch {
  [title, caption] = document.find_all(it => it.has_class("band")) else panic("expected two bands")
  band = document.elements[title]
  Watch {
    needle: document.find_all(it => it.tag == "path" and it.has_class("steel"))[0],
    hinge: document.find_all(it => it.tag == "circle" and it.has_class("brass"))[0],
    pencil: document.find_all(it => it.attributes.get("id") == "compass-tip")[0],
    low: document.on_screen(title, vec2(0.0, band.number("height")), 0.0),
    high: document.on_screen(caption, vec2(band.number("width"), 0.0), 0.0),
  }
}

pub fn Watch.sees(self, point: Point, margin: F64 = 0.0) -> Bool {
  @low.x + margin <= point.x <= @high.x - margin and @low.y + margin <= point.y <= @high.y - margin
}

// Returns when each setting of the width starts and ends. The hinge's own joint turns just then.
pub fn Watch.settings(self, document: Document) -> List<(F64, F64)> {
  joint = document.elements[@hinge].parent else panic("the hinge has no joint")
  Animation { times, values, .. } = document.elements[joint].animations[0]
  List
    .filled_by(times.size - 1, at => at)
    .filter(at => values[at] != values[at + 1])
    .map(at => (times[at], times[at + 1]))
}
