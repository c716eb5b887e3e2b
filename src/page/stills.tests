// What a viewer that can't animate shows. test/still.py tries a real one.
import ../clip { Clip }
import ../geometry { distance }
import ../sketch { Recipe, any_clip, generated }
import ./reader { Page, page_of_clip }
import ./viewer { Animation }

test "a still viewer shows the ink that the animation ends on" (recipe: Recipe, seed: u32) {
  plan = generated(recipe)
  for clip in [Clip.whole(plan), any_clip(plan, seed)] { check_still(page_of_clip(plan, clip)) }
}

// A viewer that can't animate goes by the attributes alone, and may take dashes to be in pixels
// whatever `pathLength` says.
fn check_still(page: Page) {
  document = page.document
  for element in document.elements {
    for Animation { property, values, .. } in element.animations {
      if property == "opacity" { expect values.last() == [element.number("opacity")] }
    }
  }

  for stroke in page.drawn.values().flat_map(drawn => drawn.strokes) {
    length = distance(stroke.points[0], stroke.points[1]) * F64(stroke.points.size - 1)
    for element in document.lineage(stroke.element).map(at => document.elements[at]) {
      expect not element.attributes.has("stroke-dashoffset")
      if element.attributes.has("stroke-dasharray") {
        expect element.number("stroke-dasharray") >= length
      }
    }
  }
}
