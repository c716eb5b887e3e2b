// Finds a place for each label that's clear of the ink and of other labels. Only marks that are on
// the page at the same time get in each other's way.
import math { tau }
import unicode
import vectors { vec2 }
import ./arcs
import ./drawing { Ink, Mark, on_circle, page_height, page_middle, page_width }
import ./geometry { Point, distance }
import ./plan { Action, Id, Plan }

const cell_size = 4
const columns = 240
const rows = 155
const directions = 16

// From the first step to the last at which something can be seen.
data Life { first: Int, last: Int }

// What's been put on one small square of the page, and when.
data Cell { kept_ink: Life? = none, helper_ink: Life? = none, label: Life? = none }

type Grid { cells: List<Cell> = List.filled(columns * rows, Cell {}) }

// Returns the middle of each mark's label, if it has one.
pub fn place(plan: Plan, marks: [Mark]) -> List<Point?> {
  var grid = Grid {}
  for id, mark in marks { grid.add_ink(mark, life_of(mark, id)) }

  // The labels of the finished picture choose first.
  var places = List<Point?>.filled(marks.size, none)
  for is_helper in [false, true] {
    for id, mark in marks {
      step = plan.steps[id]
      if step.label is some(label) and mark.is_helper == is_helper {
        places[id] = grid.add_label(label, anchors(mark.ink, step.action), life_of(mark, id))
      }
    }
  }

  places
}

// A helper fades during the step after its last use.
fn life_of(mark: Mark, id: Id) -> Life {
  Life { first: id, last: if mark.is_helper { mark.last_use + 1 } else { Int.max_value() } }
}

// Returns the spots on a mark that its label could stand beside, best first.
fn anchors(ink: Ink, action: Action) -> List<Point> {
  match ink {
    :dot(point) => [point]
    :ruled(from, to) => {
      shares = if action is :straight(:segment, _, _) { [0.5, 0.4, 0.6] } else { [0.98, 0.9, 0.1] }
      shares.map(share => from.mix(to, share))
    }
    :swung(circle, drawn) if drawn[0].is_whole() => {
      [-0.125, -0.375, 0.125, 0.375].map(share => on_circle(circle, share * tau))
    }
    :swung(circle, drawn) => {
      [drawn[0].start, drawn[0].end].map(angle => on_circle(circle, arcs.to_radians(angle)))
    }
  }
}

fn Grid.add_ink(edit self, mark: Mark, life: Life) {
  for point in samples(mark.ink) {
    index = cell_at(point) else continue
    edit cell = @cells[index]
    edit ink = if mark.is_helper { cell.helper_ink } else { cell.kept_ink }
    ink = joined(ink, life)
  }
}

// Returns points of the ink that are no more than a cell apart.
fn samples(ink: Ink) -> List<Point> {
  match ink {
    :dot(point) => List.filled_by(9, i => point + vec2(F64(i % 3 - 1), F64(i / 3 - 1)) * 4.0)
    :ruled(from, to) => shares_of(distance(from, to)).map(share => from.mix(to, share))
    :swung(circle, drawn) => drawn.flat_map(arc => {
      (start, sweep) = (arcs.to_radians(arc.start), arcs.to_radians(arc.end - arc.start))
      shares_of(sweep * circle.radius).map(share => on_circle(circle, start + sweep * share))
    })
  }
}

fn shares_of(length: F64) -> List<F64> {
  count = 1 + ((length / F64(cell_size)).to_int() else panic("ink is on the page"))
  List.filled_by(count + 1, i => F64(i) / F64(count))
}

fn Grid.add_label(edit self, label: Str, anchors: [Point], life: Life) -> Point {
  // This includes a little air around the letters.
  half = vec2(6.0 * F64(unicode.display_width(label)) + 4.0, 12.0)
  var candidates = List<(F64, Point)>()
  for rank, anchor in anchors {
    outward = (anchor - page_middle()).normalize() else vec2(0.0, -1.0)
    for gap in [5.0, 17.0] {
      for turn in 0..directions {
        radians = tau * F64(turn) / F64(directions)
        direction = vec2(radians.cos(), radians.sin())
        middle = anchor + direction * (half + vec2(gap, gap)) / direction.max_abs_component().sqrt()

        // Other things being equal, a label is close to its mark, on the outside of the figure.
        preference = 0.3 * F64(rank) + 0.4 * gap - 0.5 * direction.dot(outward)
        candidates.push((@crowding(middle, half, life) + preference, middle))
      }
    }
  }

  (_, middle) = candidates.min_by(it => it.0) else panic("every mark has an anchor")
  for cell in cells_under(middle, half) {
    if cell is some(index) { @cells[index].label = joined(@cells[index].label, life) }
  }

  middle
}

fn Grid.crowding(self, middle: Point, half: Point, life: Life) -> F64 {
  var total = 0.0
  for index in cells_under(middle, half) {
    cell = @cells[index else {
      total += 10.0
      continue
    }]

    if overlaps(cell.helper_ink, life) { total += 1.0 }
    if overlaps(cell.kept_ink, life) { total += 3.0 }
    if overlaps(cell.label, life) { total += 5.0 }
  }

  total
}

// A cell is none if it's off the page.
fn cells_under(middle: Point, half: Point) -> List<Size?> {
  var cells = List<Size?>()
  for across in shares_of(2.0 * half.x) {
    for down in shares_of(2.0 * half.y) {
      cells.push(cell_at(middle - half + half * vec2(across, down) * 2.0))
    }
  }

  cells
}

fn cell_at(point: Point) -> Size? {
  column = try (point.x / F64(cell_size)).floor().to_int(0, columns - 1)
  row = try (point.y / F64(cell_size)).floor().to_int(0, rows - 1)
  row * columns + column
}

// One span stands for all of a cell's, so a cell may be avoided in a pause between two of them.
fn joined(known: Life?, life: Life) -> Life {
  other = known else return life
  Life { first: min(other.first, life.first), last: max(other.last, life.last) }
}

fn overlaps(known: Life?, life: Life) -> Bool {
  known is some(other) and other.first <= life.last and life.first <= other.last
}

expect F64(columns * cell_size) == page_width and F64(rows * cell_size) == page_height
