// Finds a place for each label that's clear of the ink and of other labels, and where it can't be
// taken for another point's. Marks only get in each other's way while they're both on the page.
import math { tau }
import unicode
import vectors { vec2 }
import ./arcs
import ./drawing { Ink, Mark, on_circle, page_height, page_middle, page_width }
import ./geometry { Point, distance }
import ./plan { Action, Id, Plan }

const cell_size = 4
const columns = 240
const rows = 155

const directions: List<Point> = List.filled_by(16, turn => {
  radians = tau * F64(turn) / 16.0
  vec2(radians.cos(), radians.sin())
})

// How far a label can stand from its mark, in pixels. Only the first two can do without a pointer,
// and the first has no room for one.
const gaps = [5.0, 17.0, 33.0, 49.0]

// A label is this much nearer to its own mark than to any other dot. A shape's needs more, since a
// letter beside a dot is read as that point's name even if a line is as near.
const point_clearance = 4.0
const shape_clearance = 12.0

// Dots that are closer than this look like one, which may have several labels.
const same_spot = 1.5

// Dots are filed by squares of this size, so that only those nearby have to be looked at.
const square_size = 20
const square_columns = 48
const square_rows = 31

// In a crowd, a label has a thin line that points from it to its mark.
pub data Place { middle: Point, pointer: Pointer? }
pub data Pointer { from: Point, to: Point }

// From the first step to the last at which something can be seen.
data Life { first: Int, last: Int }

// What's been put on one small square of the page, and when.
data Cell { kept_ink: Life? = none, helper_ink: Life? = none, label: Life? = none }

data Dot { at: Point, life: Life }

type Grid {
  cells: List<Cell> = List.filled(columns * rows, Cell {}),
  dots: List<List<Dot>> = List.filled(square_columns * square_rows, List<Dot>()),
}

// Returns the place of each mark's label, if it has one.
pub fn place(plan: Plan, marks: [Mark]) -> List<Place?> {
  var grid = Grid {}
  for id, mark in marks { grid.add_ink(mark, life_of(mark, id)) }

  // The labels of the finished picture choose first.
  var places = List<Place?>.filled(marks.size, none)
  for is_helper in [false, true] {
    for id, mark in marks {
      step = plan.steps[id]
      if step.label is some(label) and mark.is_helper == is_helper {
        places[id] = grid.add_label(label, mark.ink, step.action, life_of(mark, id))
      }
    }
  }

  places
}

// A helper fades during the step after its last use.
fn life_of(mark: Mark, id: Id) -> Life {
  Life { first: id, last: if mark.is_helper { mark.last_use + 1 } else { Int.max_value() } }
}

// Returns the spots on a mark that its label could stand beside, best first.
fn anchors(ink: Ink, action: Action) -> List<Point> {
  match ink {
    :dot(point) => [point]
    :ruled(from, to) => {
      shares = if action is :straight(:segment, _, _) {
        [0.5, 0.4, 0.6, 0.25, 0.75]
      } else {
        [0.98, 0.9, 0.1, 0.02, 0.5]
      }

      shares.map(share => from.mix(to, share))
    }
    :swung(circle, drawn) if drawn[0].is_whole() => {
      [-0.125, -0.375, 0.125, 0.375].map(share => on_circle(circle, share * tau))
    }
    :swung(circle, drawn) => {
      [drawn[0].start, drawn[0].end].map(angle => on_circle(circle, arcs.to_radians(angle)))
    }
  }
}

fn Grid.add_ink(edit self, mark: Mark, life: Life) {
  if mark.ink is :dot(at) { @add_dot(at, life) }
  for point in samples(mark.ink) {
    index = cell_index(cell_number(point.x), cell_number(point.y)) else continue
    edit cell = @cells[index]
    edit ink = if mark.is_helper { cell.helper_ink } else { cell.kept_ink }
    ink = joined(ink, life)
  }
}

// Dots that are all but identical share an entry, or a construction that keeps coming back to one
// spot would make every search near it slow.
fn Grid.add_dot(edit self, at: Point, life: Life) {
  (column, row) = square_at(at)
  edit dots = @dots[row * square_columns + column]
  if edit dots.first_where(dot => distance(dot.at, at) < 0.25) is some(dot) {
    dot.life = joined(dot.life, life)
  } else {
    dots.push(Dot { at, life })
  }
}

// Whether any dot that's on the page during `life` passes a test, which none beyond `radius` can.
fn Grid.has_dot(
  self,
  middle: Point,
  radius: F64,
  life: Life,
  is_wanted: fn(Point) -> Bool,
) -> Bool {
  (left, top) = square_at(middle - vec2(radius, radius))
  (right, bottom) = square_at(middle + vec2(radius, radius))
  for row in top..=bottom {
    for column in left..=right {
      dots = @dots[row * square_columns + column]
      if dots.any(dot => overlaps(dot.life, life) and is_wanted(dot.at)) { return true }
    }
  }

  false
}

// A place that's off the page goes by the nearest square.
fn square_at(point: Point) -> (Int, Int) {
  column = (point.x / F64(square_size)).floor().to_int_clamped(0, square_columns - 1)
  row = (point.y / F64(square_size)).floor().to_int_clamped(0, square_rows - 1)
  (column, row)
}

// Returns points of the ink that are no more than a cell apart.
fn samples(ink: Ink) -> List<Point> {
  match ink {
    :dot(point) => List.filled_by(9, i => point + vec2(F64(i % 3 - 1), F64(i / 3 - 1)) * 4.0)
    :ruled(from, to) => shares_of(distance(from, to)).map(share => from.mix(to, share))
    :swung(circle, drawn) => drawn.flat_map(arc => {
      (start, sweep) = (arcs.to_radians(arc.start), arcs.to_radians(arc.end - arc.start))
      shares_of(sweep * circle.radius).map(share => on_circle(circle, start + sweep * share))
    })
  }
}

fn shares_of(length: F64) -> List<F64> {
  count = 1 + ((length / F64(cell_size)).to_int() else panic("ink is on the page"))
  List.filled_by(count + 1, i => F64(i) / F64(count))
}

fn Grid.add_label(edit self, label: Str, ink: Ink, action: Action, life: Life) -> Place {
  // This includes a little air around the letters.
  half = vec2(6.0 * F64(unicode.display_width(label)) + 4.0, 12.0)
  spots = anchors(ink, action)
  var best: Place? = none, lowest_cost = F64.infinity()
  for gap in gaps {
    for rank, anchor in spots {
      outward = (anchor - page_middle()).normalize() else vec2(0.0, -1.0)
      for direction in directions {
        // Other things being equal, a label is close to its mark, on the outside of the figure.
        var cost = 0.3 * F64(rank) + 0.4 * gap - 0.5 * direction.dot(outward)
        if cost >= lowest_cost { continue }

        middle = anchor + direction * (half + vec2(gap, gap)) / direction.max_abs_component().sqrt()
        needs_pointer = gap > gaps[1] or @is_misleading(middle, anchor, ink is :dot(_), life)
        if needs_pointer and gap == gaps[0] { continue }
        if needs_pointer { cost += @pointer_cost(middle, half, life) }
        if cost >= lowest_cost { continue }

        cost += @crowding(middle, half, life)
        if cost < lowest_cost {
          lowest_cost = cost
          pointer = if needs_pointer { some(pointer_to(anchor, middle, half)) } else { none }
          best = Place { middle, pointer }
        }
      }
    }
  }

  chosen = best else panic("a label can always have a pointer")
  each_cell_under(chosen.middle, half, cell => {
    if cell is some(index) { @cells[index].label = joined(@cells[index].label, life) }
  })

  chosen
}

// Whether a label here could be read as the name of a dot that isn't its own.
fn Grid.is_misleading(self, middle: Point, anchor: Point, is_point: Bool, life: Life) -> Bool {
  own = distance(middle, anchor)
  if not is_point {
    reach = own + shape_clearance
    return @has_dot(middle, reach, life, dot => distance(middle, dot) < reach)
  }

  // No place is further from one dot than from another by more than they are apart.
  @has_dot(middle, own + point_clearance, life, dot => {
    apart = distance(anchor, dot)
    apart >= same_spot and distance(middle, dot) < own + min(point_clearance, apart / 2.0)
  })
}

// A pointer is worse than a line or two through the label, and worse still right beside a dot.
fn Grid.pointer_cost(self, middle: Point, half: Point, life: Life) -> F64 {
  beside = half.x + 16.0
  if @has_dot(middle, beside, life, dot => distance(middle, dot) < beside) { 70.0 } else { 40.0 }
}

// A pointer starts just inside the air around the letters.
fn pointer_to(anchor: Point, middle: Point, half: Point) -> Pointer {
  share = 0.8 / ((anchor - middle) / half).max_abs_component()
  Pointer { from: middle.mix(anchor, share), to: anchor }
}

fn Grid.crowding(self, middle: Point, half: Point, life: Life) -> F64 {
  var total = 0
  each_cell_under(middle, half, index => {
    cell = @cells[index else {
      total += 10
      return
    }]

    if overlaps(cell.helper_ink, life) { total += 1 }
    if overlaps(cell.kept_ink, life) { total += 3 }
    if overlaps(cell.label, life) { total += 5 }
  })

  F64(total)
}

// A cell is none if it's off the page.
fn each_cell_under(middle: Point, half: Point, visit: fn(Size?)) {
  (low, high) = (middle - half, middle + half)
  for row in cell_number(low.y)..=cell_number(high.y) {
    for column in cell_number(low.x)..=cell_number(high.x) { visit(cell_index(column, row)) }
  }
}

fn cell_number(pixels: F64) -> Int {
  (pixels / F64(cell_size)).floor().to_int() else panic("a place is finite")
}

fn cell_index(column: Int, row: Int) -> Size? {
  if 0 <= column < columns and 0 <= row < rows { row * columns + column } else { none }
}

// One span stands for all of a cell's, so a cell may be avoided in a pause between two of them.
fn joined(known: Life?, life: Life) -> Life {
  other = known else return life
  Life { first: min(other.first, life.first), last: max(other.last, life.last) }
}

fn overlaps(known: Life?, life: Life) -> Bool {
  known is some(other) and other.first <= life.last and life.first <= other.last
}

expect F64(columns * cell_size) == page_width and F64(rows * cell_size) == page_height

expect F64(square_columns * square_size) == page_width
  and F64(square_rows * square_size) == page_height
