// Finds a place for each label that's clear of the ink and of other labels, and where it can't be
// taken for another mark's. Marks only get in each other's way while they're both on the page.
import math { tau }
import vectors { vec2 }
import ./arcs
import ./drawing { Ink, Mark, on_circle, page_height, page_middle, page_width }
import ./geometry { Point, distance }
import ./lettering
import ./plan { Action, Id, Plan }

// style.html has to match this.
const font_size = 19.0

const cell_size = 4
const columns = 240
const rows = 155

const directions: List<Point> = List.filled_by(16, turn => {
  radians = tau * F64(turn) / 16.0
  vec2(radians.cos(), radians.sin())
})

// How far a label can stand from its mark, in pixels. Only the first two can do without a pointer,
// and the first has no room for one.
const gaps = [5.0, 17.0, 33.0, 49.0]

// A label is this much nearer to its own mark than to any other dot. A shape's needs more, since a
// letter beside a dot is read as that point's name even if a line is as near.
const point_clearance = 4.0
const shape_clearance = 12.0

// A shape's label is this much nearer to its own ink than to any other shape's.
const ink_clearance = 6.0

// Dots that are closer than this look like one, which may have several labels. So do two shapes,
// where one runs along the other.
const same_spot = 1.5

// A shape's label stands by a spot that's clear of other marks. Apart from its usual spots, a few
// are tried from those that are spaced along it.
const anchor_clearance = 10.0
const anchor_spacing = 12.0
const max_other_anchors = 8

// Specks are filed by squares of this size, so that only those nearby have to be looked at.
const square_size = 10
const square_columns = 96
const square_rows = 62

// In a crowd, a label has a thin line that points from it to its mark.
pub data Place { middle: Point, pointer: Pointer? }
pub data Pointer { from: Point, to: Point }

// From the first step to the last at which something can be seen.
data Life { first: Int, last: Int }

// What's been put on one small square of the page, and when.
data Cell { kept_ink: Life? = none, helper_ink: Life? = none, label: Life? = none }

// A dot, or a point of a shape's ink.
data Speck { at: Point, life: Life }

// Specks that are closer than `grain` share an entry, or a construction that keeps coming back to
// one spot would make every search near it slow.
type Specks {
  grain: F64,
  squares: List<List<Speck>> = List.filled(square_columns * square_rows, List<Speck>()),
}

type Grid {
  cells: List<Cell> = List.filled(columns * rows, Cell {}),
  dots: Specks = Specks { grain: 0.25 },
  shapes: Specks = Specks { grain: 1.0 },
}

// A spot on a mark that its label could stand beside. Those of a lower rank look better.
data Anchor { at: Point, rank: Int }

// Returns the place of each mark's label, if it has one.
pub fn place(plan: Plan, marks: [Mark]) -> List<Place?> {
  var grid = Grid {}
  for id, mark in marks { grid.add_ink(mark, life_of(mark, id)) }

  // The labels of the finished picture choose first.
  var places = List<Place?>.filled(marks.size, none)
  for is_helper in [false, true] {
    for id, mark in marks {
      step = plan.steps[id]
      if step.label is some(label) and mark.is_helper == is_helper {
        places[id] = grid.add_label(label, mark.ink, step.action, life_of(mark, id))
      }
    }
  }

  places
}

// A helper fades during the step after its last use.
fn life_of(mark: Mark, id: Id) -> Life {
  Life { first: id, last: if mark.is_helper { mark.last_use + 1 } else { Int.max_value() } }
}

// Returns the spots where a mark's label would usually stand, best first.
fn usual_spots(ink: Ink, action: Action) -> List<Point> {
  match ink {
    :dot(point) => [point]
    :ruled(from, to) => {
      shares = if action is :straight(:segment, _, _) {
        [0.5, 0.4, 0.6, 0.25, 0.75]
      } else {
        [0.98, 0.9, 0.1, 0.02, 0.5]
      }

      shares.map(share => from.mix(to, share))
    }
    :swung(circle, drawn) if drawn[0].is_whole() => {
      [-0.125, -0.375, 0.125, 0.375].map(share => on_circle(circle, share * tau))
    }
    :swung(circle, drawn) => {
      [drawn[0].start, drawn[0].end].map(angle => on_circle(circle, arcs.to_radians(angle)))
    }
  }
}

// A shape that has no spot clear of other marks makes do with its usual ones.
fn Grid.anchors(self, ink: Ink, action: Action, life: Life) -> List<Anchor> {
  spots = usual_spots(ink, action)
  usual = List.filled_by(spots.size, rank => Anchor { at: spots[rank], rank })
  if ink is :dot(_) { return usual }

  var clear = usual.filter(anchor => @is_clear(anchor.at, ink, life))
  others = samples(ink, anchor_spacing).filter(at => @is_clear(at, ink, life))
  count = min(others.size, max_other_anchors)
  for at in 0..count {
    clear.push(Anchor { at: others[at * others.size / count], rank: usual.size })
  }

  if clear.is_empty() { usual } else { clear }
}

// A pointer that ended at a crossing or a dot could mean either mark.
fn Grid.is_clear(self, spot: Point, own: Ink, life: Life) -> Bool {
  not @has_dot(spot, anchor_clearance, life)
    and not @has_other_ink(own, spot, anchor_clearance, life)
}

fn Grid.add_ink(edit self, mark: Mark, life: Life) {
  if mark.ink is :dot(at) { @dots.add(at, life) }
  for point in samples(mark.ink, F64(cell_size)) {
    if mark.ink is not :dot(_) { @shapes.add(point, life) }
    index = cell_index(cell_number(point.x), cell_number(point.y)) else continue
    edit cell = @cells[index]
    edit ink = if mark.is_helper { cell.helper_ink } else { cell.kept_ink }
    ink = joined(ink, life)
  }
}

// Whether any ink near a place isn't part of `own`, and doesn't run along it.
fn Grid.has_other_ink(self, own: Ink, middle: Point, radius: F64, life: Life) -> Bool {
  @shapes.has_within(middle, radius, life, at => own.distance_to(at) >= same_spot)
}

fn Specks.add(edit self, at: Point, life: Life) {
  (column, row) = square_at(at)
  grain = @grain
  edit specks = @squares[row * square_columns + column]
  if edit specks.first_where(speck => distance(speck.at, at) < grain) is some(speck) {
    speck.life = joined(speck.life, life)
  } else {
    specks.push(Speck { at, life })
  }
}

// Whether any speck that's near a place, and on the page during `life`, passes a test.
fn Specks.has_within(
  self,
  middle: Point,
  radius: F64,
  life: Life,
  is_wanted: fn(Point) -> Bool,
) -> Bool {
  (left, top) = square_at(middle - vec2(radius, radius))
  (right, bottom) = square_at(middle + vec2(radius, radius))
  for row in top..=bottom {
    for column in left..=right {
      for speck in @squares[row * square_columns + column] {
        is_near = overlaps(speck.life, life) and distance(speck.at, middle) < radius
        if is_near and is_wanted(speck.at) { return true }
      }
    }
  }

  false
}

fn Grid.has_dot(self, middle: Point, radius: F64, life: Life) -> Bool {
  @dots.has_within(middle, radius, life, _ => true)
}

// A place that's off the page goes by the nearest square.
fn square_at(point: Point) -> (Int, Int) {
  column = (point.x / F64(square_size)).floor().to_int_clamped(0, square_columns - 1)
  row = (point.y / F64(square_size)).floor().to_int_clamped(0, square_rows - 1)
  (column, row)
}

// Returns points of the ink that are no more than `spacing` apart.
fn samples(ink: Ink, spacing: F64) -> List<Point> {
  match ink {
    :dot(point) => List.filled_by(9, i => point + vec2(F64(i % 3 - 1), F64(i / 3 - 1)) * 4.0)
    :ruled(from, to) => shares_of(distance(from, to), spacing).map(share => from.mix(to, share))
    :swung(circle, drawn) => drawn.flat_map(arc => {
      (start, sweep) = (arcs.to_radians(arc.start), arcs.to_radians(arc.end - arc.start))
      shares_of(sweep * circle.radius, spacing)
        .map(share => on_circle(circle, start + sweep * share))
    })
  }
}

fn shares_of(length: F64, spacing: F64) -> List<F64> {
  count = 1 + ((length / spacing).to_int() else panic("ink is on the page"))
  List.filled_by(count + 1, i => F64(i) / F64(count))
}

fn Grid.add_label(edit self, label: Str, ink: Ink, action: Action, life: Life) -> Place {
  // This includes a little air around the letters.
  half = vec2(lettering.width_of(label, font_size) / 2.0 + 3.0, 12.0)
  anchors = @anchors(ink, action, life)
  var best: Place? = none, lowest_cost = F64.infinity()
  for gap in gaps {
    for Anchor { at: anchor, rank } in anchors {
      outward = (anchor - page_middle()).normalize() else vec2(0.0, -1.0)
      for direction in directions {
        // Other things being equal, a label is close to its mark, on the outside of the figure.
        var cost = 0.3 * F64(rank) + 0.4 * gap - 0.5 * direction.dot(outward)
        if cost >= lowest_cost { continue }

        middle = anchor + direction * (half + vec2(gap, gap)) / direction.max_abs_component().sqrt()
        needs_pointer = gap > gaps[1] or @is_misleading(middle, anchor, ink, life)
        if needs_pointer and gap == gaps[0] { continue }
        if needs_pointer { cost += @pointer_cost(middle, half, life) }
        if cost >= lowest_cost { continue }

        cost += @crowding(middle, half, life)
        if cost < lowest_cost {
          lowest_cost = cost
          pointer = if needs_pointer { some(pointer_to(anchor, middle, half)) } else { none }
          best = Place { middle, pointer }
        }
      }
    }
  }

  chosen = best else panic("a label can always have a pointer")
  each_cell_under(chosen.middle, half, cell => {
    if cell is some(index) { @cells[index].label = joined(@cells[index].label, life) }
  })

  chosen
}

// Whether a label here could be read as the name of a mark that isn't its own.
fn Grid.is_misleading(self, middle: Point, anchor: Point, ink: Ink, life: Life) -> Bool {
  own = distance(middle, anchor)
  if ink is not :dot(_) {
    return @has_dot(middle, own + shape_clearance, life)
      or @has_other_ink(ink, middle, ink.distance_to(middle) + ink_clearance, life)
  }

  // No place is further from one dot than from another by more than they are apart.
  @dots.has_within(middle, own + point_clearance, life, dot => {
    apart = distance(anchor, dot)
    apart >= same_spot and distance(middle, dot) < own + min(point_clearance, apart / 2.0)
  })
}

// A pointer is worse than a line or two through the label, and worse still right beside a dot.
fn Grid.pointer_cost(self, middle: Point, half: Point, life: Life) -> F64 {
  if @has_dot(middle, half.x + 16.0, life) { 70.0 } else { 40.0 }
}

// A pointer starts just inside the air around the letters.
fn pointer_to(anchor: Point, middle: Point, half: Point) -> Pointer {
  share = 0.8 / ((anchor - middle) / half).max_abs_component()
  Pointer { from: middle.mix(anchor, share), to: anchor }
}

fn Grid.crowding(self, middle: Point, half: Point, life: Life) -> F64 {
  var total = 0
  each_cell_under(middle, half, index => {
    cell = @cells[index else {
      total += 10
      return
    }]

    if overlaps(cell.helper_ink, life) { total += 1 }
    if overlaps(cell.kept_ink, life) { total += 3 }
    if overlaps(cell.label, life) { total += 5 }
  })

  F64(total)
}

// A cell is none if it's off the page.
fn each_cell_under(middle: Point, half: Point, visit: fn(Size?)) {
  (low, high) = (middle - half, middle + half)
  for row in cell_number(low.y)..=cell_number(high.y) {
    for column in cell_number(low.x)..=cell_number(high.x) { visit(cell_index(column, row)) }
  }
}

fn cell_number(pixels: F64) -> Int {
  (pixels / F64(cell_size)).floor().to_int() else panic("a place is finite")
}

fn cell_index(column: Int, row: Int) -> Size? {
  if 0 <= column < columns and 0 <= row < rows { row * columns + column } else { none }
}

// One span stands for all of a cell's, so a cell may be avoided in a pause between two of them.
fn joined(known: Life?, life: Life) -> Life {
  other = known else return life
  Life { first: min(other.first, life.first), last: max(other.last, life.last) }
}

fn overlaps(known: Life?, life: Life) -> Bool {
  known is some(other) and other.first <= life.last and life.first <= other.last
}

expect F64(columns * cell_size) == page_width and F64(rows * cell_size) == page_height

expect F64(square_columns * square_size) == page_width
  and F64(square_rows * square_size) == page_height
