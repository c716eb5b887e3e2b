import random
import vectors { vec2 }
import ./captions
import ./compass
import ./drawing { on_circle }
import ./figure { Figure, construct }
import ./geometry { Circle, Straight, distance, meet, point_on }
import ./helpers { marks_of, performance_of, plan_of }
import ./plan { Step }
import ./sketch { Recipe, generated }

// Says which steps begin "Keep the width", once the teacher's own captions are taken away.
fn told_to_keep(take plan: Plan) -> List<Bool> {
  plan.notes.clear()
  captions.instructions(plan, marks_of(plan))
    .map(sentence => sentence.starts_with("Keep the width"))
}

// Follows the steps on another sheet, where each given point, chosen width and "any point" is a
// little different. It goes on for as long as the shapes still meet.
fn check_with_student(plan: Plan, seed: u32) {
  teacher = construct(plan)
  var rng = random.new(u64(seed)), sheet = Figure {}, compass = 0.0
  for id, keeps in told_to_keep(plan) {
    (x, y) = (rng.float() / 100.0, rng.float() / 100.0)
    sheet.objects.push(match plan.steps[id].action {
      :point(_) => :point(teacher.point(id) + vec2(x, y))
      :point_on(shape, at) => :point(point_on(sheet.shape(shape), at + x) else return)
      :straight(extent, a, b) => {
        :shape(:straight(Straight { extent, start: sheet.point(a), end: sheet.point(b) }))
      }
      :circle(center, width) => {
        radius = match width {
          :between(a, b) => distance(sheet.point(a), sheet.point(b))
          :like(circle, _) => radius_of(sheet, circle)
          :over_half(_, _) | :short_of(_, _) | :across(_) => radius_of(teacher, id) * (1.0 + x)
        }

        if keeps { expect compass.is_near(radius, 1e-8) }
        compass = radius
        :shape(:circle(Circle { center: sheet.point(center), radius }))
      }
      :intersect(first, second, _) => {
        :at(points) = meet(sheet.shape(first), sheet.shape(second)) else return
        :point(points.min_by(point => distance(point, teacher.point(id))) else return)
      }
    })
  }
}

fn radius_of(figure: Figure, id: Id) -> F64 {
  :circle(circle) = figure.shape(id) else panic("expected a circle")
  circle.radius
}

// A width that a step can speak of. The earlier of two points comes first.
type Length = of_circle(Id) | apart(Id, Id)

fn apart(a: Id, b: Id) -> Length { :apart(min(a, b), max(a, b)) }

// Returns the pairs of widths that README.md says are equal, one link of a chain at a time.
fn links(steps: [Step]) -> List<(Length, Length)> {
  var pairs = List<(Length, Length)>()
  for id, step in steps {
    if step.action is :circle(_, :between(a, b)) { pairs.push((:of_circle(id), apart(a, b))) }
    if step.action is :circle(_, :like(other, _)) {
      pairs.push((:of_circle(id), :of_circle(other)))
    }

    for shape in step.action.taken_from() {
      if steps[shape].action is :circle(center, _) {
        pairs.push((:of_circle(shape), apart(center, id)))
      }
    }
  }

  pairs
}

fn are_chained(pairs: [(Length, Length)], from: Length, to: Length) -> Bool {
  var reached: List<Length> = [from]
  while pairs.first_where(((a, b)) => reached.has(a) != reached.has(b)) is some((a, b)) {
    reached.extend([a, b])
  }

  reached.has(to)
}

// The width is kept just when a chain leads to the last circle's. Otherwise the compass is set,
// even if it has that width already.
fn check_with_chains(plan: Plan) {
  (told, marks, show) = (told_to_keep(plan), marks_of(plan), performance_of(plan))
  var last: Id? = none
  for id, cue in show.cues {
    :circle(center, width) = plan.steps[id].action else continue
    pairs = links(plan.steps[..id + 1])
    keeps = last is some(before) and are_chained(pairs, :of_circle(before), :of_circle(id))
    last = id
    expect told[id] == keeps

    // To be set, the compass is held still for a while before it draws.
    poses = show.compass.track.keys
      .filter(key => cue.span.start <= key.time <= cue.strokes[0].span.start)
      .map(key => key.value)
    set = List
      .filled_by(poses.size - 1, at => (poses[at], poses[at + 1]))
      .first_where(((before, after)) => after == compass.Pose { ..before, width: after.width })
    expect (set is none) == keeps

    (_, pose) = set else continue
    pencil = on_circle(Circle { center: pose.needle, radius: pose.width }, pose.angle)
    (needle, target) = match width {
      :between(from, to) => (from, to)
      :like(circle, its_center) => (its_center, circle)
      :over_half(_, _) | :short_of(_, _) | :across(_) => (center, id)
    }

    expect pose.needle == marks[needle].dot() and marks[target].ink.distance_to(pencil) < 1e-4
  }
}

test "a kept width is right for any student" (recipe: Recipe, seed: u32) {
  check_with_student(generated(recipe), seed)
}

test "the width is kept just when the steps make it equal to the last" (recipe: Recipe) {
  check_with_chains(generated(recipe))
}

// Every circle here is 4 wide, so only the steps can tell one width from another.
const fours = """
  A = point(0, 0); B = point(4, 0); C = point(0, 4); D = point(6, 0); E = point(0, 8)
  c = circle(A, B); d = circle(A) over half A D; e = circle(B) like d
  P = point(c) at 200; Q, R = intersect(d, e); f = circle(Q, A); S = point(f) at 10
  """

const ways_to_four: List<Text> = [
  "(A, B)", "(C, B, A)", "(A, C)", "(P, A)", "(R, B)", "(E, A, Q)", "(S, Q)", "(C) like c",
  "(C) like e", "(C) like f", "(A) over half A D", "(A) short of E",
]

test "of two equally wide circles, the second keeps the width just when the steps say so" {
  plan = plan_of("{fours}; circle{each(ways_to_four)}; line(A, B); circle{each(ways_to_four)}")
  expect construct(plan).stop is none
  check_with_student(plan, 1)
  check_with_chains(plan)
}
