// What each step has to make, and when it has to stop, as README.md and NOTES.md put it. Only
// claims use these rules. In each, `earlier` holds the objects of all the steps before the one in
// question.
part of figure

// Whether an object is the one that the next step asks for.
spec fn is_asked_for(object: Object, plan: Plan, earlier: [Object], frame: Frame) -> Bool {
  step = plan.steps.get(earlier.size) else return false
  match step.action {
    :point(given) => object is :point(point) and identical(point, frame.place(given.point))
    :point_on(shape, at) => place_on(earlier, shape, at) is some(place)
      and object is :point(point)
      and identical(point, place)
      and point.length() <= reach
    :straight(extent, start, end) => object is :shape(:straight(straight))
      and straight.extent == extent
      and identical(straight.start, position(earlier, start))
      and identical(straight.end, position(earlier, end))
      and not share_a_place(earlier, start, end)
    :circle(center, width) => object is :shape(:circle(circle))
      and identical(circle.center, position(earlier, center))
      and is_radius_for(circle.radius, center, width, earlier)
    :intersect(first, second, pick) => meeting(earlier, first, second) is :at(points)
      and not lacks_a_side(pick, earlier)
      and meant(points, plan, earlier, first, second, pick) is [only]
      and object is :point(point)
      and identical(point, only)
      and point.length() <= reach
  }
}

// Whether the next step can't be done, for the reason that's given.
spec fn is_stopped_by(stop: Stop, plan: Plan, earlier: [Object]) -> Bool {
  step = plan.steps.get(earlier.size) else return false
  match step.action {
    :point(_) => false
    :point_on(shape, at) => {
      place = place_on(earlier, shape, at) else return stop is :off_shape
      stop is :out_of_reach and not place.length() <= reach
    }
    :straight(_, a, b) => stop == :same_point(a, b) and share_a_place(earlier, a, b)
    :circle(center, width) => gives_no_radius(stop, center, width, earlier)
    :intersect(first, second, pick) => {
      :at(points) = meeting(earlier, first, second) else return stop is :overlap
      if points.size == 0 { return stop is :miss }
      if lacks_a_side(pick, earlier) {
        return pick is :chosen(Choice { points: [a, b, ..], .. }) and stop == :same_point(a, b)
      }

      match (meant(points, plan, earlier, first, second, pick), pick) {
        ([only], _) => stop is :out_of_reach and not only.length() <= reach
        ([], :chosen(choice)) => stop == :none_fits(choice)

        // With no rule, two points that are both known already fit equally badly.
        else => stop is :both_fit
      }
    }
  }
}

spec fn place_on(earlier: [Object], id: Id, at: F64) -> Point? {
  some(:shape(shape)) = earlier.get(id) else return none
  point_on(shape, at)
}

// Whether a radius is the one that a width asks for.
spec fn is_radius_for(radius: F64, center: Id, width: Width, earlier: [Object]) -> Bool {
  match width {
    :between(a, b) => identical(radius, apart(earlier, a, b)) and not share_a_place(earlier, a, b)
    :over_half(a, b) =>
      identical(radius, 2.0 / 3.0 * apart(earlier, a, b)) and not radius <= tolerance
    :short_of(a, b) => identical(
      radius,
      0.5 * apart(earlier, center, nearer(earlier, center, a, b)),
    ) and not radius <= tolerance
    :across(shape) => radius_across(earlier, center, shape) is some(it) and identical(radius, it)
    :like(id, _) => earlier.get(id) is some(:shape(:circle(it))) and identical(radius, it.radius)
  }
}

// Whether a width gives no circle, for the reason that's given.
spec fn gives_no_radius(stop: Stop, center: Id, width: Width, earlier: [Object]) -> Bool {
  match width {
    :between(a, b) => stop == :same_point(a, b) and share_a_place(earlier, a, b)
    :over_half(a, b) => stop == :same_point(a, b) and 2.0 / 3.0 * apart(earlier, a, b) <= tolerance
    :short_of(a, b) => {
      near = nearer(earlier, center, a, b)
      stop == :same_point(center, near) and 0.5 * apart(earlier, center, near) <= tolerance
    }
    :across(shape) =>
      stop == :no_crossing(center, shape) and radius_across(earlier, center, shape) is none
    :like(_, _) => false
  }
}

// The radius for `across`, if it gives a circle that meets the shape twice.
spec fn radius_across(earlier: [Object], center: Id, shape: Id) -> F64? {
  some(:shape(:straight(straight))) = earlier.get(shape) else return none
  middle = position(earlier, center)
  radius = try straight.crossing_radius(middle)
  meets = meet(:circle(Circle { center: middle, radius }), :straight(straight))
  if meets is :at([_, _]) { radius } else { none }
}

spec fn nearer(earlier: [Object], center: Id, a: Id, b: Id?) -> Id {
  other = b else return a
  if apart(earlier, center, other) < apart(earlier, center, a) { other } else { a }
}

// Of the points where two shapes meet, those that a step could mean.
spec fn meant(
  points: [Point],
  plan: Plan,
  earlier: [Object],
  first: Id,
  second: Id,
  pick: Pick,
) -> [Point] {
  match pick {
    :first => points.first_items(1)
    :new if points.size == 1 => points
    :new => points.filter(point => {
      not is_known(point, first, plan, earlier) and not is_known(point, second, plan, earlier)
    })
    :chosen(choice) => points.filter(point => fits(point, points, choice, earlier))
  }
}

// A point that ties with its rival, within the tolerance, fits as well as the rival does.
spec fn fits(point: Point, rivals: [Point], choice: Choice<Id>, earlier: [Object]) -> Bool {
  a = position(earlier, choice.points.get(0) else 0)
  b = position(earlier, choice.points.get(1) else 0)
  match choice.rule {
    :upper => every rival in rivals { point.y >= rival.y - tolerance }
    :lower => every rival in rivals { point.y <= rival.y + tolerance }
    :leftmost => every rival in rivals { point.x <= rival.x + tolerance }
    :rightmost => every rival in rivals { point.x >= rival.x - tolerance }
    :nearest => every rival in rivals { distance(point, a) <= distance(rival, a) + tolerance }
    :farthest => every rival in rivals { distance(point, a) >= distance(rival, a) - tolerance }
    :other => every id in choice.points { not coincide(position(earlier, id), point) }
    :left => Straight { extent: :line, start: a, end: b }.across(point) > tolerance
    :right => Straight { extent: :line, start: a, end: b }.across(point) < -tolerance
  }
}

// "Left of A B" means nothing if A and B are at the same place.
spec fn lacks_a_side(pick: Pick, earlier: [Object]) -> Bool {
  pick is :chosen(Choice { rule: :left | :right, points: [a, b, ..] })
    and share_a_place(earlier, a, b)
}

// Whether a point that's already on a shape lies at this place.
spec fn is_known(place: Point, shape: Id, plan: Plan, earlier: [Object]) -> Bool {
  any id in 0..earlier.size {
    is_already_on(id, shape, plan.steps)
      and counts_for(id, earlier.size, plan)
      and coincide(position(earlier, id), place)
  }
}

// The teacher's points count for every step, and a method's working points just for those inside
// it.
spec fn counts_for(point: Id, user: Id, plan: Plan) -> Bool {
  method = plan.steps.get(point)?.owner else return true
  encloses(plan.calls, method, plan.steps.get(user)?.call)
}

// Whether a point gave a shape its direction or its radius, or was taken from it.
spec fn is_already_on(point: Id, shape: Id, steps: [Step]) -> Bool {
  gave_rise_to(point, shape, steps) or was_taken_from(point, shape, steps)
}

spec fn gave_rise_to(point: Id, shape: Id, steps: [Step]) -> Bool {
  shape < steps.size
    and steps[shape].action is :straight(_, a, b) | :circle(_, :between(a, b))
    and (point == a or point == b)
}

spec fn was_taken_from(point: Id, shape: Id, steps: [Step]) -> Bool {
  point < steps.size and plan.takes_from(steps[point].action, shape)
}

spec fn apart(earlier: [Object], a: Id, b: Id) -> F64 {
  distance(position(earlier, a), position(earlier, b))
}

spec fn share_a_place(earlier: [Object], a: Id, b: Id) -> Bool {
  coincide(position(earlier, a), position(earlier, b))
}

// A plan never takes a shape for a point or a point for a shape, so these defaults are never used.
spec fn position(earlier: [Object], id: Id) -> Point {
  if earlier.get(id) is some(:point(point)) { point } else { vec2(0.0, 0.0) }
}

spec fn meeting(earlier: [Object], first: Id, second: Id) -> Meeting {
  (some(:shape(a)), some(:shape(b))) =
    (earlier.get(first), earlier.get(second)) else return :overlap
  meet(a, b)
}

// The harm that the rules above have to prevent: a step that asks for the higher or the nearer of
// two points that are level, or equally far, is never carried out.
pub proof fn a_tie_is_never_broken(plan: Plan, id: Id, p: Point, q: Point) {
  require construct(plan) returns _

  spec objects = construct(plan).objects
  claim if id < objects.size
      and plan.steps[id].action is :intersect(first, second, :chosen(choice))
      and meeting(objects[..id], first, second) is :at(points)
      and identical(points, [p, q]) {
    mark = position(objects[..id], choice.points.get(0) else 0)
    match choice.rule {
      :upper | :lower => not identical(p.y, q.y)
      :leftmost | :rightmost => not identical(p.x, q.x)
      :nearest | :farthest => not identical(distance(p, mark), distance(q, mark))
      :other | :left | :right => not identical(p, q)
    }
  }
}

// The harm that the rules for widths have to prevent: a circle that a student couldn't get by
// opening the compass as its caption says.
pub proof fn a_width_is_what_its_caption_says(plan: Plan, id: Id) {
  require construct(plan) returns _

  spec objects = construct(plan).objects
  claim if id < objects.size and plan.steps[id].action is :circle(center, width) {
    objects[id] is :shape(:circle(circle)) and suits_caption(circle, center, width, objects[..id])
  }

  if id < objects.size
      and plan.steps[id].action is :circle(center, width)
      and objects[id] is :shape(:circle(circle)) {
    radius_suits_caption(circle, center, width, objects[..id])
  }
}

spec fn suits_caption(circle: Circle, center: Id, width: Width, earlier: [Object]) -> Bool {
  radius = circle.radius
  match width {
    :between(a, b) => identical(radius, apart(earlier, a, b))
    :over_half(a, b) => if is_measurable(earlier, a, b) { radius > apart(earlier, a, b) / 2.0 }
    :short_of(a, b) => if is_measurable(earlier, center, a)
        and is_measurable(earlier, center, b else a) {
      0.0 < radius < apart(earlier, center, a) and radius < apart(earlier, center, b else a)
    }
    :across(id) =>
      earlier.get(id) is some(:shape(shape)) and meet(:circle(circle), shape) is :at([_, _])
    :like(id, _) => earlier.get(id) is some(:shape(:circle(it))) and identical(radius, it.radius)
  }
}

proof fn radius_suits_caption(circle: Circle, center: Id, width: Width, earlier: [Object]) {
  require identical(circle.center, position(earlier, center))
  require is_radius_for(circle.radius, center, width, earlier)
  claim suits_caption(circle, center, width, earlier)

  if width is :short_of(a, b) {
    half_is_short(circle.radius, apart(earlier, center, nearer(earlier, center, a, b)))
  }
}

proof fn half_is_short(half: F64, whole: F64) {
  claim if identical(half, 0.5 * whole) and not half <= tolerance and whole <= 1e50 {
    0.0 < half < whole
  }
}

// The prover needs a bound to follow rounding. Points within reach are far closer than this.
spec fn is_measurable(objects: [Object], a: Id, b: Id) -> Bool { apart(objects, a, b) <= 1e50 }

// Whether the lists hold just the points that are already on each shape after `count` steps.
spec fn lists_points_on(points_on: [List<Id>], steps: [Step], count: Int) -> Bool {
  points_on.size == steps.size and every shape, ids in points_on {
    every id: Id {
      ids.has(id)
        == (gave_rise_to(id, shape, steps) or (id < count and was_taken_from(id, shape, steps)))
    }
  }
}

spec fn is_at_any(place: Point, ids: [Id], earlier: [Object]) -> Bool {
  any id in ids { coincide(position(earlier, id), place) }
}

spec fn is_known_at_any(place: Point, ids: [Id], plan: Plan, earlier: [Object]) -> Bool {
  any id in ids {
    counts_for(id, earlier.size, plan) and coincide(position(earlier, id), place)
  }
}

proof fn lists_known_points(points_on: [List<Id>], shape: Id, plan: Plan, earlier: [Object]) {
  require shape < earlier.size <= plan.steps.size
  require lists_points_on(points_on, plan.steps, earlier.size)
  claim every place: Point {
    is_known_at_any(place, points_on[shape], plan, earlier) == is_known(place, shape, plan, earlier)
  }
}
