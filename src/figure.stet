// Carries out a plan, to find where each object lies and which intersection each step means.
part figure_rules

import vectors { vec2 }
import ./geometry {
  Circle, Extent, Meeting, Point, Shape, Straight, coincide, distance, meet, point_on, reach,
  tolerance,
}
import ./given_points { Frame, frame_for }
import ./plan { Action, Id, Pick, Plan, Step, Width, encloses }
import ./syntax { Choice }

pub type Object = point(Point) | shape(Shape)

// Why a step can't be carried out.
pub type Stop =
  | same_point(Id, Id)
  | miss
  | overlap
  | none_fits(Choice<Id>)
  | both_fit
  | out_of_reach
  | no_crossing(center: Id, Id)
  | off_shape

// The objects are in the order of their steps. If there's a stop, it's at the step after the last.
pub data Figure { objects: List<Object> = [], stop: Stop? = none }

pub fn Figure.point(self, id: Id) -> Point {
  claim identical(result, position(@objects, id))

  :point(point) = @objects[id] else panic("a plan never takes a shape for a point")
  point
}

pub fn Figure.shape(self, id: Id) -> Shape {
  :shape(shape) = @objects[id] else panic("a plan never takes a point for a shape")
  shape
}

pub fn construct(plan: Plan) -> Figure {
  claim result.objects.size <= plan.steps.size
  claim (result.stop is none) == (result.objects.size == plan.steps.size)

  // Each step makes just what it asks for, so none gets past shapes that fail to meet. Only a step
  // that can't be done is a stop.
  claim every id, object in result.objects {
    is_asked_for(object, plan, result.objects[..id], frame_for(plan))
  }

  claim if result.stop is some(stop) { is_stopped_by(stop, plan, result.objects) }

  frame = frame_for(plan)
  var figure = Figure {}

  // For each shape, the points that it was drawn through or that have been taken from it.
  var points_on = plan.steps.map(step => points_drawn_through(step.action))
  for id, step in plan.steps {
    invariant figure.objects.size == id and figure.stop is none

    // This is what lets a step go by the lists, where its rule goes by all the steps before it.
    invariant lists_points_on(points_on, plan.steps, id)

    object = carry_out(figure, plan, frame, points_on) catch stop {
      return Figure { objects: figure.objects, stop }
    }

    figure.objects.push(object)
    shapes = step.action.taken_from()
    spec before = points_on
    for at, shape in shapes {
      invariant every other, ids in points_on {
        every point: Id {
          ids.has(point) == (before[other].has(point) or (point == id and shapes[..at].has(other)))
        }
      }

      points_on[shape].push(id)
    }
  }

  figure
}

fn points_drawn_through(action: Action) -> List<Id> {
  match action {
    :straight(_, start, end) => [start, end]
    :circle(_, :between(from, to)) => [from, to]
    :point(_) | :point_on(_, _) | :circle(_, _) | :intersect(_, _, _) => []
  }
}

// Carries out the step after the figure's last object.
fn carry_out(figure: Figure, plan: Plan, frame: Frame, points_on: [List<Id>]) -> Object {
  proved require figure.objects.size < plan.steps.size
  proved require lists_points_on(points_on, plan.steps, figure.objects.size)
  claim if succeeds { is_asked_for(result, plan, figure.objects, frame) }
  claim if fails stop { is_stopped_by(stop, plan, figure.objects) }

  match plan.steps[figure.objects.size].action {
    :point(given) => :point(frame.place(given.point))
    :point_on(shape, at) => {
      point = point_on(figure.shape(shape), at) else fail Stop.off_shape
      if not point.length() <= reach { fail Stop.out_of_reach }
      :point(point)
    }
    :straight(extent, start, end) => :shape(:straight(figure.straight(extent, start, end)))
    :circle(center, width) => {
      :shape(:circle(Circle { center: figure.point(center), radius: figure.radius(center, width) }))
    }
    :intersect(first, second, pick) => {
      :at(points) = meet(figure.shape(first), figure.shape(second)) else fail Stop.overlap
      if points.is_empty() { fail Stop.miss }
      candidates = figure.candidates(plan, points, pick, points_on[first], points_on[second])
      prove identical(candidates, meant(points, plan, figure.objects, first, second, pick)) by {
        lists_known_points(points_on, first, plan, figure.objects)
        lists_known_points(points_on, second, plan, figure.objects)
      }

      if candidates.is_empty() and pick is :chosen(choice) { fail Stop.none_fits(choice) }

      // If two points are both known already, neither is any likelier than the other.
      [point] = candidates else fail Stop.both_fit
      if not point.length() <= reach { fail Stop.out_of_reach }
      :point(point)
    }
  }
}

fn Figure.straight(self, extent: Extent, start: Id, end: Id) -> Straight {
  claim fails == share_a_place(@objects, start, end)
  claim if succeeds {
    identical(result, Straight {
      extent,
      start: position(@objects, start),
      end: position(@objects, end),
    })
  }

  if coincide(@point(start), @point(end)) { fail Stop.same_point(start, end) }
  Straight { extent, start: @point(start), end: @point(end) }
}

fn Figure.radius(self, center: Id, width: Width) -> F64 {
  claim if succeeds { is_radius_for(result, center, width, @objects) }
  claim if fails stop { gives_no_radius(stop, center, width, @objects) }

  match width {
    :between(from, to) => @straight(:segment, from, to).length()
    :over_half(a, b) => @share_of_distance(2.0 / 3.0, a, b)
    :short_of(a, some(b)) if @distance(center, b) < @distance(center, a) => {
      @share_of_distance(0.5, center, b)
    }
    :short_of(a, _) => @share_of_distance(0.5, center, a)
    :across(id) => {
      :straight(straight) = @shape(id) else panic("a plan never takes a circle for a line")
      radius = straight.crossing_radius(@point(center)) else fail Stop.no_crossing(center, id)

      // Very near an end, the two crossings are so close that the circle only touches.
      circle = Circle { center: @point(center), radius }
      if meet(:circle(circle), :straight(straight)) is not :at([_, _]) {
        fail Stop.no_crossing(center, id)
      }

      radius
    }
    :like(id, _) => {
      :circle(circle) = @shape(id) else panic("a plan never takes a line for a circle")
      circle.radius
    }
  }
}

fn Figure.distance(self, a: Id, b: Id) -> F64 { distance(@point(a), @point(b)) }

// Points that are too close to give a width count as being at the same place.
fn Figure.share_of_distance(self, share: F64, a: Id, b: Id) -> F64 {
  width = share * @distance(a, b)
  if width <= tolerance { fail Stop.same_point(a, b) }
  width
}

// Returns the points that a step could mean, of those where its shapes meet.
fn Figure.candidates(
  self,
  plan: Plan,
  points: [Point],
  pick: Pick,
  on_first: [Id],
  on_second: [Id],
) -> List<Point> {
  match pick {
    :first => [points[0]]
    :new if points.size == 1 => [points[0]]
    :new => points.filter(point => {
      not @is_known_among(plan, point, on_first) and not @is_known_among(plan, point, on_second)
    })
    :chosen(choice) => @fitting(points, choice)
  }
}

// A method's working points are known only while it runs.
fn Figure.is_known_among(self, plan: Plan, point: Point, ids: [Id]) -> Bool {
  claim result == is_known_at_any(point, ids, plan, @objects)

  running = Set.of(plan.enclosing_calls(plan.steps[@objects.size].call))
  ids.any(id => {
    coincide(@point(id), point)
      and not (plan.steps[id].owner is some(call) and not running.has(call))
  })
}

fn Figure.is_among(self, point: Point, ids: [Id]) -> Bool {
  claim result == is_at_any(point, ids, @objects)

  ids.any(id => coincide(@point(id), point))
}

fn Figure.fitting(self, points: [Point], choice: Choice<Id>) -> List<Point> {
  claim fails == lacks_a_side(:chosen(choice), @objects)
  claim if fails stop { choice.points is [a, b, ..] and stop == :same_point(a, b) }
  claim if succeeds {
    identical(result, points.filter(point => fits(point, points, choice, @objects)))
  }

  match choice.rule {
    :upper => highest(points, point => point.y)
    :lower => lowest(points, point => point.y)
    :leftmost => lowest(points, point => point.x)
    :rightmost => highest(points, point => point.x)
    :nearest => lowest(points, point => distance(point, @point(choice.points[0])))
    :farthest => highest(points, point => distance(point, @point(choice.points[0])))
    :other => points.filter(point => not @is_among(point, choice.points))
    :left => {
      line = @straight(:line, choice.points[0], choice.points[1])
      points.filter(point => line.across(point) > tolerance)
    }
    :right => {
      line = @straight(:line, choice.points[0], choice.points[1])
      points.filter(point => line.across(point) < -tolerance)
    }
  }
}

// These return all the points that tie for the best score, so that rounding never decides.
fn highest(points: [Point], score: fn(Point) -> F64) -> List<Point> {
  points.filter(point => points.all(rival => score(point) >= score(rival) - tolerance))
}

fn lowest(points: [Point], score: fn(Point) -> F64) -> List<Point> {
  points.filter(point => points.all(rival => score(point) <= score(rival) + tolerance))
}
