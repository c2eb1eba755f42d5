// The edits that change a diagram's control points.
import ../geometry/sheet { Point }
import ../geometry/curve { Curve, Place }
import ../geometry/spline { Span, spans_through }
import ./diagram { Diagram, fewest_points, most_points }
import ./matching { Pull }
import ./tracking { Events, Tracker }

// A solid rope stops within this distance of the strand that's in its way.
const stride = 6.0

// A point can't be added this near to either of its neighbors.
pub const too_close = 5

// How the rope behaves when it's pulled. A solid one can't pass through itself.
pub data Rope { goes_over: Bool = true, is_solid: Bool = false }

pub data Outcome { diagram: Diagram, events: Events = Events {}, is_blocked: Bool = false }

// Moves a point in a straight line, as far as the rope allows.
pub fn move_point(diagram: Diagram, index: Int, target: Point, rope: Rope) -> Outcome {
  start = diagram.points[index].spot()
  count = (start.distance(target.spot()) / stride).ceil().to_int_clamped(0, 1000)
  var outcome = Outcome { diagram }
  for step in 1..=count {
    point = Point.nearest(start.toward(target.spot(), F64(step) / F64(count)))
    next = take_stride(outcome.diagram, index, point, rope)
    if next.is_blocked { return Outcome { ..outcome, is_blocked: true } }
    outcome.events.add(next.events)
    outcome.diagram = next.diagram
  }

  outcome
}

fn take_stride(diagram: Diagram, index: Int, point: Point, rope: Rope) -> Outcome {
  var points = diagram.points
  points[index] = point
  bend(diagram, points, spans_through(diagram.points), spans_through(points), index, rope)
}

// The index that a point gets if it's inserted at this place on the curve.
pub fn index_for(diagram: Diagram, place: Place) -> Int {
  place.parameter.to_int_clamped(0, diagram.points.size - 1) + 1
}

// The point is more than 5 units from the one before it, and from the one after.
spec fn stands_clear(points: [Point], index: Int) -> Bool {
  every neighbor in [points[index - 1], points[(index + 1) % points.size]] {
    (across, down) = (neighbor.x - points[index].x, neighbor.y - points[index].y)
    across * across + down * down > 5 * 5
  }
}

pub type Refusal = too_many | crowded

pub fn insert_point(diagram: Diagram, place: Place, rope: Rope) -> Outcome fails Refusal {
  spec at = index_for(diagram, place)
  spec wanted = diagram.points[..at] + [Point.nearest(place.spot)] + diagram.points[at..]
  claim succeeds == (diagram.points.size < most_points and stands_clear(wanted, at))

  // Added points never pile up, which would make crossings that are too small to see.
  claim if succeeds { result.is_blocked or stands_clear(result.diagram.points, at) }

  var points = diagram.points
  if points.size == most_points { fail Refusal.too_many }
  (index, point) = (index_for(diagram, place), Point.nearest(place.spot))
  neighbors = [points[index - 1], points[index % points.size]]
  if neighbors.any(neighbor => neighbor.is_within(too_close, point)) { fail Refusal.crowded }

  points.insert(index, point)
  from = spline.split(spans_through(diagram.points), index - 1, place.parameter - F64(index - 1))
  bend(diagram, points, from, spans_through(points), index, rope)
}

pub fn remove_point(diagram: Diagram, index: Int, rope: Rope) -> Outcome {
  require diagram.points.size > fewest_points

  if index == 0 {
    outcome = remove_point(starting_at(diagram, 1), diagram.points.size - 1, rope)
    return if outcome.is_blocked { Outcome { diagram, is_blocked: true } } else { outcome }
  }

  var points = diagram.points
  removed = points.remove(index).spot()
  behind = removed.distance(points[index - 1].spot()) + 1.0
  ahead = removed.distance(points[index % points.size].spot()) + 1.0
  to = spline.split(spans_through(points), index - 1, behind / (behind + ahead))
  bend(diagram, points, spans_through(diagram.points), to, index, rope)
}

// `from` and `to` are the diagram's shape and that of `points`, cut into equally many spans.
fn bend(
  diagram: Diagram,
  points: List<Point>,
  from: [Span],
  to: [Span],
  pulled: Int,
  rope: Rope,
) -> Outcome {
  proved require to.size != points.size or identical(to, spans_through(points))

  pull = Pull { parameter: F64(pulled), span_count: from.size, goes_over: rope.goes_over }
  var tracker = Tracker(diagram, pull)
  if from.size != diagram.points.size { tracker.recut(from) }
  tracker.bend(from, to)
  if to.size != points.size { tracker.recut(spans_through(points)) }

  if rope.is_solid and tracker.events.has_cut { return Outcome { diagram, is_blocked: true } }
  bent = Diagram.from_parts(points, tracker.curve, tracker.crossings)
  Outcome { diagram: bent, events: tracker.events }
}

// The same picture, with its code read from another point.
pub fn starting_at(diagram: Diagram, index: Int) -> Diagram {
  start = diagram.curve.at_parameter(F64(index))
  retraced(diagram, diagram.points[index..] + diagram.points[..index], along => along - start.along)
}

// The same picture, traveled the other way from the same point.
pub fn reversed(diagram: Diagram) -> Diagram {
  retraced(diagram, diagram.points[..1] + diagram.points[1..].reversed(), along => -along)
}

fn retraced(diagram: Diagram, take points: List<Point>, new_distance: fn(F64) -> F64) -> Diagram {
  expected = diagram.crossings.remeasured(place => new_distance(place.along))
  curve = Curve(spans_through(points))
  pull = Pull { parameter: 0.0, span_count: points.size, goes_over: true }
  Diagram.from_parts(points, curve, matching.carry_over(expected, curve, pull))
}
