// The edits that change a diagram's control points.
import ../geometry/sheet { Point }
import ../geometry/spline { spans_through }
import ./diagram { Diagram }
import ./matching { Pull }
import ./tracking { Events, Tracker }

// A solid rope stops within this distance of the strand that's in its way.
const stride = 6.0

// How the rope behaves when it's pulled. A solid one can't pass through itself.
pub data Rope { goes_over: Bool = true, is_solid: Bool = false }

pub data Outcome { diagram: Diagram, events: Events = Events {}, is_blocked: Bool = false }

// Moves a point in a straight line, as far as the rope allows.
pub fn move_point(diagram: Diagram, index: Int, target: Point, rope: Rope) -> Outcome {
  start = diagram.points[index].spot()
  count = (start.distance(target.spot()) / stride).ceil().to_int_clamped(0, 1000)
  var outcome = Outcome { diagram }
  for step in 1..=count {
    point = Point.nearest(start.toward(target.spot(), F64(step) / F64(count)))
    next = nudge(outcome.diagram, index, point, rope)
    if next.is_blocked { return Outcome { ..outcome, is_blocked: true } }
    outcome.events.add(next.events)
    outcome.diagram = next.diagram
  }

  outcome
}

fn nudge(diagram: Diagram, index: Int, point: Point, rope: Rope) -> Outcome {
  var points = diagram.points
  points[index] = point
  var tracker = tracker_for(diagram, Pull {
    parameter: F64(index),
    span_count: points.size,
    goes_over: rope.goes_over,
  })

  tracker.bend(spans_through(diagram.points), spans_through(points))
  conclude(diagram, points, tracker, rope)
}

fn tracker_for(diagram: Diagram, pull: Pull) -> Tracker {
  Tracker { curve: diagram.curve, crossings: diagram.crossings, pull }
}

fn conclude(
  before: Diagram,
  take points: List<Point>,
  take tracker: Tracker,
  rope: Rope,
) -> Outcome {
  if rope.is_solid and tracker.events.has_cut {
    return Outcome { diagram: before, is_blocked: true }
  }

  Outcome {
    diagram: Diagram { points, curve: tracker.curve, crossings: tracker.crossings },
    events: tracker.events,
  }
}
