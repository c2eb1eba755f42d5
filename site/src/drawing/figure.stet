// The shapes that make up a picture of a diagram. The page and the exported files all draw these.
import ../geometry/curve { Curve, wrap }
import ../geometry/meetings { Meeting }
import ../geometry/vector { Vector }
import ../knot/coloring { Color, Coloring }
import ../knot/gauss { Code, Pass }
import ./diagram { Diagram }

pub const rope_width = 7.0

// A piece of rope from one underpass to the next.
pub data Arc { spots: List<Vector>, color: Color? }

pub data Label { key number: Int, spot: Vector }

// The code is read from `start`, in the direction of the arrow, which is a polygon.
pub data Figure { arcs: List<Arc>, labels: List<Label>, start: Vector, arrow: List<Vector> }

pub fn Figure.new(diagram: Diagram, coloring: Coloring?) -> Figure {
  Figure {
    arcs: arcs(diagram, coloring),
    labels: labels(diagram),
    start: diagram.curve.at(0.0).spot,
    arrow: arrow(diagram),
  }
}

// The break in the rope at an underpass, and the color that follows it.
data Break { from: F64, to: F64, color: Color? }

fn arcs(diagram: Diagram, coloring: Coloring?) -> List<Arc> {
  curve = diagram.curve
  all = breaks(diagram, coloring)
  if all.is_empty() {
    return [Arc { spots: curve.between(0.0, curve.length), color: none }]
  }

  List.filled_by(all.size, i => {
    end = all.get(i + 1)?.from else (all[0].from + curve.length)
    Arc { spots: curve.between(all[i].to, end), color: all[i].color }
  })
}

// A break is longer at a glancing crossing, but never so long that it swallows the next pass.
fn breaks(diagram: Diagram, coloring: Coloring?) -> List<Break> {
  passes = Code(diagram.crossings).passes
  sines = Map.of(diagram.crossings.all, crossing => (crossing.number, crossing.meeting.sine.abs()))
  (count, lap) = (passes.size, diagram.curve.length)
  var found = List<Break>()
  for index, pass in passes {
    if pass.is_over { continue }
    reach = (rope_width + 5.0) / max(sines[pass.number], 0.3)
    behind = wrap(pass.along - passes[(index + count - 1) % count].along, lap)
    ahead = wrap(passes[(index + 1) % count].along - pass.along, lap)
    found.push(Break {
      from: pass.along - min(reach, 0.48 * behind),
      to: pass.along + min(reach, 0.48 * ahead),
      color: coloring.map(it => it.colors[index]),
    })
  }

  found
}

const label_room = 16.0

// Each number goes in the first corner of its crossing that has room, or else in the roomiest.
fn labels(diagram: Diagram) -> List<Label> {
  var placed = List<Label>()
  for crossing in diagram.in_travel_order() {
    spot = corners(diagram.curve, crossing.meeting)
      .min_by(corner => -room_at(corner, diagram.curve, placed))
    placed.push(Label { number: crossing.number, spot: spot else crossing.meeting.spot() })
  }

  placed
}

fn room_at(spot: Vector, curve: Curve, placed: [Label]) -> F64 {
  var room = label_room
  for segment in curve.segments { room = min(room, segment.end.spot.distance(spot)) }
  for label in placed {
    room = min(room, label.spot.distance(spot) - label_room / 2.0)
  }

  room
}

// A spot in each of a crossing's four corners, apart from those that are too narrow for a number.
fn corners(curve: Curve, meeting: Meeting) -> List<Vector> {
  (first, second) =
    (curve.direction_at(meeting.first.along), curve.direction_at(meeting.second.along))
  var found = List<Vector>()
  for bisector in [first.plus(second).unit(), first.minus(second).unit()] {
    opening = bisector.cross(first).abs()
    if opening < 0.5 { continue }
    offset = bisector.times((label_room + 3.0) / opening)
    found.extend([meeting.spot().plus(offset), meeting.spot().minus(offset)])
  }

  found
}

// The arrow comes soon after the start, but not where it would hide a crossing.
fn arrow(diagram: Diagram) -> List<Vector> {
  along = List.filled_by(12, i => 45.0 + 10.0 * F64(i)).first_where(choice => {
    spot = diagram.curve.at(choice).spot
    diagram.crossings.all.all(crossing => crossing.meeting.spot().distance(spot) > 28.0)
  }) else 45.0

  (middle, ahead) = (diagram.curve.at(along).spot, diagram.curve.direction_at(along))
  aside = Vector(-ahead.y, ahead.x)
  outline = [(13.0, 0.0), (-10.0, 11.0), (-5.0, 0.0), (-10.0, -11.0)]
  outline.map(((forward, right)) => middle.plus(ahead.times(forward)).plus(aside.times(right)))
}

// The `points` of an SVG polyline or polygon.
pub fn svg_points(spots: [Vector]) -> Text {
  spots.map(spot => "{spot.x.to_fixed(1)},{spot.y.to_fixed(1)}").join(" ")
}
