// The shapes that make up a picture of a diagram. The page and the exported files all draw these.
import ../geometry/curve { Curve, gap, wrap }
import ../geometry/vector { Vector }
import ../knot/coloring { Color, Coloring }
import ../knot/gauss { Code, Pass }
import ./diagram { Diagram }
import ./labels { Label }

pub const rope_width = 7.0

// A piece of rope from one underpass to the next.
pub data Arc { spots: List<Vector>, color: Color? }

// The code is read from `start`, in the direction of the arrow, which is a polygon.
pub data Figure { arcs: List<Arc>, labels: List<Label>, start: Vector, arrow: List<Vector> }

pub fn Figure.new(diagram: Diagram, coloring: Coloring?) -> Figure {
  Figure {
    arcs: arcs_of(diagram, coloring),
    labels: labels.place(diagram),
    start: diagram.curve.at(0.0).spot,
    arrow: arrow(diagram),
  }
}

// The break in the rope at an underpass, and the color that follows it.
data Break { from: F64, to: F64, color: Color? }

pub fn arcs_of(diagram: Diagram, coloring: Coloring?) -> List<Arc> {
  curve = diagram.curve
  all = breaks(diagram, coloring)
  if all.is_empty() {
    return [Arc { spots: curve.between(0.0, curve.length), color: none }]
  }

  List.filled_by(all.size, i => {
    end = all.get(i + 1)?.from else (all[0].from + curve.length)
    Arc { spots: curve.between(all[i].to, end), color: all[i].color }
  })
}

// A break is longer at a glancing crossing, but never so long that it swallows the next pass.
fn breaks(diagram: Diagram, coloring: Coloring?) -> List<Break> {
  passes = Code(diagram.crossings).passes
  sines = Map.of(diagram.crossings.all, crossing => (crossing.number, crossing.meeting.sine.abs()))
  (count, lap) = (passes.size, diagram.curve.length)
  var found = List<Break>()
  for index, pass in passes {
    if pass.is_over { continue }
    reach = (rope_width + 5.0) / max(sines[pass.number], 0.3)
    behind = wrap(pass.along - passes[(index + count - 1) % count].along, lap)
    ahead = wrap(passes[(index + 1) % count].along - pass.along, lap)
    found.push(Break {
      from: pass.along - before_bend(diagram.curve, pass.along, -1.0, min(reach, 0.48 * behind)),
      to: pass.along + before_bend(diagram.curve, pass.along, 1.0, min(reach, 0.48 * ahead)),
      color: coloring.map(it => it.colors[index]),
    })
  }

  found
}

// How far a break can go, forward or back. It stops where the rope begins to turn back, because a
// reader joins its ends by a straight line, and would put the crossing in the wrong place.
fn before_bend(curve: Curve, along: F64, way: F64, longest: F64) -> F64 {
  heading = curve.direction_at(along)
  var length = 2.0 * rope_width
  while length < longest and curve.direction_at(along + way * length).dot(heading) > 0.0 {
    length += 2.0
  }

  min(length, longest)
}

// The arrow comes as soon after the start as it has room, or else where it has the most.
fn place_for_arrow(diagram: Diagram) -> F64 {
  var along = 45.0, roomiest = (0.0, along)
  while along < diagram.curve.length {
    room = room_for_arrow(diagram, along)
    if room > 1.0 { return along }
    if room > roomiest.0 { roomiest = (room, along) }
    along += 10.0
  }

  roomiest.1
}

// The room at a place, as a share of what's needed. On a crossing, the arrow would hide it, and on
// a sharp bend or on two strands, nobody could tell which way it sends them.
fn room_for_arrow(diagram: Diagram, along: F64) -> F64 {
  curve = diagram.curve
  spot = curve.at(along).spot
  var room = curve.at(along - 10.0).spot.distance(curve.at(along + 10.0).spot) / 18.0
  for crossing in diagram.crossings.all {
    room = min(room, (crossing.meeting.spot().distance(spot) - 14.0) / 14.0)
  }

  for segment in curve.segments {
    share = segment.end.spot.distance(spot) / 14.0
    if share < room and gap(segment.end.along, along, curve.length) > 18.0 { room = share }
  }

  room
}

fn arrow(diagram: Diagram) -> List<Vector> {
  along = place_for_arrow(diagram)
  (middle, ahead) = (diagram.curve.at(along).spot, diagram.curve.direction_at(along))
  aside = Vector(-ahead.y, ahead.x)
  outline = [(13.0, 0.0), (-10.0, 11.0), (-5.0, 0.0), (-10.0, -11.0)]
  outline.map(((forward, right)) => middle.plus(ahead.times(forward)).plus(aside.times(right)))
}

// The `points` of an SVG polyline or polygon.
pub fn svg_points(spots: [Vector]) -> Text {
  spots.map(spot => "{spot.x.to_fixed(1)},{spot.y.to_fixed(1)}").join(" ")
}
