// The shapes that make up a picture of a diagram. The page and the exported files all draw these.
import ../geometry/curve { wrap }
import ../geometry/vector { Vector }
import ../knot/coloring { Color, Coloring }
import ../knot/gauss { Code, Pass }
import ./diagram { Diagram }
import ./labels { Label }

pub const rope_width = 7.0

// A piece of rope from one underpass to the next.
pub data Arc { spots: List<Vector>, color: Color? }

// The code is read from `start`, in the direction of the arrow, which is a polygon.
pub data Figure { arcs: List<Arc>, labels: List<Label>, start: Vector, arrow: List<Vector> }

pub fn Figure.new(diagram: Diagram, coloring: Coloring?) -> Figure {
  Figure {
    arcs: arcs(diagram, coloring),
    labels: labels.place(diagram),
    start: diagram.curve.at(0.0).spot,
    arrow: arrow(diagram),
  }
}

// The break in the rope at an underpass, and the color that follows it.
data Break { from: F64, to: F64, color: Color? }

fn arcs(diagram: Diagram, coloring: Coloring?) -> List<Arc> {
  curve = diagram.curve
  all = breaks(diagram, coloring)
  if all.is_empty() {
    return [Arc { spots: curve.between(0.0, curve.length), color: none }]
  }

  List.filled_by(all.size, i => {
    end = all.get(i + 1)?.from else (all[0].from + curve.length)
    Arc { spots: curve.between(all[i].to, end), color: all[i].color }
  })
}

// A break is longer at a glancing crossing, but never so long that it swallows the next pass.
fn breaks(diagram: Diagram, coloring: Coloring?) -> List<Break> {
  passes = Code(diagram.crossings).passes
  sines = Map.of(diagram.crossings.all, crossing => (crossing.number, crossing.meeting.sine.abs()))
  (count, lap) = (passes.size, diagram.curve.length)
  var found = List<Break>()
  for index, pass in passes {
    if pass.is_over { continue }
    reach = (rope_width + 5.0) / max(sines[pass.number], 0.3)
    behind = wrap(pass.along - passes[(index + count - 1) % count].along, lap)
    ahead = wrap(passes[(index + 1) % count].along - pass.along, lap)
    found.push(Break {
      from: pass.along - min(reach, 0.48 * behind),
      to: pass.along + min(reach, 0.48 * ahead),
      color: coloring.map(it => it.colors[index]),
    })
  }

  found
}

// The arrow comes soon after the start, but not where it would hide a crossing.
fn arrow(diagram: Diagram) -> List<Vector> {
  along = List.filled_by(12, i => 45.0 + 10.0 * F64(i)).first_where(choice => {
    spot = diagram.curve.at(choice).spot
    diagram.crossings.all.all(crossing => crossing.meeting.spot().distance(spot) > 28.0)
  }) else 45.0

  (middle, ahead) = (diagram.curve.at(along).spot, diagram.curve.direction_at(along))
  aside = Vector(-ahead.y, ahead.x)
  outline = [(13.0, 0.0), (-10.0, 11.0), (-5.0, 0.0), (-10.0, -11.0)]
  outline.map(((forward, right)) => middle.plus(ahead.times(forward)).plus(aside.times(right)))
}

// The `points` of an SVG polyline or polygon.
pub fn svg_points(spots: [Vector]) -> Text {
  spots.map(spot => "{spot.x.to_fixed(1)},{spot.y.to_fixed(1)}").join(" ")
}
