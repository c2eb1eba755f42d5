// Which part of a diagram someone is pointing at, give or take `reach`.
import ../geometry/curve { Place }
import ../geometry/vector { Vector }
import ./diagram { Diagram }

pub type Part = point(index: Int) | crossing(number: Int) | rope(Place) | nothing

// A crossing can't be dragged, so a drag that starts on one takes hold of the rope there.
pub fn to_drag(diagram: Diagram, spot: Vector, reach: F64) -> Part {
  (distance, index) = nearest_point(diagram, spot)
  if distance <= reach { return :point(index) }

  // The lower strand isn't drawn at a crossing, so it's the upper one that's meant.
  on_top =
    diagram.crossings.all.first_where(crossing => crossing.meeting.spot().distance(spot) < 10.0)
  place = on_top?.over() else diagram.curve.nearest(spot)
  if place.spot.distance(spot) <= reach { :rope(place) } else { :nothing }
}

// A crossing wins over a point that's about as near, so that one beneath a point can be clicked.
pub fn to_click(diagram: Diagram, spot: Vector, reach: F64) -> Part {
  nearest = diagram.crossings.all.map(it => (it.meeting.spot().distance(spot), it.number)).min()
  limit = min(reach, nearest_point(diagram, spot).0 + 6.0)
  if nearest is some((distance, number)) and distance <= limit { return :crossing(number) }
  to_drag(diagram, spot, reach)
}

fn nearest_point(diagram: Diagram, spot: Vector) -> (F64, Int) {
  distances =
    List.filled_by(diagram.points.size, i => (diagram.points[i].spot().distance(spot), Int(i)))
  distances.min() else panic("a diagram has points")
}
