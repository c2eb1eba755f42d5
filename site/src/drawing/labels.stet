// Where the crossings' numbers are printed.
import ../geometry/curve { Curve }
import ../geometry/meetings { Meeting }
import ../geometry/sheet
import ../geometry/vector { Vector }
import ../knot/crossings { Crossing }
import ./diagram { Diagram }

const label_room = 16.0

// A number whose middle is this near a crossing hides which strand is on top.
const covering_distance = 12.0

// This leaves some to spare, since the files round a number's place, and fonts center it unalike.
const innermost_distance = covering_distance + 0.5

// Steps from a crossing to the innermost spots all round it, 5 degrees apart.
const ring: List<Vector> = List.filled_by(72, index => {
  angle = F64(index * 5).to_radians()
  Vector(angle.cos(), angle.sin()).times(innermost_distance)
})

// A number that has no room has no spot, and is left off the picture.
pub data Label { key number: Int, spot: Vector? }

// Each number goes in the first corner of its crossing that has room, or else in the roomiest. If
// no corner will do, it goes anywhere round the crossing that will.
pub fn place(diagram: Diagram) -> List<Label> {
  // Each crossing gets one label, and a number that's printed is nearer to it than to any other.
  claim result.size == diagram.crossings.all.size
  claim every i, own in diagram.in_travel_order() {
    result[i].number == own.number
      and if result[i].spot is some(spot) { belongs_to(own, spot, diagram.crossings.all) }
  }

  // No number hides a crossing, whether or not it's its own.
  claim every label in result {
    if label.spot is some(spot) { is_clear(spot, diagram.crossings.all) }
  }

  all = diagram.in_travel_order()
  var placed = List<Label>()
  for index, crossing in all {
    invariant placed.size == index
    invariant every i, label in placed {
      label.number == all[i].number
        and if label.spot is some(spot) { belongs_to(all[i], spot, all) and is_clear(spot, all) }
    }

    spot = roomiest(choices_for(crossing, diagram.curve, all), diagram.curve, placed)
    placed.push(Label { number: crossing.number, spot })
  }

  placed
}

spec fn belongs_to(own: Crossing, spot: Vector, all: [Crossing]) -> Bool {
  every other in all {
    other.number == own.number
      or other.meeting.spot().distance(spot) >= own.meeting.spot().distance(spot) * 1.5 + 5.0
  }
}

spec fn is_clear(spot: Vector, all: [Crossing]) -> Bool {
  every crossing in all { crossing.meeting.spot().distance(spot) > 12.0 }
}

// A spot that fits still does when it's brought straight in to the ring. So if there's no room on
// the ring, there's none farther out.
fn choices_for(own: Crossing, curve: Curve, all: [Crossing]) -> List<Vector> {
  claim every spot in result { belongs_to(own, spot, all) and is_clear(spot, all) }

  in_corners = corners(curve, own.meeting).filter_map(corner => drawn_in(corner, own, all))
  if not in_corners.is_empty() { return in_corners }

  // The neighbors alone rule out most spots, which is quicker in a large drawing.
  middle = own.meeting.spot()
  neighbors = all.filter(other => other.meeting.spot().distance(middle) < 2.0 * innermost_distance)
  ring.map(step => middle.plus(step)).filter(it => fits(it, own, neighbors) and fits(it, own, all))
}

// Brings a spot toward its crossing until it can't be taken for another's.
fn drawn_in(corner: Vector, own: Crossing, all: [Crossing]) -> Vector? {
  claim if result is some(spot) { belongs_to(own, spot, all) and is_clear(spot, all) }

  middle = own.meeting.spot()
  innermost = middle.toward(corner, innermost_distance / middle.distance(corner))
  for tenths in 0..=10 {
    spot = corner.toward(innermost, F64(tenths) / 10.0)
    if fits(spot, own, all) { return spot }
  }

  none
}

// Every other crossing has to be well farther off, since the eye can't place one exactly in its
// gap.
fn fits(spot: Vector, own: Crossing, all: [Crossing]) -> Bool {
  limit = own.meeting.spot().distance(spot) * 1.5 + 5.0
  sheet.distance_to_edge(spot) > 0.0 and all.all(other => {
    distance = other.meeting.spot().distance(spot)
    distance > covering_distance and (other.number == own.number or distance >= limit)
  })
}

fn roomiest(choices: [Vector], curve: Curve, placed: [Label]) -> Vector? {
  claim if result is some(spot) {
    any choice in choices { identical(choice, spot) }
  }

  var best: Vector? = none, most = 0.0
  for choice in choices {
    room = room_at(choice, curve, placed)
    if room == label_room { return choice }
    if best is none or room > most { (best, most) = (choice, room) }
  }

  best
}

fn room_at(spot: Vector, curve: Curve, placed: [Label]) -> F64 {
  var room = min(label_room, sheet.distance_to_edge(spot))
  for segment in curve.segments { room = min(room, segment.end.spot.distance(spot)) }
  for label in placed {
    if label.spot is some(taken) { room = min(room, taken.distance(spot) - label_room / 2.0) }
  }

  room
}

// A spot in each of a crossing's four corners, which is farther out in a narrow one.
fn corners(curve: Curve, meeting: Meeting) -> List<Vector> {
  (first, second) =
    (curve.direction_at(meeting.first.along), curve.direction_at(meeting.second.along))
  var found = List<Vector>()
  for bisector in [first.plus(second).unit(), first.minus(second).unit()] {
    opening = bisector.cross(first).abs()
    offset = bisector.times((label_room + 3.0) / max(opening, 0.5))
    found.extend([meeting.spot().plus(offset), meeting.spot().minus(offset)])
  }

  found
}
