// Where the crossings' numbers are printed.
import ../geometry/curve { Curve }
import ../geometry/meetings { Meeting }
import ../geometry/sheet
import ../geometry/vector { Vector }
import ../knot/crossings { Crossing }
import ./diagram { Diagram }

const label_room = 16.0

pub data Label { key number: Int, spot: Vector }

// Each number goes in the first corner of its crossing that has room, or else in the roomiest.
pub fn place(diagram: Diagram) -> List<Label> {
  // Each crossing gets one number, which is either right on it or nearer to it than to any other.
  claim result.size == diagram.crossings.all.size
  claim every i, own in diagram.in_travel_order() {
    result[i].number == own.number and belongs_to(own, result[i].spot, diagram.crossings.all)
  }

  // No number hides a crossing, whether or not it's its own.
  claim every label in result {
    every crossing in diagram.crossings.all { crossing.meeting.spot().distance(label.spot) > 12.0 }
  }

  all = diagram.in_travel_order()
  var placed = List<Label>()
  for index, crossing in all {
    invariant placed.size == index
    invariant every i, label in placed {
      label.number == all[i].number and belongs_to(all[i], label.spot, all)
    }

    choices = corners(diagram.curve, crossing.meeting).filter_map(it => drawn_in(it, crossing, all))
    spot = roomiest(choices, diagram.curve, placed)
    placed.push(Label { number: crossing.number, spot: spot else crossing.meeting.spot() })
  }

  placed
}

spec fn belongs_to(own: Crossing, spot: Vector, all: [Crossing]) -> Bool {
  identical(spot, own.meeting.spot()) or every other in all {
    other.number == own.number
      or other.meeting.spot().distance(spot) >= own.meeting.spot().distance(spot) * 1.5 + 5.0
  }
}

// Brings a spot toward its crossing until it can't be taken for another's. In a drawing with a
// code, crossings are 18 apart, so 5 away is always near enough.
fn drawn_in(corner: Vector, own: Crossing, all: [Crossing]) -> Vector? {
  claim if result is some(spot) { belongs_to(own, spot, all) }

  innermost = own.meeting.spot().toward(corner, 5.0 / own.meeting.spot().distance(corner))
  for tenths in 0..=10 {
    spot = corner.toward(innermost, F64(tenths) / 10.0)
    if is_beside(spot, own, all) { return spot }
  }

  none
}

// Every other crossing has to be well farther off, since the eye can't place one exactly in its
// gap.
fn is_beside(spot: Vector, own: Crossing, all: [Crossing]) -> Bool {
  limit = own.meeting.spot().distance(spot) * 1.5 + 5.0
  all.all(other => other.number == own.number or other.meeting.spot().distance(spot) >= limit)
}

fn roomiest(choices: [Vector], curve: Curve, placed: [Label]) -> Vector? {
  claim if result is some(spot) {
    any choice in choices { identical(choice, spot) }
  }

  var best: Vector? = none, most = 0.0
  for choice in choices {
    room = room_at(choice, curve, placed)
    if room == label_room { return choice }
    if best is none or room > most { (best, most) = (choice, room) }
  }

  best
}

fn room_at(spot: Vector, curve: Curve, placed: [Label]) -> F64 {
  var room = min(label_room, sheet.distance_to_edge(spot))
  for segment in curve.segments { room = min(room, segment.end.spot.distance(spot)) }
  for label in placed {
    room = min(room, label.spot.distance(spot) - label_room / 2.0)
  }

  room
}

// A spot in each of a crossing's four corners, which is farther out in a narrow one.
fn corners(curve: Curve, meeting: Meeting) -> List<Vector> {
  (first, second) =
    (curve.direction_at(meeting.first.along), curve.direction_at(meeting.second.along))
  var found = List<Vector>()
  for bisector in [first.plus(second).unit(), first.minus(second).unit()] {
    opening = bisector.cross(first).abs()
    offset = bisector.times((label_room + 3.0) / max(opening, 0.5))
    found.extend([meeting.spot().plus(offset), meeting.spot().minus(offset)])
  }

  found
}
