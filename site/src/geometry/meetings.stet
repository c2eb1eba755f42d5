// Where the curve crosses itself, before anyone has said which strand is on top.
import ./curve { Curve, Place, Segment }
import ./vector { Vector }

// A traveler reaches `first` before `second`. `sine` is that of the angle between the two strands,
// and is positive if the second one runs toward the first one's right.
pub data Meeting { first: Place, second: Place, sine: F64 }

pub fn Meeting.spot(self) -> Vector { @first.spot }

// Returns the meetings in the order that a traveler first reaches them.
pub fn find(curve: Curve) -> List<Meeting> {
  close_pairs(curve, 0.0)
    .filter_map(((earlier, later)) => intersect(curve.segments[earlier], curve.segments[later]))
    .sorted_by(meeting => meeting.first.along)
}

fn intersect(a: Segment, b: Segment) -> Meeting? {
  Meeting {
    first: a.at(try fraction_at_line(a, b)),
    second: b.at(try fraction_at_line(b, a)),
    sine: a.sine_to(b),
  }
}

// How far along a segment it crosses the line through another, if it does. An end that's on the
// line counts as being to its right, so only one of the two segments that share that end crosses
// there.
fn fraction_at_line(segment: Segment, line: Segment) -> F64? {
  start_side = line.step().cross(segment.start.spot.minus(line.start.spot))
  end_side = line.step().cross(segment.end.spot.minus(line.start.spot))
  if (start_side >= 0.0) == (end_side >= 0.0) { return none }
  start_side / (start_side - end_side)
}

data Bounds { index: Int, left: F64, right: F64, top: F64, bottom: F64 }

fn Bounds.new(index: Int, segment: Segment) -> Bounds {
  (a, b) = (segment.start.spot, segment.end.spot)
  Bounds {
    index,
    left: min(a.x, b.x),
    right: max(a.x, b.x),
    top: min(a.y, b.y),
    bottom: max(a.y, b.y),
  }
}

// The indexes of each two segments that may be within `reach` of each other, leaving out those that
// are joined end to end. The lower index comes first. This sweeps from left to right, because it
// runs many times in each frame of a drag.
pub fn close_pairs(curve: Curve, reach: F64) -> List<(Int, Int)> {
  count = curve.segments.size
  var boxes = List.filled_by(count, index => Bounds(index, curve.segments[index]))
  boxes.sort_by(box => box.left)

  var pairs = List<(Int, Int)>()
  for position, box in boxes {
    for next in position + 1..count {
      other = boxes[next]
      if other.left > box.right + reach { break }
      if other.top > box.bottom + reach or box.top > other.bottom + reach { continue }
      (earlier, later) = (min(box.index, other.index), max(box.index, other.index))
      if 1 < later - earlier < count - 1 { pairs.push((earlier, later)) }
    }
  }

  pairs
}
