// Where the curve crosses itself, before anyone has said which strand is on top.
import ./curve { Curve, Place, Segment }
import ./vector { Vector }

// A traveler reaches `first` before `second`. `sine` is that of the angle between the two strands,
// and is positive if the second one runs toward the first one's right.
pub data Meeting { first: Place, second: Place, sine: F64 }

pub fn Meeting.spot(self) -> Vector { @first.spot }

// Returns the meetings in the order that a traveler first reaches them.
pub fn find(curve: Curve) -> List<Meeting> {
  // Each two segments that cross give a meeting, and nothing else does.
  claim every later in 0..curve.segments.size {
    every earlier in 0..later {
      if meeting_of(curve, earlier, later) is some(meeting) {
        any found in result { identical(found, meeting) }
      }
    }
  }

  claim every found in result {
    any later in 0..curve.segments.size {
      any earlier in 0..later { identical(meeting_of(curve, earlier, later), some(found)) }
    }
  }

  close_pairs(curve, 0.0)
    .filter_map(((earlier, later)) => intersect(curve.segments[earlier], curve.segments[later]))
    .sorted_by(meeting => meeting.first.along)
}

spec fn meeting_of(curve: Curve, earlier: Int, later: Int) -> Meeting? {
  if not are_close(curve, earlier, later, 0.0) { return none }
  intersect(curve.segments[earlier], curve.segments[later])
}

fn intersect(a: Segment, b: Segment) -> Meeting? {
  Meeting {
    first: a.at(try fraction_at_line(a, b)),
    second: b.at(try fraction_at_line(b, a)),
    sine: a.sine_to(b),
  }
}

// How far along a segment it crosses the line through another, if it does. An end that's on the
// line counts as being to its right, so only one of the two segments that share that end crosses
// there.
fn fraction_at_line(segment: Segment, line: Segment) -> F64? {
  start_side = line.step().cross(segment.start.spot.minus(line.start.spot))
  end_side = line.step().cross(segment.end.spot.minus(line.start.spot))
  if (start_side >= 0.0) == (end_side >= 0.0) { return none }
  start_side / (start_side - end_side)
}

data Bounds { index: Int, left: F64, right: F64, top: F64, bottom: F64 }

fn Bounds.new(index: Int, segment: Segment) -> Bounds {
  (a, b) = (segment.start.spot, segment.end.spot)
  Bounds {
    index,
    left: min(a.x, b.x),
    right: max(a.x, b.x),
    top: min(a.y, b.y),
    bottom: max(a.y, b.y),
  }
}

// The two segments aren't joined end to end, and the boxes round them are within `reach`.
pub spec fn are_close(curve: Curve, earlier: Int, later: Int, reach: F64) -> Bool {
  count = curve.segments.size
  if earlier < 0 or later >= count or not (1 < later - earlier < count - 1) { return false }
  (a, b) = (Bounds(earlier, curve.segments[earlier]), Bounds(later, curve.segments[later]))
  a.left <= b.right + reach
    and b.left <= a.right + reach
    and a.top <= b.bottom + reach
    and b.top <= a.bottom + reach
}

// The indexes of each two segments that may be within `reach` of each other, leaving out those that
// are joined end to end. The lower index comes first. This sweeps from left to right, because it
// runs many times in each frame of a drag.
pub fn close_pairs(curve: Curve, reach: F64) -> List<(Int, Int)> {
  claim every (earlier, later) in result { are_close(curve, earlier, later, reach) }
  claim every later in 0..curve.segments.size {
    every earlier in 0..later { is_listed(result, curve, earlier, later, reach) }
  }

  count = curve.segments.size
  boxes = boxes_from_left(curve)
  var pairs = List<(Int, Int)>()
  for position, box in boxes {
    invariant every a in 0..position {
      every b in a + 1..count {
        is_listed(pairs, curve, boxes[a].index, boxes[b].index, reach)
      }
    }

    for next in position + 1..count {
      invariant every (earlier, later) in pairs { are_close(curve, earlier, later, reach) }
      invariant every b in position + 1..next {
        is_listed(pairs, curve, box.index, boxes[b].index, reach)
      }

      other = boxes[next]
      if other.left > box.right + reach {
        // The rest start farther to the right still.
        prove every b in next..count { not (boxes[b].left <= box.right + reach) }
        break
      }

      if not (other.top <= box.bottom + reach and box.top <= other.bottom + reach) { continue }
      (earlier, later) = (min(box.index, other.index), max(box.index, other.index))
      if not (1 < later - earlier < count - 1) { continue }
      if other.left <= box.right + reach and box.left <= other.right + reach {
        pairs.push((earlier, later))
      }
    }
  }

  pairs
}

spec fn is_listed(pairs: [(Int, Int)], curve: Curve, a: Int, b: Int, reach: F64) -> Bool {
  not are_close(curve, min(a, b), max(a, b), reach) or pairs.has((min(a, b), max(a, b)))
}

fn boxes_from_left(curve: Curve) -> List<Bounds> {
  claim result.size == curve.segments.size
  claim every box in result {
    0 <= box.index < result.size and identical(box, Bounds(box.index, curve.segments[box.index]))
  }

  claim every index in 0..result.size {
    any box in result { box.index == index }
  }

  claim every b in 0..result.size {
    every a in 0..b { not (result[b].left < result[a].left) }
  }

  var boxes = List.filled_by(curve.segments.size, index => Bounds(index, curve.segments[index]))
  boxes.sort_by(box => box.left)
  boxes
}
