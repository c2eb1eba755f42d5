// Which drawings get a code, as README.md gives it. Only proofs use this. It spells out its own
// numbers, so that a slip in those of flaws.stet can't change it too.
import ./curve { Curve, Place, Segment, gap }
import ./meetings { Meeting }

pub spec fn is_legible(curve: Curve, found: [Meeting]) -> Bool {
  not (curve.length < 50.0)
    and are_clear(curve, found)
    and not has_touching_strands(curve)
    and not has_unclear_start(curve, found)
}

pub spec fn are_clear(curve: Curve, found: [Meeting]) -> Bool {
  every later, meeting in found { is_clear(curve, meeting, found[..later]) }
}

// The crossing isn't at a glancing angle, on top of another, the end of a pinched loop, or grazed
// by a third strand.
pub spec fn is_clear(curve: Curve, meeting: Meeting, earlier: [Meeting]) -> Bool {
  meeting.sine.abs() >= 0.26
    and (every other in earlier { other.spot().distance(meeting.spot()) >= 18.0 })
    and not (gap(meeting.first.along, meeting.second.along, curve.length) < 50.0)
    and not is_grazed(curve, meeting.first, meeting.second)
}

pub spec fn has_touching_strands(curve: Curve) -> Bool {
  any later in 0..curve.segments.size {
    any earlier in 0..later { touch(curve, earlier, later) }
  }
}

pub spec fn touch(curve: Curve, earlier: Int, later: Int) -> Bool {
  meetings.are_close(curve, earlier, later, 9.0)
    and (end_touches(curve, earlier, curve.segments[later])
      or end_touches(curve, later, curve.segments[earlier]))
}

// The corner at a segment's end is within 9 of another strand, and is within 15 degrees of parallel
// to it at some point in its turn.
pub spec fn end_touches(curve: Curve, index: Int, other: Segment) -> Bool {
  require 0 <= index < curve.segments.size

  corner = curve.segments[index].end
  nearest = other.nearest(corner.spot)
  before = curve.segments[index].sine_to(other)
  after = curve.segments[(index + 1) % curve.segments.size].sine_to(other)
  is_apart = corner.spot.distance(nearest.spot) >= 9.0
  is_same_strand = gap(corner.along, nearest.along, curve.length) < 27.0
  is_steep = min(before.abs(), after.abs()) >= 0.26 and before * after > 0.0
  not (is_apart or is_same_strand or is_steep)
}

pub spec fn has_unclear_start(curve: Curve, found: [Meeting]) -> Bool {
  start = curve.start()
  is_grazed(curve, start, start)
    or any meeting in found { meeting.spot().distance(start.spot) < 12.0 }
}

// A strand comes within 12 of `first`, and isn't the one that it or `second` is on.
pub spec fn is_grazed(curve: Curve, first: Place, second: Place) -> Bool {
  any segment in curve.segments {
    place = segment.nearest(first.spot)
    is_out_of_reach =
      segment.start.spot.distance(first.spot) > 12.0 + (segment.end.along - segment.start.along)
    is_same_strand = min(
      gap(place.along, first.along, curve.length),
      gap(place.along, second.along, curve.length),
    ) < 36.0
    place.spot.distance(first.spot) < 12.0 and not (is_out_of_reach or is_same_strand)
  }
}
