// The places where a drawing can't be read. An exact tangency is too rare to be worth testing for,
// so these are the places that look like one at the width that the rope is drawn.
import ./curve { Curve, Place, Segment, gap }
import ./legibility
import ./meetings { Meeting }
import ./vector { Vector }

// Strands touch if their middles are nearer than this.
const clearance = 9.0

// Strands are parallel if they're within 15 degrees of it.
const least_sine = 0.26

const room_round_crossing = 12.0
const least_crossing_distance = 18.0
const shortest_loop = 50.0

pub table Kind | label: Str        | advice: Str {
  tangency     | "Tangency"        | "Pull the two strands apart, or push them right across each other."
  triple       | "Triple crossing" | "Move one of the three strands aside."
  pinch        | "Pinched loop"    | "Open the loop up, or pull it straight."
  start        | "Unclear start"   | "Move the first point clear of the other strand, or start at another point."
}

pub data Flaw { kind: Kind, spot: Vector }

pub fn find(curve: Curve, found: [Meeting]) -> List<Flaw> {
  claim result.is_empty() == legibility.is_legible(curve, found)

  var flaws = List<Flaw>()
  if curve.length < shortest_loop { flaws.push(Flaw { kind: :pinch, spot: curve.start().spot }) }
  note_crossings(edit flaws, curve, found)
  note_touches(edit flaws, curve)
  note(edit flaws, unclear_start(curve, found))
  flaws
}

fn note_crossings(edit flaws: List<Flaw>, curve: Curve, found: [Meeting]) {
  claim flaws.is_empty() == (old flaws.is_empty() and legibility.are_clear(curve, found))

  for later, meeting in found { note_crossing(edit flaws, curve, meeting, found[..later]) }
}

fn note_crossing(edit flaws: List<Flaw>, curve: Curve, meeting: Meeting, earlier: [Meeting]) {
  claim flaws.is_empty() == (old flaws.is_empty() and legibility.is_clear(curve, meeting, earlier))

  for other in earlier { note(edit flaws, crowding(other, meeting, curve.length)) }
  note(edit flaws, flaw_at(meeting, curve.length))
  note(edit flaws, third_strand(meeting, curve))
}

// One mark is enough for each place.
fn note(edit flaws: List<Flaw>, found: Flaw?) {
  claim flaws.is_empty() == (old flaws.is_empty() and found is none)

  flaw = found else return
  if flaws.all(other => other.spot.distance(flaw.spot) > 60.0) { flaws.push(flaw) }
}

fn flaw_at(meeting: Meeting, lap: F64) -> Flaw? {
  if gap(meeting.first.along, meeting.second.along, lap) < shortest_loop {
    return Flaw { kind: :pinch, spot: meeting.spot() }
  }

  if meeting.sine.abs() >= least_sine { return none }
  Flaw { kind: :tangency, spot: meeting.spot() }
}

// Two crossings in one place are a tangency if they're on the same two strands. Otherwise there's a
// third strand there.
fn crowding(a: Meeting, b: Meeting, lap: F64) -> Flaw? {
  if a.spot().distance(b.spot()) >= least_crossing_distance { return none }
  has_two_strands = [a.first, a.second].all(place => is_on_strand(place, b.first, b.second, lap))
  Flaw {
    kind: if has_two_strands { :tangency } else { :triple },
    spot: a.spot().toward(b.spot(), 0.5),
  }
}

// At glancing angles, three strands can overlap although their crossings are well apart.
fn third_strand(meeting: Meeting, curve: Curve) -> Flaw? {
  if not has_other_strand(curve, meeting.first, meeting.second) { return none }
  Flaw { kind: :triple, spot: meeting.spot() }
}

// If the starting dot lies on two strands, the picture doesn't say which pass comes first.
fn unclear_start(curve: Curve, found: [Meeting]) -> Flaw? {
  claim (result is not none) == legibility.has_unclear_start(curve, found)

  start = curve.start()
  is_on_crossing = found.any(meeting => meeting.spot().distance(start.spot) < room_round_crossing)
  if not is_on_crossing and not has_other_strand(curve, start, start) { return none }
  Flaw { kind: :start, spot: start.spot }
}

// Whether a strand comes close to `first`, other than those that it and `second` are on.
fn has_other_strand(curve: Curve, first: Place, second: Place) -> Bool {
  claim result == legibility.is_grazed(curve, first, second)

  for segment in curve.segments {
    length = segment.end.along - segment.start.along
    if segment.start.spot.distance(first.spot) > room_round_crossing + length { continue }
    place = segment.nearest(first.spot)
    is_close = place.spot.distance(first.spot) < room_round_crossing
    if is_close and not is_on_strand(place, first, second, curve.length) { return true }
  }

  false
}

fn is_on_strand(place: Place, first: Place, second: Place, lap: F64) -> Bool {
  nearest = min(gap(place.along, first.along, lap), gap(place.along, second.along, lap))
  nearest < 2.0 * least_crossing_distance
}

// The places where two strands run side by side and touch, whether or not they cross.
fn note_touches(edit flaws: List<Flaw>, curve: Curve) {
  claim flaws.is_empty() == (old flaws.is_empty() and not legibility.has_touching_strands(curve))

  pairs = meetings.close_pairs(curve, clearance)
  for done, (a, b) in pairs {
    invariant flaws.is_empty()
      == (old flaws.is_empty()
        and every (earlier, later) in pairs[..done] { not legibility.touch(curve, earlier, later) })

    spot =
      touch_at_corner(curve, a, curve.segments[b]) else touch_at_corner(curve, b, curve.segments[a])
    note(edit flaws, Flaw { kind: :tangency, spot: spot else continue })
  }
}

fn touch_at_corner(curve: Curve, index: Int, other: Segment) -> Vector? {
  proved require 0 <= index < curve.segments.size
  claim (result is not none) == legibility.end_touches(curve, index, other)

  (arriving, leaving) = (curve.segments[index], curve.segments[(index + 1) % curve.segments.size])
  corner = arriving.end
  nearest = other.nearest(corner.spot)
  if corner.spot.distance(nearest.spot) >= clearance { return none }
  if gap(corner.along, nearest.along, curve.length) < 3.0 * clearance { return none }

  // A sharp corner can turn past parallel without either of its segments being so.
  (before, after) = (arriving.sine_to(other), leaving.sine_to(other))
  if min(before.abs(), after.abs()) >= least_sine and before * after > 0.0 { return none }
  corner.spot.toward(nearest.spot, 0.5)
}
