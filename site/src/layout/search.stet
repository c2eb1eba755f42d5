// Finds a drawing for a code. The other files in layout/ only propose points, and this one decides.
// None of them uses the clock, chance or trigonometry, so a code always gives the same picture.
import ../drawing/diagram { Diagram }
import ../drawing/labels
import ../drawing/reading { Reading }
import ../geometry/curve { gap }
import ../geometry/meetings
import ../geometry/sheet { Point }
import ../knot/comparison
import ../knot/given { Given }
import ../knot/route { first_passes }
import ./chain { Chain }
import ./fitting { Track }
import ./framing
import ./relaxing

// Every code with no more crossings than this has to be drawn.
pub const always_drawn = 12

// How many faces are tried as the outside, in the hope of a roomier picture.
const most_tries = 3

const plain_loop: List<Point> = [
  Point(450, 70), Point(634, 146), Point(710, 330), Point(634, 514),
  Point(450, 590), Point(266, 514), Point(190, 330), Point(266, 146),
]

// The page would show the given code for this drawing, and print every number.
spec fn is_drawing_of(given: Given, drawn: Diagram) -> Bool {
  Reading(drawn).code is some(code)
    and comparison.is_written_as(code, given.written)
    and code.symbols() == given.route.symbols
    and every label in labels.place(drawn) { label.spot is not none }
}

// Returns none if no clear layout was found.
pub fn diagram_for(given: Given) -> Diagram? {
  claim if result is some(drawn) { is_drawing_of(given, drawn) and drawn.points.size <= 70 }

  if given.route.symbols.is_empty() { return through(plain_loop, given) }
  var best: Diagram? = none, most_room = 0.0
  for tries, outside in chain.outsides(given.route) {
    is_owed = best is none and given.route.crossing_count() <= always_drawn
    if tries >= most_tries and not is_owed { break }
    shape = relaxing.relaxed(Chain(given.route, outside)) else continue
    track = Track(Chain { ..shape, beads: framing.framed(shape.beads) })
    for density in [1.0, 1.3] {
      found = through(track.points(density), given) else continue
      room = roominess(found)
      if room >= 1.0 { return found }
      if room > most_room { (best, most_room) = (found, room) }
    }
  }

  best
}

// The drawing through these points, if it can be given the code.
fn through(take points: List<Point>, given: Given) -> Diagram? {
  claim if result is some(drawn) { is_drawing_of(given, drawn) and drawn.points.size <= 70 }

  if not (diagram.fewest_points <= points.size <= fitting.most_points) { return none }
  symbols = first_passes(given.route.partners).map(pass => given.route.symbols[pass])
  signed = symbols.map(it => if it.is_positive { it.number } else { -it.number })
  drawn = try Diagram.with_signed_numbers(points, signed)
  code = try Reading(drawn).code
  if code.symbols() != given.route.symbols or not comparison.is_match(given.written, code) {
    return none
  }

  if labels.place(drawn).all(label => label.spot is not none) { drawn } else { none }
}

// This is 1 if the crossings are over 40 apart, the strands cross at over 40 degrees, and those
// that run side by side are 18 apart. Otherwise it's the worst share of one of those.
fn roominess(drawn: Diagram) -> F64 {
  (curve, found) = (drawn.curve, drawn.meetings())
  var room = 1.0
  for index, meeting in found {
    room = min(room, meeting.sine.abs() / 0.66)
    for other in found[..index] {
      room = min(room, other.spot().distance(meeting.spot()) / 41.0)
    }
  }

  for (earlier, later) in meetings.close_pairs(curve, 18.0) {
    (a, b) = (curve.segments[earlier], curve.segments[later])
    if a.sine_to(b).abs() > 0.26 or gap(a.end.along, b.end.along, curve.length) < 54.0 { continue }
    room = min(room, b.nearest(a.end.spot).spot.distance(a.end.spot) / 18.0)
  }

  room
}
