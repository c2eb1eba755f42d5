// A drawing: its control points, the curve through them, and a choice at each crossing.
import ../geometry/curve { Curve }
import ../geometry/meetings { Meeting }
import ../geometry/sheet { Point }
import ../geometry/spline
import ../knot/crossings { Crossing, Crossings }
import ../knot/gauss { Code }

pub const fewest_points = 3

// This bounds the work that a link from someone else can cause.
pub const most_points = 80

pub type Diagram {
  pub readonly points: List<Point>,
  pub readonly curve: Curve,
  pub readonly crossings: Crossings,
} where fewest_points <= points.size <= most_points
  // However it was edited, its curve is the one through its points, and it has one crossing for
  // each of that curve's meetings.
  claim identical(@curve, Curve(spline.spans_through(@points)))
  claim @crossings.are_those_of(@curve)

// The alternating diagram through these points, with its crossings numbered in travel order.
pub fn Diagram.new(take points: List<Point>) -> Diagram {
  curve = Curve(spline.spans_through(points))
  var crossings = Crossings()
  found = meetings.find(curve)
  for index, meeting in found {
    invariant identical(crossings.meetings(), found[..index])

    crossings.add(Crossing { number: index + 1, meeting, is_first_over: true })
  }

  Diagram { points, curve, crossings }.alternating()
}

// `signed` has each crossing's number in travel order, with its sign. This returns none if there
// isn't one for each crossing of the curve, or if one is zero or is there twice.
pub fn Diagram.with_signed_numbers(take points: List<Point>, signed: [Int]) -> Diagram? {
  claim if result is some(made) { made.points == points }

  plain = Diagram(points)
  if signed.size != plain.crossings.all.size { return none }
  var crossings = Crossings()
  ordered = plain.in_travel_order()
  for index, crossing in ordered {
    invariant identical(crossings.meetings(), ordered[..index].map(done => done.meeting))

    number = signed[index]
    if number == 0 or crossings.has(number.abs()) { return none }
    crossings.add(Crossing.with_sign(number.abs(), crossing.meeting, number > 0))
  }

  Diagram.from_parts(plain.points, plain.curve, crossings)
}

pub fn Diagram.from_parts(
  take points: List<Point>,
  take curve: Curve,
  take crossings: Crossings,
) -> Diagram {
  proved require identical(curve, Curve(spline.spans_through(points)))
  proved require crossings.are_those_of(curve)

  Diagram { points, curve, crossings }
}

pub fn Diagram.meetings(self) -> List<Meeting> {
  claim is_permutation(result, meetings.find(@curve))

  @crossings.all.map(crossing => crossing.meeting)
}

// The crossings as a traveler first reaches them. They keep their numbers.
pub fn Diagram.in_travel_order(self) -> List<Crossing> {
  claim is_permutation(result.map(crossing => crossing.meeting), @crossings.meetings())

  @crossings.all.sorted_by(crossing => crossing.meeting.first.along)
}

pub fn Diagram.flipped(take self, numbers: [Int]) -> Diagram {
  for number in numbers { @crossings.flip(number) }
  self
}

pub fn Diagram.mirrored(self) -> Diagram {
  @flipped(@crossings.all.map(crossing => crossing.number))
}

// A curve can go over and under by turns in two ways. This takes the one that needs fewer flips.
pub fn Diagram.alternating(self) -> Diagram {
  var even = List<Int>(), odd = List<Int>()
  for visits in Code(@crossings).visits() {
    if visits.over % 2 == 0 { even.push(visits.number) } else { odd.push(visits.number) }
  }

  @flipped(if odd.size <= even.size { odd } else { even })
}

pub fn Diagram.renumbered(self) -> Diagram {
  var crossings = Crossings()
  for index, crossing in @in_travel_order() {
    crossings.add(Crossing { ..crossing, number: index + 1 })
  }

  Diagram { ..self, crossings }
}
