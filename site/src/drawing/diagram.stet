// A drawing: its control points, the curve through them, and a choice at each crossing.
import ../geometry/curve { Curve }
import ../geometry/meetings { Meeting }
import ../geometry/sheet { Point }
import ../geometry/spline
import ../knot/crossings { Crossing, Crossings }
import ../knot/gauss { Code }

pub const fewest_points = 3

// This bounds the work that a link from someone else can cause.
pub const most_points = 80

pub data Diagram { points: List<Point>, curve: Curve, crossings: Crossings }
  where fewest_points <= points.size <= most_points

// The alternating diagram through these points, with its crossings numbered in travel order.
pub fn Diagram.new(take points: List<Point>) -> Diagram {
  curve = Curve(spline.spans_through(points))
  var crossings = Crossings()
  for index, meeting in meetings.find(curve) {
    crossings.add(Crossing { number: index + 1, meeting, is_first_over: true })
  }

  Diagram { points, curve, crossings }.alternating()
}

pub fn Diagram.meetings(self) -> List<Meeting> { @crossings.all.map(crossing => crossing.meeting) }

pub fn Diagram.in_travel_order(self) -> List<Crossing> {
  @crossings.all.sorted_by(crossing => crossing.meeting.first.along)
}

pub fn Diagram.flipped(take self, numbers: [Int]) -> Diagram {
  for number in numbers { @crossings.flip(number) }
  self
}

pub fn Diagram.mirrored(self) -> Diagram {
  @flipped(@crossings.all.map(crossing => crossing.number))
}

// A curve can go over and under by turns in two ways. This takes the one that needs fewer flips.
pub fn Diagram.alternating(self) -> Diagram {
  var even = List<Int>(), odd = List<Int>()
  for visits in Code(@crossings).visits() {
    if visits.over % 2 == 0 { even.push(visits.number) } else { odd.push(visits.number) }
  }

  @flipped(if odd.size <= even.size { odd } else { even })
}

pub fn Diagram.renumbered(self) -> Diagram {
  var crossings = Crossings()
  for index, crossing in @in_travel_order() {
    crossings.add(Crossing { ..crossing, number: index + 1 })
  }

  Diagram { ..self, crossings }
}
