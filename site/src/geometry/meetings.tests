import ../testing/shapes
import ./sheet { Point }
import ./spline

test "a bow tie crosses itself once, in the middle" {
  points = shapes.bow_tie.reversed()
  [meeting] = find(Curve(spline.spans_through(points))) else panic("there should be one")
  expect meeting.spot().distance(Vector(450.0, 330.0)) < 0.1
  expect (meeting.first.parameter - 0.5).abs() < 0.01
  expect (meeting.second.parameter - 2.5).abs() < 0.01

  // The first strand heads south-east, and the second south-west, which is to its right.
  expect meeting.sine > 0.5
}

test "two strands that cross exactly at their control points meet once" {
  middle = Point(400, 300)
  points = [middle, Point(600, 400), Point(600, 200), middle, Point(200, 400), Point(200, 200)]
  expect find(Curve(spline.spans_through(points))).size == 1
}

test "the sweep finds what trying every pair of segments does" (points: [Point; 6]) {
  curve = Curve(spline.spans_through(points))
  count = curve.segments.size
  var expected = List<Meeting>()
  for earlier in 0..count {
    for later in earlier + 2..min(count, count + earlier - 1) {
      expected.push(intersect(curve.segments[earlier], curve.segments[later]) else continue)
    }
  }

  expect find(curve) == expected.sorted_by(meeting => meeting.first.along)
}

// Gauss noticed this of every closed curve in the plane. A missed or doubled meeting breaks it.
test "an even number of passes lie between the two at a meeting" (points: [Point; 8]) {
  found = find(Curve(spline.spans_through(points)))
  passes = found.map(meeting => meeting.first.along) + found.map(meeting => meeting.second.along)
  for meeting in found {
    expect passes.count(along => meeting.first.along < along < meeting.second.along) % 2 == 0
  }
}

test "no meeting is lost while points that coincide trade their tie breakers" {
  (a, b) = (Point(665, 543), Point(500, 453))
  [from, to] = [Point(498, 142), Point(504, 141)].map(moved => {
    spline.spans_through([a, b, moved, a, b, Point(840, 96), Point(657, 60)])
  }) else panic("there are two")

  found = find(Curve(spline.halfway(from, to)))
  expect found.count(meeting => meeting.spot().distance(a.spot()) < 1.0) == 1
}
