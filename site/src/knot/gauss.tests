import ../geometry/curve { Curve }
import ../geometry/meetings
import ../geometry/spline
import ../testing/shapes

test "a bow tie's code and writhe follow the strand that's on top" {
  meeting = meetings.find(Curve(spline.spans_through(shapes.bow_tie)))[0]
  var crossings = Crossings()
  crossings.add(Crossing { number: 7, meeting, is_first_over: true })

  // North-east over north-west is every textbook's picture of a positive crossing.
  expect Code(crossings).text() == "O7+ U7+" and crossings.writhe() == 1
  crossings.flip(7)
  expect Code(crossings).text() == "U7- O7-" and crossings.writhe() == -1
  expect Code(crossings).visits() == [Visits { number: 7, is_positive: false, over: 1, under: 0 }]
}

expect Code(Crossings()).text() == ""
