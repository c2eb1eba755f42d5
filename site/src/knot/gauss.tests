import ../geometry/curve { Curve }
import ../geometry/meetings
import ../geometry/spline
import ../testing/knots { code_of, text_of }
import ../testing/shapes

test "a bow tie's code and writhe follow the strand that's on top" {
  meeting = meetings.find(Curve(spline.spans_through(shapes.bow_tie)))[0]
  var crossings = Crossings()
  crossings.add(Crossing { number: 7, meeting, is_first_over: true })

  // North-east over north-west is every textbook's picture of a positive crossing.
  expect Code(crossings).text() == "O7+ U7+" and crossings.writhe() == 1
  crossings.flip(7)
  expect Code(crossings).text() == "U7- O7-" and crossings.writhe() == -1
  expect Code(crossings).visits() == [Visits { number: 7, is_positive: false, over: 1, under: 0 }]
}

expect Code(Crossings()).text() == ""

test "renumbering changes only the numbers, and counts each crossing at its first pass" {
  symbols = code_of("U7- O2+ U30+ O7- U4- O30+ U2+ O4-").symbols()
  expect text_of(renumbered(symbols)) == "U1- O2+ U3+ O1- U4- O3+ U2+ O4-"
  expect renumbered([]) == []
}
