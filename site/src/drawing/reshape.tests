import ../geometry/vector { Vector }
import ../knot/coloring
import ../knot/gauss { Code }
import ../knot/jones
import ../knot/moves { Move }
import ../testing/knots { flipped_trefoil_gauss }
import ../testing/shapes
import ./link
import ./reading { Reading }

fn code(outcome: Outcome) -> Text? { Reading(outcome.diagram).code?.text() }

fn only(move: Move) -> Events { Events { moves: Set.of([move]) } }

test "a strand that's pulled across another goes over it or under it, as asked" {
  waist = Diagram(shapes.waist(60))
  over = move_point(waist, 2, Point(450, 400), Rope {})
  expect code(over) == "O1- O2+ U2+ U1-" and over.events == only(:poke)
  expect code(move_point(waist, 2, Point(450, 400), Rope { goes_over: false })) == "U1+ U2- O2- O1+"
  expect move_point(over.diagram, 2, Point(450, 270), Rope {}).diagram == waist
}

test "crossings keep their numbers and their choices through a long drag" {
  outcome = move_point(Diagram(shapes.trefoil).flipped([2]), 4, Point(870, 330), Rope {})
  expect code(outcome) == flipped_trefoil_gauss and outcome.events == Events {}
}

test "crossings outlast a stop at an exact triple crossing" {
  start = Diagram(shapes.propeller(-40)).flipped([1])
  expect Code(start.crossings).text() == "U1+ O1+ O2- U2- O3- U3-"
  stopped = move_point(start, 0, Point(450, 330), Rope {})
  expect code(stopped) is none
  expect code(move_point(stopped.diagram, 0, Point(450, 370), Rope {})) == "U3- O2- O1+ O3- U2- U1+"
  expect move_point(start, 0, Point(450, 370), Rope {}).events == only(:slide)
  expect move_point(stopped.diagram, 0, Point(450, 290), Rope {}).diagram.in_travel_order()
    == start.in_travel_order()
}

test "pulling a clasp apart cuts the rope, unless it's solid" {
  clasp = Diagram(shapes.waist(-70))
  apart = move_point(clasp, 2, Point(450, 250), Rope {})
  expect code(apart) == "" and apart.events.has_cut

  held = move_point(clasp, 2, Point(450, 250), Rope { is_solid: true })
  expect held.is_blocked and held.diagram.crossings.all.size == 2
  expect 330 <= held.diagram.points[2].y <= 336
}

fn expect_same_knot(a: Diagram, b: Diagram) {
  (before, after) = (Code(a.crossings), Code(b.crossings))
  expect jones.of(before) == jones.of(after)
  expect (coloring.find(before) is none) == (coloring.find(after) is none)

  // What was tracked is also what's found by starting afresh from the points.
  expect link.parse(link.write(b))?.in_travel_order() == b.in_travel_order()
}

test "no drags of a solid rope change the knot" (drags: [(u8, Point, Bool); 3]) {
  set_time_limit(120s)
  var diagram = Diagram(shapes.trefoil)
  for (which, target, goes_over) in drags {
    diagram = move_point(diagram, which % 6, target, Rope { goes_over, is_solid: true }).diagram
    expect_same_knot(Diagram(shapes.trefoil), diagram)
  }
}

test "a long drag that's reported as Reidemeister moves leaves the same knot" (seed: u64) {
  set_time_limit(120s)
  var diagram = Diagram(shapes.trefoil)
  for index, target in shapes.scattered(seed, 4) {
    outcome = move_point(diagram, index, target, Rope { goes_over: index % 2 == 0 })
    if not outcome.events.has_cut { expect_same_knot(diagram, outcome.diagram) }
    diagram = outcome.diagram
  }
}

test "a point can be added anywhere and taken out again, without disturbing the crossings" {
  start = Diagram(shapes.trefoil).flipped([2])
  place = start.curve.at(start.curve.length * F64(each(1..20)) / 20.3)
  added = insert_point(start, place, Rope {})
  expect code(added) == flipped_trefoil_gauss and added.diagram.points.size == 7
  expect remove_point(added.diagram, index_for(start, place), Rope {}).diagram.in_travel_order()
    == start.in_travel_order()
}

test "a point is refused 5 units from either neighbor, even across the start, and taken at 6" {
  start = Diagram([Point(100, 100), Point(500, 100), Point(300, 400)])
  (parameter, corner) = each((0.01, 0), (0.99, 1), (2.99, 0))
  near = start.points[corner].spot()
  place = start.curve.at_parameter(parameter)
  expect insert_point(
    start,
    Place { ..place, spot: near.plus(Vector(3.0, 4.4)) },
    Rope {},
  ) fails Refusal.crowded
  added = insert_point(start, Place { ..place, spot: near.plus(Vector(0.0, 5.6)) }, Rope {})
  expect added.diagram.points.size == 4
}

test "a solid trefoil is still a trefoil, whichever points are removed" {
  var diagram = Diagram(shapes.trefoil)
  for index in [each(0..6), each(0..5)] {
    outcome = remove_point(diagram, index, Rope { is_solid: true })
    expect outcome.is_blocked == (outcome.diagram == diagram)
    expect_same_knot(diagram, outcome.diagram)
    diagram = outcome.diagram
  }
}

test "moving the start rotates the code, and turning round reverses it" {
  start = Diagram(shapes.trefoil).flipped([2])
  expect Code(starting_at(start, 2).crossings).text() == "O3+ U1+ U2- U3+ O1+ O2-"
  expect Code(reversed(start).crossings).text() == "U3+ U2- U1+ O3+ O2- O1+"
}

test "turning round never changes the picture" (points: [Point; 7], flips: List<Int>) {
  start = Diagram(points.map(point => point)).flipped(flips)
  forward = Reading(start).code else return
  backward = Code(reversed(start).crossings)
  expect backward.passes.map(pass => pass.text())
    == forward.passes.reversed().map(pass => pass.text())
}

test "turning round adds no loop between two points that coincide" {
  twice = Point(71, 71)
  start = Diagram([
    Point(38, 24),
    Point(24, 24),
    Point(52, 38),
    Point(95, 72),
    Point(24, 60),
    twice,
    twice,
  ])
  forward = Code(start.crossings).passes.map(pass => pass.text())
  expect Code(reversed(start).crossings).passes.map(pass => pass.text()) == forward.reversed()
}
