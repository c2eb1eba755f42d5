import ../geometry/shapes
import ../geometry/sheet { Point }
import ./examples { Example }
import ./reading { Reading }
import ./reshape { Rope }

fn expect_clear_numbers(diagram: Diagram) {
  for label in place(diagram) {
    ranked =
      diagram.crossings.all.map(it => (it.meeting.spot().distance(label.spot), it.number)).sorted()
    (distance, number) = ranked[0]
    expect number == label.number and 3.5 < distance < 40.0
    expect ranked[1..].all(((other, _)) => other >= distance + 5.0)
    expect 0.0 < label.spot.x < 900.0 and 0.0 < label.spot.y < 660.0
  }
}

test "a number stays with its own crossing when another comes close" {
  moved = reshape.move_point(Example.square.diagram(), 9, Point(637, 433), Rope {}).diagram
  expect Reading(moved).code is not none
  expect_clear_numbers(moved)
}

test "each number is on the sheet, and plainly beside its own crossing" (seed: u32) {
  for attempt in 0..20 {
    diagram = Diagram(shapes.scattered(u64(Int(seed) * 20 + attempt), 8))
    if Reading(diagram).code is not none { expect_clear_numbers(diagram) }
  }
}

test "a number keeps clear of the sheet's edge" {
  stops = [
    (300, 300), (110, 250), (24, 330), (24, 420), (60, 400), (24, 330), (24, 240), (200, 100),
  ]
  drawn = Diagram(stops.map(((x, y)) => Point(x, y)))
  labels = place(each(drawn, reshape.reversed(drawn)))
  expect labels.size == 1 and labels[0].spot.x > 16.0
}

test "a crossing that's hemmed in on every side still has its number beside it" {
  diagram = Diagram(shapes.scattered(70202661965, 8))
  expect Reading(diagram).code is not none
  expect_clear_numbers(diagram)
}
