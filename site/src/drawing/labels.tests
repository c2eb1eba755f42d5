import ../geometry/sheet { Point }
import ../testing/shapes
import ./examples { Example }
import ./reading { Reading }
import ./reshape { Rope }

// A slow search of a fine grid for a place that would do, with a unit to spare.
fn has_place(own: Crossing, diagram: Diagram) -> Bool {
  others = diagram.crossings.all.filter(it => it.number != own.number).map(it => it.meeting.spot())
  for across in -40..=40 {
    for down in -40..=40 {
      spot = own.meeting.spot().plus(Vector(F64(across), F64(down)))
      distance = F64(across).hypot(F64(down))
      if distance >= 13.0
          and 1.0 < spot.x < 899.0
          and 1.0 < spot.y < 659.0
          and others.all(other => other.distance(spot) >= distance * 1.5 + 6.0) {
        return true
      }
    }
  }

  false
}

fn expect_clear_numbers(diagram: Diagram) {
  for index, label in place(diagram) {
    spot = label.spot else {
      expect not has_place(diagram.in_travel_order()[index], diagram)
      continue
    }

    ranked = diagram.crossings.all.map(it => (it.meeting.spot().distance(spot), it.number)).sorted()
    (distance, number) = ranked[0]
    expect number == label.number and 12.4 < distance < 40.0
    expect ranked[1..].all(((other, _)) => other >= distance + 5.0)
    expect 0.0 < spot.x < 900.0 and 0.0 < spot.y < 660.0
  }
}

fn left_off(diagram: Diagram) -> List<Int> {
  place(diagram).filter(label => label.spot is none).map(label => label.number)
}

test "each example shows every number" { expect left_off(each(Example.all).diagram()) == [] }

test "a number stays with its own crossing when another comes close" {
  moved = reshape.move_point(Example.square.diagram(), 9, Point(637, 433), Rope {}).diagram
  expect Reading(moved).code is not none and left_off(moved) == []
  expect_clear_numbers(moved)
}

test "each number is on the sheet and plainly beside its own crossing, if there's room" (
  seed: u32,
) {
  for attempt in 0..20 {
    expect_clear_numbers(Diagram(shapes.scattered(u64(Int(seed) * 20 + attempt), 8)))
  }
}

test "a number keeps clear of the sheet's edge" {
  stops = [
    (300, 300), (110, 250), (24, 330), (24, 420), (60, 400), (24, 330), (24, 240), (200, 100),
  ]
  drawn = Diagram(stops.map(((x, y)) => Point(x, y)))
  labels = place(each(drawn, reshape.reversed(drawn)))
  expect labels.size == 1 and labels[0].spot is some(spot) and spot.x > 16.0
}

test "a crossing that's hemmed in on every side has its number beside it or not at all" {
  diagram = Diagram(shapes.scattered(70202661965, 8))
  expect Reading(diagram).code is not none
  expect_clear_numbers(diagram)
}
