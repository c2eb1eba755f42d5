import ../knot/crossings { Crossing }
import ../testing/shapes
import ./reading { Reading }

test "a loop with no crossings is one closed arc" {
  [arc] = Figure(Diagram(shapes.waist(100)), none).arcs else panic("there should be one")
  expect arc.spots.first() == arc.spots.last() and arc.spots.size > 100
}

// Follows the drawn arcs as a reader would, and writes down which crossings they run over or stop
// at.
fn read_picture(figure: Figure, diagram: Diagram) -> List<(Int, Bool)> {
  var seen = List<(Int, Bool)>()
  for index, arc in figure.arcs {
    for spot in arc.spots {
      crossing = nearest_crossing(diagram, spot)
      if crossing.meeting.spot().distance(spot) < 8.0 and seen.last() != (crossing.number, true) {
        seen.push((crossing.number, true))
      }
    }

    resumed = figure.arcs[(index + 1) % figure.arcs.size].spots[0]
    seen.push(
      (nearest_crossing(diagram, arc.spots[arc.spots.size - 1].toward(resumed, 0.5)).number, false)
    )
  }

  seen
}

test "a drawing that has a code is a picture of that code" (seed: u32, flips: List<Int>) {
  for attempt in 0..20 {
    diagram = Diagram(shapes.scattered(u64(Int(seed) * 20 + attempt), 7)).flipped(flips)
    code = Reading(diagram).code else continue
    first_under = code.passes.find_where(pass => not pass.is_over) else continue
    written = code.passes.map(pass => (pass.number, pass.is_over))
    expect read_picture(Figure(diagram, none), diagram)
      == written[first_under + 1..] + written[..first_under + 1]
  }
}

test "the trefoil's arcs have a color each, and the one at the start is blue" {
  trefoil = Diagram(shapes.trefoil)
  figure = Figure(trefoil, Reading(trefoil).coloring)
  expect figure.arcs.filter_map(arc => arc.color) == [:red, :gold, :blue]
  for label in figure.labels {
    expect label.spot.map(spot => nearest_crossing(trefoil, spot).number) == label.number
  }
}

fn nearest_crossing(diagram: Diagram, spot: Vector) -> Crossing {
  diagram.crossings.all.min_by(crossing => crossing.meeting.spot().distance(spot))
    else panic("there are none")
}

test "the arrow points the way that the code is read" {
  // This loop starts at its far left, and heads up the sheet.
  figure = Figure(Diagram(shapes.waist(100)), none)
  (tip, notch) = (figure.arrow[0], figure.arrow[2])
  expect tip.y < notch.y < figure.start.y
}
