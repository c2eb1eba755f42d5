import ../knot/moves { Move }
import ../testing/shapes
import ./diagram { Diagram }
import ./reshape { Outcome }
import ./tracking { Events }

test "each message gives way to those that matter more" {
  (trefoil, solid) = (Draft(Diagram(shapes.trefoil)), Rope { is_solid: true })
  poked = Outcome { diagram: trefoil.diagram, events: Events { moves: Set.of([Move.poke]) } }
  cut = Outcome { ..poked, events: Events { ..poked.events, has_cut: true } }
  tangent = trefoil.edited(Outcome { ..cut, diagram: Diagram(shapes.waist(0)), is_blocked: true })
  untied = trefoil.edited(Outcome { ..cut, diagram: Diagram(shapes.waist(50)), is_blocked: true })
  expect most_pressing(trefoil, solid, false) is :hint
  expect most_pressing(trefoil.edited(poked), solid, false) is :same_knot
  expect most_pressing(trefoil.edited(cut), solid, false) is :cut
  expect most_pressing(tangent, Rope {}, false) is :unreadable(_)
  expect most_pressing(tangent, solid, false) is :caught
  expect most_pressing(untied, solid, false) is :changed_answer
  expect most_pressing(untied, solid, true) is :pen_hint
}
