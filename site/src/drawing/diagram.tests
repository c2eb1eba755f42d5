import ../testing/knots { trefoil_gauss }
import ../testing/shapes

fn code(diagram: Diagram) -> Text { Code(diagram.crossings).text() }

test "a new diagram alternates, and its mirror image has every crossing the other way" {
  trefoil = Diagram(shapes.trefoil)

  // At the first crossing the upper strand heads south and the lower one east, which is positive.
  expect code(trefoil) == trefoil_gauss
  expect code(trefoil.mirrored()) == "U1- O2- U3- O1- U2- O3-"
}

test "making a diagram alternate keeps most of its crossings" {
  trefoil = Diagram(shapes.trefoil)
  expect trefoil.flipped([1]).alternating() == trefoil
  expect trefoil.flipped([2, 3]).alternating() == trefoil.mirrored()
}

test "any curve can be made to alternate" (points: [Point; 7]) {
  passes = Code(Diagram(points.map(point => point)).crossings).passes
  for i in 1..passes.size { expect passes[i].is_over != passes[i - 1].is_over }
}
