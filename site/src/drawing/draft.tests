import ../geometry/sheet
import ../testing/shapes

fn outcome(points: List<sheet.Point>) -> Outcome { Outcome { diagram: Diagram(points) } }

test "the answer is compared with the last one, across edits that had none" {
  tangent = outcome(shapes.waist(0))
  unclear = Draft(Diagram(shapes.trefoil)).edited(tangent).edited(tangent)
  expect not unclear.has_changed_answer()
  expect unclear.edited(outcome(shapes.waist(50))).has_changed_answer()
  expect not unclear.edited(outcome(shapes.trefoil)).has_changed_answer()
}

test "a warning lasts for the rest of its edit, and no longer" {
  untied = Draft(Diagram(shapes.trefoil)).edited(outcome(shapes.waist(50)))
  expect untied.continued(outcome(shapes.waist(60))).has_changed_answer()
  expect not untied.continued(outcome(shapes.trefoil)).has_changed_answer()
  expect not untied.edited(outcome(shapes.waist(60))).has_changed_answer()
}

test "a drag that began with no answer is compared with the first that it showed" {
  knotted = Draft(Diagram(shapes.waist(0))).continued(outcome(shapes.trefoil))
  expect not knotted.has_changed_answer()
  expect knotted.continued(outcome(shapes.waist(50))).has_changed_answer()
}

test "the comparison starts afresh at another drawing, even one that has no code" {
  trefoil = Draft(Diagram(shapes.trefoil))
  unclear = trefoil.edited(outcome(shapes.waist(0)))
  returned =
    Draft(Diagram(shapes.waist(50)), drawing: DrawingId { opening: 1 }).revisiting(unclear, :back)
  expect not returned.revisiting(trefoil, :back).has_changed_answer()
  expect not returned.edited(outcome(shapes.waist(50))).has_changed_answer()
}
