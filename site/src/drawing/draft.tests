import ../geometry/shapes
import ../geometry/sheet

fn outcome(points: List<sheet.Point>) -> Outcome { Outcome { diagram: Diagram(points) } }

test "the answer is compared with the last one, across edits that had none" {
  tangent = outcome(shapes.waist(0))
  unclear = Draft(Diagram(shapes.trefoil)).edited(tangent).edited(tangent)
  expect not unclear.has_changed_answer()
  expect unclear.edited(outcome(shapes.waist(50))).has_changed_answer()
  expect not unclear.edited(outcome(shapes.trefoil)).has_changed_answer()
}

test "a warning lasts for the rest of its edit, and no longer" {
  untied = Draft(Diagram(shapes.trefoil)).edited(outcome(shapes.waist(50)))
  expect untied.continued(outcome(shapes.waist(60))).has_changed_answer()
  expect not untied.continued(outcome(shapes.trefoil)).has_changed_answer()
  expect not untied.edited(outcome(shapes.waist(60))).has_changed_answer()
}
