import ../geometry/sheet { Point }

test "where a point covers a crossing, a click means the crossing and a drag the point" {
  diagram =
    Diagram([Point(250, 430), Point(450, 330), Point(650, 230), Point(650, 430), Point(250, 230)])
  expect to_click(diagram, Vector(452.0, 331.0), 18.0) == :crossing(1)
  expect to_drag(diagram, Vector(452.0, 331.0), 18.0) == :point(1)
  expect to_click(diagram, Vector(640.0, 230.0), 18.0) == :point(2)
  expect to_click(diagram, Vector(30.0, 30.0), 18.0) == :nothing
}
