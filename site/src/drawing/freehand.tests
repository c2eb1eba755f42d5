import ../testing/shapes
import ./reading { Reading }

// A trefoil drawn by a shaky hand, which stops after this many degrees of the 360.
fn shaky_trefoil(degrees: Size) -> List<Vector> {
  List.filled_by(degrees, degree => {
    t = F64(degree) * 0.0174533
    wobble = Vector((t * 47.0).sin(), (t * 61.0).cos()).times(2.5)
    spot = Vector(t.sin() + 2.0 * (2.0 * t).sin(), t.cos() - 2.0 * (2.0 * t).cos())
    spot.times(90.0).plus(Vector(450.0, 300.0)).plus(wobble)
  })
}

test "a shaky trefoil is a trefoil, whether it stops short or runs on" {
  diagram = diagram_for(shaky_trefoil(each(335, 350, 360, 366, 375)))
  expect diagram.crossings.all.size == 3 and Reading(diagram).is_colorable() == true
  expect diagram.points.size <= 25
}

expect diagram_for([]) fails Refusal.too_small
expect diagram_for(shaky_trefoil(each(1, 2, 5))) fails Refusal.too_small

expect diagram_for(
  shapes.scattered(1, each(60, 200)).map(point => point.spot())
) fails Refusal.too_intricate

test "any line is either refused or starts where the pen did" (line: List<Point>) {
  diagram = diagram_for(line.map(point => point.spot())) catch _ { return }
  expect diagram.points[0] == line[0]
}
