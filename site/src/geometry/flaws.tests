import ./sheet { Point }
import ./shapes
import ./spline

fn flaws_of(points: [Point]) -> List<Flaw> {
  curve = Curve(spline.spans_through(points))
  find(curve, meetings.find(curve))
}

fn kinds_of(points: [Point]) -> List<Kind> { flaws_of(points).map(flaw => flaw.kind) }

test "strands are tangent if they touch, nearly touch or barely cross" {
  [flaw] = flaws_of(shapes.waist(each(-8..=8))) else panic("there should be one")
  expect flaw.kind == :tangency
  expect flaw.spot.distance(Vector(450.0, 330.0)) < 25.0
}

expect kinds_of(shapes.waist(10)) == []
expect kinds_of(shapes.waist(-40)) == []

test "three strands through one place are a triple crossing until one is moved aside" {
  expect kinds_of(shapes.propeller(each(-10, -1, 0, 1, 10))) == [:triple]
  expect kinds_of(shapes.propeller(each(-40, 40))) == []
}

expect kinds_of(shapes.curl(2)) == [:pinch]
expect kinds_of(shapes.curl(8)) == [:tangency]
expect kinds_of(shapes.curl(60)) == []

test "a curve that's been flattened to a line is tangent to itself" {
  expect kinds_of([Point(100, 300), Point(300, 300), Point(500, 300)]).has(:tangency)
}

test "a sliver of a triangle is a triple crossing" {
  expect kinds_of(shapes.scattered(each(23850, 41224), 7)) == [:triple]
}

test "a whole curve that's under 50 round is a pinched loop" {
  expect kinds_of(List.filled(3, Point(450, 330))) == [:pinch]
  expect kinds_of(shapes.circle(each(0..=7))) == [:pinch]
  expect kinds_of(shapes.circle(8)) == []
}

test "the start is unclear while it's on a crossing" {
  expect kinds_of(shapes.eight(each(-10, 0, 10), 130)) == [:start]
  expect kinds_of(shapes.eight(each(-14, 14), 130)) == []
}

test "beside a narrow crossing, the start is unclear while it's on both strands" {
  expect kinds_of(shapes.eight(25, 40)) == [:start]
  expect kinds_of(shapes.eight(40, 40)) == []
}
