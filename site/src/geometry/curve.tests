import ./sheet { Point }
import ./spline

fn circle() -> Curve {
  Curve(spline.spans_through([Point(500, 300), Point(400, 400), Point(300, 300), Point(400, 200)]))
}

test "four points on a circle give that circle" {
  curve = circle()
  expect (curve.length - 628.3).abs() < 0.5
  for segment in curve.segments {
    expect (segment.end.spot.distance(Vector(400.0, 300.0)) - 100.0).abs() < 0.1
  }
}

test "a distance along the curve wraps round in both directions" {
  curve = circle()
  for laps in [-0.75, 0.25, 1.25] {
    expect curve.at(curve.length * laps).spot.distance(Vector(400.0, 400.0)) < 0.1
  }
}

expect (circle().nearest(Vector(328.0, 372.0)).parameter - 1.5).abs() < 0.01
expect gap(1.0, 9.0, 10.0) == 2.0

test "any curve is closed and stays on the sheet" (first: Point, second: Point, rest: List<Point>) {
  curve = Curve(spline.spans_through([first, second] + rest))
  expect curve.segments[0].start.spot == curve.segments.last()?.end.spot
  for segment in curve.segments {
    expect 0.0 <= segment.end.spot.x <= 900.0 and 0.0 <= segment.end.spot.y <= 660.0
  }
}
