// The sheet of paper that a knot is drawn on. Every length in the program is in its units.
import ./vector { Vector }

pub const width = 900
pub const height = 660

// Control points stay this far from the edge, which leaves the curve room to turn.
const margin = 24

pub data Point { x: Int, y: Int }
  where margin <= x <= width - margin and margin <= y <= height - margin

// The control point that's nearest to these coordinates, which may be off the sheet.
pub fn Point.new(x: Int, y: Int) -> Point {
  Point { x: x.clamp(margin, width - margin), y: y.clamp(margin, height - margin) }
}

pub fn Point.nearest(spot: Vector) -> Point {
  Point(spot.x.round().to_int_clamped(0, width), spot.y.round().to_int_clamped(0, height))
}

pub fn Point.spot(self) -> Vector { Vector(F64(@x), F64(@y)) }

pub fn Point.is_within(self, distance: Int, other: Point) -> Bool {
  (across, down) = (other.x - @x, other.y - @y)
  across * across + down * down <= distance * distance
}

// This is negative for a spot that's off the sheet.
pub fn distance_to_edge(spot: Vector) -> F64 {
  min(min(spot.x, F64(width) - spot.x), min(spot.y, F64(height) - spot.y))
}

// Takes a step from `start`, but stops at the sheet's edge.
pub fn step_within(start: Vector, step: Vector) -> Vector {
  across = fraction_that_fits(start.x, step.x, F64(width))
  down = fraction_that_fits(start.y, step.y, F64(height))
  start.plus(step.times(min(across, down)))
}

fn fraction_that_fits(start: F64, step: F64, limit: F64) -> F64 {
  room = if step < 0.0 { start } else { limit - start }
  if step.abs() <= room { 1.0 } else { room / step.abs() }
}

expect Point.nearest(Vector(-50.0, 100.6)) == Point { x: 24, y: 101 }
expect step_within(Vector(50.0, 50.0), Vector(-100.0, 40.0)) == Vector(0.0, 70.0)
