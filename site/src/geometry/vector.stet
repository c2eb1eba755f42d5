// A position or a direction on the sheet. As in SVG, y grows downward.
pub data Vector { x: F64, y: F64 }

pub fn Vector.new(x: F64, y: F64) -> Vector { Vector { x, y } }

pub fn Vector.plus(self, other: Vector) -> Vector { Vector(@x + other.x, @y + other.y) }

pub fn Vector.minus(self, other: Vector) -> Vector { Vector(@x - other.x, @y - other.y) }

pub fn Vector.times(self, factor: F64) -> Vector { Vector(@x * factor, @y * factor) }

pub fn Vector.dot(self, other: Vector) -> F64 { @x * other.x + @y * other.y }

// This is positive if `other` points to the right of this direction, as seen on the screen.
pub fn Vector.cross(self, other: Vector) -> F64 { @x * other.y - @y * other.x }

pub fn Vector.length(self) -> F64 { @dot(self).sqrt() }

pub fn Vector.distance(self, other: Vector) -> F64 {
  (across, down) = (@x - other.x, @y - other.y)
  (across * across + down * down).sqrt()
}

// Scales this to a length of 1. One that's shorter than `fade_below` fades toward zero instead, so
// that the result doesn't jump as a vector passes through zero.
pub fn Vector.unit(self, fade_below: F64 = 1e-9) -> Vector {
  @times(1.0 / max(@length(), fade_below))
}

pub fn Vector.toward(self, other: Vector, fraction: F64) -> Vector {
  Vector(blend(@x, other.x, fraction), blend(@y, other.y, fraction))
}

// How far along the segment from `start` to `end` its nearest spot to this one is.
pub fn Vector.fraction_between(self, start: Vector, end: Vector) -> F64 {
  step = end.minus(start)
  (@minus(start).dot(step) / max(step.dot(step), 1e-12)).clamp(0.0, 1.0)
}

// Gives exactly `from` at 0, and exactly `to` at 1.
pub fn blend(from: F64, to: F64, fraction: F64) -> F64 { from * (1.0 - fraction) + to * fraction }

expect Vector(1.0, 2.0).distance(Vector(4.0, 6.0)) == 5.0
expect Vector(0.0, 0.0).unit() == Vector(0.0, 0.0)
expect Vector(1.0, 0.0).cross(Vector(0.0, 1.0)) == 1.0
