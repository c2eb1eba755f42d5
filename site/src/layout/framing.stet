// Turns and scales a shape to fill the sheet.
import ../geometry/sheet
import ../geometry/vector { Vector }
import ./chain { heading }

// This leaves room for the numbers, and for pulling a strand outward.
const border = 50.0

// Of the ways to turn it that leave it nearly as large as it can be, this takes the most upright.
pub fn framed(spots: [Vector]) -> List<Vector> {
  choices = List.filled_by(90, step => turned(spots, heading(F64(step) / 180.0)))
  largest = choices.map(magnification).max() else panic("there are choices")
  best = choices.filter(choice => magnification(choice) >= 0.9 * largest).min_by(lean)
    else panic("the largest is one")
  (middle, size) = bounds(best)
  scale = scale_for(size)
  best.map(spot => {
    Vector(
      F64(sheet.width) / 2.0 + (spot.x - middle.x) * scale.x,
      F64(sheet.height) / 2.0 + (spot.y - middle.y) * scale.y,
    )
  })
}

fn turned(spots: [Vector], east: Vector) -> List<Vector> {
  spots.map(spot => Vector(east.dot(spot), east.cross(spot)))
}

fn magnification(spots: [Vector]) -> F64 {
  scale = scale_for(bounds(spots).1)
  min(scale.x, scale.y)
}

// This is zero for a shape whose left and right are alike.
fn lean(spots: [Vector]) -> F64 {
  (middle, size) = bounds(spots)
  offsets = spots.map(spot => spot.minus(middle).times(1.0 / size.length()))
  offsets.sum(it => it.x * it.y).abs() + offsets.sum(it => it.x * it.y * it.y).abs()
}

// The middle and the size of the box round the spots.
fn bounds(spots: [Vector]) -> (Vector, Vector) {
  var low = spots[0], high = spots[0]
  for spot in spots {
    low = Vector(min(low.x, spot.x), min(low.y, spot.y))
    high = Vector(max(high.x, spot.x), max(high.y, spot.y))
  }

  (low.toward(high, 0.5), high.minus(low))
}

// A shape may be stretched a little to suit the sheet, and a long thin one rather more.
fn scale_for(size: Vector) -> Vector {
  stretch = (size.x / size.y / 3.0).clamp(1.25, 2.0)
  across = (F64(sheet.width) - 2.0 * border) / size.x
  down = (F64(sheet.height) - 2.0 * border) / size.y
  Vector(min(across, down * stretch), min(down, across * stretch))
}
