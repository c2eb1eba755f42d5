// Turns a line that was drawn by hand into a diagram with a few control points.
import ../geometry/sheet { Point }
import ../geometry/vector { Vector }
import ./diagram { Diagram, fewest_points, most_points }

// The line strays no farther than this from the chord between two control points.
const tolerance = 14.0

const longest_chord = 240.0
const shortest_chord = 24.0

// A hand that closes a loop tends to run on past the start, by up to this much.
const longest_overshoot = 120.0

// A scribble with more than this would be too slow to drag.
const most_crossings = 100

pub type Refusal = too_small | too_intricate

pub fn diagram_for(line: [Vector]) -> Diagram {
  if line.is_empty() { fail Refusal.too_small }
  trimmed = without_overshoot(line)
  points = spaced_out(corners(trimmed) + [trimmed[trimmed.size - 1]])
  if points.size < fewest_points { fail Refusal.too_small }
  if points.size > most_points { fail Refusal.too_intricate }
  drawn = Diagram(points)
  if drawn.crossings.all.size > most_crossings { fail Refusal.too_intricate }
  drawn
}

fn without_overshoot(line: [Vector]) -> [Vector] {
  var end = line.size, nearest = 2.0 * shortest_chord, from_end = 0.0
  for index in reverse 1..line.size {
    distance = line[index].distance(line[0])
    if distance < nearest { (end, nearest) = (index, distance) }
    from_end += line[index].distance(line[index - 1])
    if from_end > longest_overshoot { break }
  }

  line[..end]
}

// This is the Douglas-Peucker simplification, without the line's last spot.
fn corners(line: [Vector]) -> List<Vector> {
  (start, end) = (line[0], line[line.size - 1])
  if line.size <= 2 { return [start] }
  var split = line.size / 2, farthest = tolerance
  for index in 1..line.size - 1 {
    distance = line[index].distance(start.toward(end, line[index].fraction_between(start, end)))
    if distance > farthest { (split, farthest) = (index, distance) }
  }

  if farthest == tolerance and start.distance(end) <= longest_chord { return [start] }
  corners(line[..split + 1]) + corners(line[split..])
}

// Two points that are close together would put a kink in the curve.
fn spaced_out(spots: [Vector]) -> List<Point> {
  var points = List<Point>()
  for spot in spots {
    point = Point.nearest(spot)
    if points.last() is some(last) and are_close(last, point) { continue }
    points.push(point)
  }

  if are_close(points[0], points[points.size - 1]) { _ = points.pop() }
  points
}

fn are_close(a: Point, b: Point) -> Bool { a.spot().distance(b.spot()) < shortest_chord }
