// Control points for the tests.
import random
import ../geometry/sheet { Point }

// A loop whose top and bottom are `width` apart at (450, 330). If that's negative, they cross
// twice. The top of the waist is the point whose index is 2.
pub fn waist(width: Int) -> List<Point> {
  [
    Point(130, 330), Point(250, 200), Point(450, 330 - width), Point(650, 200),
    Point(770, 330), Point(650, 460), Point(450, 330), Point(250, 460),
  ]
}

// Three strands through (450, 330), of which the first is moved down by `offset` at point 0.
pub fn propeller(offset: Int) -> List<Point> {
  [
    Point(450, 330 + offset), Point(650, 330), Point(550, 157),
    Point(450, 330), Point(350, 503), Point(550, 503),
    Point(450, 330), Point(350, 157), Point(250, 330),
  ]
}

// A round loop with a smaller one inside it, whose radius is `size`.
pub fn curl(size: Int) -> List<Point> {
  [
    Point(450, 550), Point(230, 330), Point(400, 130), Point(450 + size, 140 + size),
    Point(450, 140 + 2 * size), Point(450 - size, 140 + size), Point(500, 130), Point(670, 330),
  ]
}

// This starts at the top, and goes clockwise.
pub const trefoil: List<Point> = [
  Point(450, 75), Point(532, 412), Point(199, 510), Point(450, 270), Point(701, 510),
  Point(368, 412),
]

// The smallest drawing with a crossing, which is at (450, 330).
pub const bow_tie: List<Point> = [
  Point(250, 430), Point(650, 230), Point(650, 430), Point(250, 230),
]

// Generated points huddle in a corner, where a drawing seldom has a code. These are spread evenly.
pub fn scattered(seed: u64, count: Size) -> List<Point> {
  var generator = random.new(seed)
  List.filled_by(count, _ => Point(generator.below(900), generator.below(660)))
}

pub fn circle(radius: Int) -> List<Point> {
  [(1, 0), (0, 1), (-1, 0), (0, -1)].map(((x, y)) => Point(450 + radius * x, 330 + radius * y))
}

// A figure of eight that crosses itself at (450, 330), where each strand climbs by `rise` in 200.
// It starts `offset` to the right of there.
pub fn eight(offset: Int, rise: Int) -> List<Point> {
  [
    Point(450 + offset, 330 - offset * rise / 200),
    Point(650, 330 - rise),
    Point(780, 330),
    Point(650, 330 + rise),
    Point(450 + offset, 330 + offset * rise / 200),
    Point(250, 330 - rise),
    Point(120, 330),
    Point(250, 330 + rise),
  ]
}

// From 4 to 10 points, spread over all of the sheet or as little as a quarter of its width.
pub fn varied(seed: u64) -> List<Point> {
  var generator = random.new(seed)
  (count, shrink) = (4 + generator.below(7), 1 + generator.below(4))
  List.filled_by(count, _ => {
    Point(450 + (generator.below(900) - 450) / shrink, 330 + (generator.below(660) - 330) / shrink)
  })
}
