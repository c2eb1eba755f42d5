// Chooses a few control points whose curve follows a chain.
import ../geometry/sheet { Point }
import ../geometry/spline { Span }
import ../geometry/vector { Vector }
import ./chain { Chain }

// This leaves ten for editing.
pub const most_points = 70

// A point nearer than this to a crossing would hide it, and be in the way of a click.
const crossing_room = 24.0

// A smooth closed line of closely spaced spots, and where it crosses itself.
pub data Track { spots: List<Vector>, crossings: List<Vector> }

// The track starts in the middle of the edge that leads to the first pass.
pub fn Track.new(chain: Chain) -> Track {
  walk = chain.walk()
  spans = List.filled_by(walk.size, index => span_from(index, walk, chain.beads))
  spots = spans.flat_map(span => [0.0, 0.25, 0.5, 0.75].map(t => span.at(t)))
  start = 2 * chain.edges[0].size
  Track { spots: spots[start..] + spots[..start], crossings: chain.beads[..chain.crossing_count()] }
}

// `stops` are indexes of spots, and go round a loop.
fn span_from(index: Int, stops: [Int], spots: [Vector]) -> Span {
  Span(
    spots[stops[(index - 1).floor_mod(stops.size)]],
    spots[stops[index]],
    spots[stops[(index + 1) % stops.size]],
    spots[stops[(index + 2) % stops.size]],
  )
}

// The first point is the track's start. A `density` of 1 usually gives enough.
pub fn Track.points(self, density: F64) -> List<Point> {
  var stops = @even_stops(density)
  for stride in [4, 4, 4, 3, 3, 2, 2, 2, 1, 1, 1] {
    for index in 1..stops.size { @slide(edit stops, index, stride) }
  }

  stops.map(stop => Point.nearest(@spots[stop]))
}

// There's a stop for each 400 units of a straight line, or each quarter turn or so of a tight bend.
fn Track.even_stops(self, density: F64) -> List<Int> {
  count = @spots.size
  needs = List.filled_by(count, i => {
    arriving = @spots[i].minus(@spots[(i + count - 1) % count])
    leaving = @spots[(i + 1) % count].minus(@spots[i])
    arriving.unit().distance(leaving.unit()) * 0.6 + leaving.length() / 400.0
  })

  wanted = min((needs.sum() * density).ceil(), F64(most_points))
  share = needs.sum() / wanted
  var stops = List<Int>(), passed = 0.0
  for index, need in needs {
    if passed >= share * F64(stops.size) and F64(stops.size) < wanted { stops.push(index) }
    passed += need
  }

  stops
}

// Moves one stop along the track, if that makes a better fit.
fn Track.slide(self, edit stops: [Int], index: Int, stride: Int) {
  (start, low, high) = (stops[index], stops[index - 1], stops.get(index + 1) else @spots.size)
  var best = start, least = @misfit(stops, index)
  for stop in [start - stride, start + stride] {
    if not (low < stop < high) { continue }
    stops[index] = stop
    found = @misfit(stops, index)
    if found < least { (best, least) = (stop, found) }
  }

  stops[index] = best
}

// A stop should keep clear of the crossings. The four spans that it shapes should follow the track,
// and be much the same length, since a short one beside a long one makes a bump.
fn Track.misfit(self, stops: [Int], index: Int) -> F64 {
  spot = @spots[stops[index]]
  var total = 40.0 * @crossings.sum(crossing => max(crossing_room - crossing.distance(spot), 0.0))
  var previous: F64? = none
  for offset in -2..=1 {
    first = (index + offset).floor_mod(stops.size)
    span = span_from(first, stops, @spots)
    total += @straying(span, stops[first], stops[(first + 1) % stops.size])
    chord = span.start.distance(span.end)
    if previous is some(other) { total += 25.0 * (chord / other + other / chord) }
    previous = chord
  }

  total
}

// The squared distances of three places on a span from the track between its two stops.
fn Track.straying(self, span: Span, from: Int, to: Int) -> F64 {
  var at = from, next = (from + 1) % @spots.size, total = 0.0
  for t in [0.2, 0.5, 0.8] {
    probe = span.at(t)
    while next != to and probe.fraction_between(@spots[at], @spots[next]) == 1.0 {
      (at, next) = (next, (next + 1) % @spots.size)
    }

    aside = @spots[next].minus(@spots[at]).unit().cross(probe.minus(@spots[at]))
    total += aside * aside
  }

  total
}
