// The smooth closed curve through the control points.
import ./sheet { Point }
import ./vector { Vector }

// A cubic Bézier curve from one control point to the next.
pub data Span { start: Vector, start_handle: Vector, end_handle: Vector, end: Vector }

// Each span depends only on the four points around it, so a drag leaves the rest of the curve
// alone. There's no trigonometry here, since browsers round that differently, and a shared drawing
// has to have the same crossings in all of them.
pub fn spans_through(points: [Point]) -> List<Span> {
  count = points.size
  var spots = points.map(point => point.spot())
  for rank, index in standard_order(points) { spots[index] = spots[index].plus(tie_breaker(rank)) }
  List.filled_by(count, i => {
    (before, next, after) = ((i + count - 1) % count, (i + 1) % count, (i + 2) % count)
    Span(spots[before], spots[i], spots[next], spots[after])
  })
}

// The span between the middle two of four points in a row.
pub fn Span.new(before: Vector, start: Vector, end: Vector, after: Vector) -> Span {
  Span {
    start,
    start_handle: handle(start, heading(before, start, end), end),
    end_handle: handle(end, heading(start, end, after).times(-1.0), start),
    end,
  }
}

// Control points are on a grid, so they often coincide or line up exactly. Moving each by a
// different, invisible amount means that two strands always either cross or miss.
fn tie_breaker(rank: Int) -> Vector {
  n = F64(rank + 1)
  (x, y) = (n * n * 0.7548776662, n * n * n * 0.5698402910)
  Vector(x - x.floor(), y - y.floor()).times(0.02)
}

// The points' indexes in an order that doesn't depend on where the curve starts or which way it
// goes, so that changing either leaves it exactly where it was.
fn standard_order(points: [Point]) -> List<Int> {
  pairs = points.map(point => (point.x, point.y))
  leftmost = pairs.min()
  var orders = List<List<Int>>()
  for start, pair in pairs {
    if pair != leftmost { continue }
    for step in [1, -1] {
      orders.push(List.filled_by(pairs.size, i => (start + step * i).floor_mod(pairs.size)))
    }
  }

  orders.min_by(order => order.map(index => pairs[index])) else []
}

// The direction in which the curve passes a point. It leans toward the shorter chord, as a
// centripetal Catmull-Rom spline does.
fn heading(before: Vector, here: Vector, after: Vector) -> Vector {
  (arriving, leaving) = (here.minus(before), after.minus(here))
  share = arriving.length().sqrt() / (arriving.length().sqrt() + leaving.length().sqrt())
  arriving.unit(fade_below: 8.0).toward(leaving.unit(fade_below: 8.0), share).unit(fade_below: 0.3)
}

// A handle's length is the one that best fits an arc of a circle. It stops at the sheet's edge,
// which keeps the whole span on the sheet, so that no crossing is ever out of sight.
fn handle(from: Vector, direction: Vector, other_end: Vector) -> Vector {
  chord = other_end.minus(from)
  cosine = max(direction.dot(chord.unit()), 0.0)
  sheet.step_within(from, direction.times(chord.length() / (1.5 * (1.0 + cosine))))
}

pub fn Span.at(self, t: F64) -> Vector {
  s = 1.0 - t
  (a, b, c, d) = (s * s * s, 3.0 * s * s * t, 3.0 * s * t * t, t * t * t)
  Vector(
    a * @start.x + b * @start_handle.x + c * @end_handle.x + d * @end.x,
    a * @start.y + b * @start_handle.y + c * @end_handle.y + d * @end.y,
  )
}

// The span is no longer than this.
pub fn Span.length_bound(self) -> F64 {
  @start.distance(@start_handle) + @start_handle.distance(@end_handle) + @end_handle.distance(@end)
}

// A shape about halfway between two with the same number of spans. Two points that coincide may
// trade their tie breakers, so exactly halfway they'd be tied again, and lose their crossing.
pub fn halfway(from: [Span], to: [Span]) -> List<Span> {
  share = 0.499
  List.filled_by(from.size, i => Span {
    start: from[i].start.toward(to[i].start, share),
    start_handle: from[i].start_handle.toward(to[i].start_handle, share),
    end_handle: from[i].end_handle.toward(to[i].end_handle, share),
    end: from[i].end.toward(to[i].end, share),
  })
}

// No part of the curve moves farther than this between the two shapes.
pub fn farthest_shift(from: [Span], to: [Span]) -> F64 {
  var farthest = 0.0
  for i, span in from {
    farthest = max(farthest, span.start.distance(to[i].start))
    farthest = max(farthest, span.start_handle.distance(to[i].start_handle))
    farthest = max(farthest, span.end_handle.distance(to[i].end_handle))
  }

  farthest
}

// The same shape with one more span, made by cutting the one at `index` where it has got to `t`.
pub fn split(spans: [Span], index: Int, t: F64) -> List<Span> {
  span = spans[index]
  early = span.start.toward(span.start_handle, t)
  middle = span.start_handle.toward(span.end_handle, t)
  late = span.end_handle.toward(span.end, t)
  halves = [
    Span { ..span, start_handle: early, end_handle: early.toward(middle, t), end: span.at(t) },
    Span { ..span, start: span.at(t), start_handle: middle.toward(late, t), end_handle: late },
  ]

  spans[..index] + halves + spans[index + 1..]
}
