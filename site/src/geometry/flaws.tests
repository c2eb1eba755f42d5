import ../testing/shapes
import ./sheet { Point }
import ./spline

fn flaws_of(points: [Point]) -> List<Flaw> {
  curve = Curve(spline.spans_through(points))
  find(curve, meetings.find(curve))
}

fn kinds_of(points: [Point]) -> List<Kind> { flaws_of(points).map(flaw => flaw.kind) }

test "strands are tangent if they touch, nearly touch or barely cross" {
  [flaw] = flaws_of(shapes.waist(each(-8..=8))) else panic("there should be one")
  expect flaw.kind == :tangency
  expect flaw.spot.distance(Vector(450.0, 330.0)) < 25.0
}

expect kinds_of(shapes.waist(10)) == []
expect kinds_of(shapes.waist(-40)) == []

test "three strands through one place are a triple crossing until one is moved aside" {
  expect kinds_of(shapes.propeller(each(-10, -1, 0, 1, 10))) == [:triple]
  expect kinds_of(shapes.propeller(each(-40, 40))) == []
}

expect kinds_of(shapes.curl(2)) == [:pinch]
expect kinds_of(shapes.curl(8)) == [:tangency]
expect kinds_of(shapes.curl(60)) == []

test "a curve that's been flattened to a line is tangent to itself" {
  expect kinds_of([Point(100, 300), Point(300, 300), Point(500, 300)]).has(:tangency)
}

test "a sliver of a triangle is a triple crossing" {
  expect kinds_of(shapes.scattered(each(23850, 41224), 7)) == [:triple]
}

test "a whole curve that's under 50 round is a pinched loop" {
  expect kinds_of(List.filled(3, Point(450, 330))) == [:pinch]
  expect kinds_of(shapes.circle(each(0..=7))) == [:pinch]
  expect kinds_of(shapes.circle(8)) == []
}

test "the start is unclear while it's on a crossing" {
  expect kinds_of(shapes.eight(each(-10, 0, 10), 130)) == [:start]
  expect kinds_of(shapes.eight(each(-14, 14), 130)) == []
}

test "beside a narrow crossing, the start is unclear while it's on both strands" {
  expect kinds_of(shapes.eight(25, 40)) == [:start]
  expect kinds_of(shapes.eight(40, 40)) == []
}

data Sample { x: F64, y: F64, along: F64, bearing: F64 }

// A sample at least every half a unit, and every 5 degrees round each corner.
fn samples(curve: Curve) -> List<Sample> {
  corners = curve.segments.map(segment => segment.start.spot)
  var all = List<Sample>(), along = 0.0
  for index, a in corners {
    (b, c) = (corners[(index + 1) % corners.size], corners[(index + 2) % corners.size])
    (length, bearing) = ((b.x - a.x).hypot(b.y - a.y), (b.y - a.y).atan2(b.x - a.x))
    for t in fractions(length / 0.5) {
      (x, y) = (a.x + t * (b.x - a.x), a.y + t * (b.y - a.y))
      all.push(Sample { x, y, along: along + t * length, bearing })
    }

    along += length
    change = (c.y - b.y).atan2(c.x - b.x) - bearing
    turn = change.sin().atan2(change.cos())
    for t in fractions(turn.abs() / 0.087) {
      all.push(Sample { x: b.x, y: b.y, along, bearing: bearing + t * turn })
    }
  }

  all
}

fn fractions(parts: F64) -> List<F64> {
  count = parts.ceil().to_int_clamped(1, 1000)
  List.filled_by(count, i => F64(i) / F64(count))
}

// A slow model of the rules in README.md, which compares samples. Each limit is multiplied by
// `scale`, so that over 1 it refuses more than the page should, and under 1 it refuses less.
fn looks_unclear(curve: Curve, scale: F64) -> Bool {
  (all, found) = (samples(curve), meetings.find(curve))
  lap = all[all.size - 1].along
  for index, meeting in found {
    (spot, ends) = (meeting.spot(), [meeting.first.along, meeting.second.along])
    if round_the_loop(ends[0], ends[1], lap) < 50.0 * scale { return true }
    if is_grazed(spot.x, spot.y, ends, all, scale) { return true }
    if found[..index].any(it => (it.spot().x - spot.x).hypot(it.spot().y - spot.y) < 18.0 * scale) {
      return true
    }
  }

  lap < 50.0 * scale or is_grazed(all[0].x, all[0].y, [0.0], all, scale) or is_tangent(all, scale)
}

fn round_the_loop(a: F64, b: F64, lap: F64) -> F64 { min((a - b).abs(), lap - (a - b).abs()) }

// Only a segment's nearest spot is asked whether it's another strand, so the model leaves a
// segment's length of doubt about that.
fn is_other_strand(a: F64, b: F64, all: [Sample], limit: F64, scale: F64) -> Bool {
  round_the_loop(a, b, all[all.size - 1].along) > limit + if scale < 1.0 { 9.0 } else { -1.0 }
}

fn is_grazed(x: F64, y: F64, own: [F64], all: [Sample], scale: F64) -> Bool {
  all.any(it => {
    (it.x - x).hypot(it.y - y) < 12.0 * scale
      and own.all(along => is_other_strand(it.along, along, all, 36.0, scale))
  })
}

fn is_tangent(all: [Sample], scale: F64) -> Bool {
  for index, a in all {
    var next = index + 1
    while all.get(next) is some(b) {
      spare = (a.x - b.x).hypot(a.y - b.y) - 9.0 * scale
      is_touching = spare < 0.0 and (a.bearing - b.bearing).sin().abs() < 0.259 * scale
      if is_touching and is_other_strand(a.along, b.along, all, 27.0, scale) { return true }
      next += (2.0 * spare).to_int_clamped(1, 10_000)
    }
  }

  false
}

// Whether the model is sure that there should be a code, or none if it's too close to call.
fn verdict(curve: Curve) -> Bool? {
  if looks_unclear(curve, 0.96) { false } else if looks_unclear(curve, 1.04) { none } else { true }
}

fn varied_curve(seed: Int) -> Curve { Curve(spline.spans_through(shapes.varied(u64(seed)))) }

test "a drawing has a flaw just when the model says so" (seed: u32) {
  set_time_limit(120s)
  curve = varied_curve(seed)
  expect find(curve, meetings.find(curve)).is_empty() == (verdict(curve) else return)
}

test "the model is nearly always sure, and often says each" {
  set_time_limit(120s)
  verdicts = List.filled_by(100, seed => verdict(varied_curve(seed)))
  expect verdicts.count(it => it is none) <= 5
  expect verdicts.count(it => it == true) > 25 and verdicts.count(it => it == false) > 25
}

test "strands that are parallel on just one side of a corner touch, whichever way they run" {
  points = shapes.varied(each(2231, 2548, 2933))
  expect kinds_of(points) == [:tangency]
    and kinds_of(points[..1] + points[1..].reversed()) == [:tangency]
}
