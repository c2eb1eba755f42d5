import ../geometry/meetings
import ../geometry/sheet { Point }
import ../geometry/spline { spans_through }
import ../knot/jones
import ../testing/shapes
import ./examples { Example }
import ./reshape { Rope, move_point }

data Drag { diagram: Diagram, index: Int, target: Point, goes_over: Bool }

fn wild_drag(seed: Int) -> Drag {
  diagram = Diagram(shapes.varied(u64(seed))).flipped([1 + seed % 3, 2 + seed % 5])
  target = shapes.scattered(u64(seed + 1), 1)[0]
  Drag { index: seed % diagram.points.size, diagram, target, goes_over: seed % 2 == 0 }
}

// Dropping one point on another makes the sharpest tips and the closest strands.
fn drag_onto_point(seed: Int) -> Drag {
  drag = wild_drag(seed)
  points = drag.diagram.points
  Drag { ..drag, target: points[(drag.index + 1 + seed / 2 % 3) % points.size] }
}

// The diagrams that a hand goes through, if it moves about 4 units at a time.
fn Drag.motions(self) -> List<(Diagram, reshape.Outcome)> {
  start = @diagram.points[@index].spot()
  count = (start.distance(@target.spot()) / 4.0).ceil().to_int_clamped(1, 1000)
  var motions = List<(Diagram, reshape.Outcome)>(), before = @diagram
  for step in 1..=count {
    point = Point.nearest(start.toward(@target.spot(), F64(step) / F64(count)))
    outcome = move_point(before, @index, point, Rope { goes_over: @goes_over })
    motions.push((before, outcome))
    before = outcome.diagram
  }

  motions
}

// The short edges that run from over one crossing to under another, as those crossings' numbers.
fn descents(tracker: Tracker) -> List<(Int, Int)> {
  passes = Code(tracker.crossings).passes
  var found = List<(Int, Int)>()
  for index, a in passes {
    b = passes[(index + 1) % passes.size]
    if a.is_over == b.is_over or a.number == b.number { continue }
    if curve.gap(a.along, b.along, tracker.curve.length) > 15.0 { continue }
    found.push(if a.is_over { (a.number, b.number) } else { (b.number, a.number) })
  }

  found
}

// A rope really passes through itself when a clasp comes apart, or when three strands meet that
// each lie over the next.
fn is_real_cut(before: Tracker, after: Tracker) -> Bool {
  gone =
    descents(before).filter(((a, b)) => not after.crossings.has(a) and not after.crossings.has(b))
  gone.any(((a, b)) => gone.has((b, a))) or [descents(before), descents(after)].any(edges => {
    edges.any(((a, b)) => edges.any(((from, c)) => from == b and edges.has((c, a))))
  })
}

// Closes in on the moment of a reported cut, to see whether it's a real one.
fn has_real_cut(before: Tracker, from: [Span], to: [Span]) -> Bool {
  var after = Tracker { ..before, events: Events {} }
  after.bend(from, to)
  if not after.events.has_cut { return false }
  if spline.farthest_shift(from, to) < 0.001 { return is_real_cut(before, after) }

  middle = spline.halfway(from, to)
  if has_real_cut(before, from, middle) { return true }
  var midway = copy before
  midway.bend(from, middle)
  has_real_cut(midway, middle, to)
}

// For each motion that's reported as a cut, whether it really is one.
fn Drag.cuts(self) -> List<Bool> {
  pull = Pull { parameter: F64(@index), span_count: @diagram.points.size, goes_over: @goes_over }
  @motions().filter(((_, outcome)) => outcome.events.has_cut).map(((before, outcome)) => {
    (from, to) = (spans_through(before.points), spans_through(outcome.diagram.points))
    has_real_cut(Tracker(before, pull), from, to)
  })
}

test "every cut that a wild drag reports is a real one" (seed: u32) {
  set_time_limit(120s)
  expect not wild_drag(seed).cuts().has(false)
}

test "moves that are made at the same moment aren't a cut" {
  expect not wild_drag(each(767, 3282)).cuts().has(false)
}

test "a tip that folds over another strand isn't a cut" {
  expect drag_onto_point(each(405, 1413, 2458)).cuts() == []
}

// The known false alarm is among strands that lie along each other, whose crossings jump about. The
// one here is a curve of four points that's folded flat.
test "of 200 points dropped on others, one brings a false report of a cut" {
  set_time_limit(300s)
  cuts = List.filled_by(200, index => drag_onto_point(100 + index).cuts())
  expect cuts.count(drag => drag.has(false)) == 1 and cuts[130] == [false]
  expect cuts.count(drag => drag.has(true)) > 50
}

fn Drag.hides_no_cut(self) -> Bool {
  @motions().all(((before, outcome)) => {
    (earlier, later) = (jones.of(Code(before.crossings)), jones.of(Code(outcome.diagram.crossings)))
    outcome.events.has_cut or earlier is none or later is none or earlier == later
  })
}

test "dropping a point on another never changes the knot unreported" (seed: u32) {
  set_time_limit(120s)
  expect drag_onto_point(seed).hides_no_cut()
}

// A crossing, by where it is on each strand. `sine` is that of the turn from the upper one to the
// lower.
data Tag { number: Int, over: F64, under: F64, sine: F64 }

fn tags(diagram: Diagram) -> List<Tag> {
  diagram.crossings.all.map(it => Tag {
    number: it.number,
    over: it.over().parameter,
    under: it.under().parameter,
    sine: if it.is_first_over { it.meeting.sine } else { -it.meeting.sine },
  })
}

// Each meeting of a shape, both ways up.
fn possible_tags(shape: Curve) -> List<Tag> {
  meetings.find(shape).flat_map(it => [
    Tag { number: 0, over: it.first.parameter, under: it.second.parameter, sine: it.sine },
    Tag { number: 0, over: it.second.parameter, under: it.first.parameter, sine: -it.sine },
  ])
}

fn rope_between(shape: Curve, a: F64, b: F64) -> F64 {
  curve.gap(shape.at_parameter(a).along, shape.at_parameter(b).along, shape.length)
}

// Where a crossing is after a tiny step, or none if there's any doubt, as when it's about to end.
fn Tag.moved(self, shape: Curve, possible: [Tag]) -> Tag? {
  [next] = possible.filter(other => {
    max(rope_between(shape, @over, other.over), rope_between(shape, @under, other.under)) < 8.0
  }) else return none

  is_clear = next.sine * @sine > 0.01 and rope_between(shape, next.over, next.under) > 20.0
  if is_clear { Tag { ..next, number: @number } } else { none }
}

// A slow model of tracking, which takes steps so small that nothing has to be guessed.
fn follow(before: Diagram, after: Diagram) -> List<Tag> {
  (from, to) = (spans_through(before.points), spans_through(after.points))
  count = (spline.farthest_shift(from, to) / 0.5).ceil().to_int_clamped(1, 10_000)
  var followed = tags(before)
  for step in 0..=count {
    t = F64(step) / F64(count)
    shape = Curve(List.filled_by(from.size, i => Span {
      start: from[i].start.toward(to[i].start, t),
      start_handle: from[i].start_handle.toward(to[i].start_handle, t),
      end_handle: from[i].end_handle.toward(to[i].end_handle, t),
      end: from[i].end.toward(to[i].end, t),
    }))

    possible = possible_tags(shape)
    followed = followed.filter_map(tag => tag.moved(shape, possible))
  }

  followed
}

// Returns how many crossings there were at all the motions, and how many the model could follow.
fn Drag.expect_followed(self) -> (Int, Int) {
  var total = 0, checked = 0
  for (before, outcome) in @motions() {
    total += before.crossings.all.size
    for tag in follow(before, outcome.diagram) {
      expect tags(outcome.diagram).first_where(it => it.number == tag.number) == tag
      checked += 1
    }
  }

  (total, checked)
}

test "each crossing keeps its number and its upper strand through a wild drag" (seed: u32) {
  set_time_limit(120s)
  _ = wild_drag(seed).expect_followed()
}

test "the model follows nearly every crossing, so that it would notice a swap" {
  set_time_limit(120s)
  counts = List.filled_by(20, seed => wild_drag(seed).expect_followed())
  (total, checked) = (counts.sum(count => count.0), counts.sum(count => count.1))
  expect total > 3000 and checked * 100 > total * 95
}

// Any points that are dragged off the same corner of the sheet end up in exactly the same place.
// This takes about a second, so it's the usual limit of 30 that notices a freeze.
test "a drag doesn't freeze the page when two points share a corner" {
  var points = Example.carrick_mat.diagram().points
  (points[2], points[7], points[16]) = (Point(900, 660), Point(900, 660), Point(0, 0))
  var diagram = Diagram(points)
  for _ in 0..4 {
    for target in [Point(0, 0), points[1]] {
      diagram = move_point(diagram, 1, target, Rope {}).diagram
    }
  }

  expect diagram.points == points
}

// A crossing that's mistaken for its neighbor makes a step look like a cut, and so it's halved.
test "one step finds each crossing again whose strands stood still, however crowded it is" (
  seed: u32,
) {
  var points = shapes.scattered(u64(seed), 14)
  (points[6], points[10]) = (points[7], points[7])
  before = Diagram(points)
  points[1] = Point(points[1].x, points[1].y + 3)
  (from, to) = (spans_through(before.points), spans_through(points))
  step = Tracker(before, Pull { parameter: 1.0, span_count: 14, goes_over: true }).step_to(to)
  for crossing in before.crossings.all {
    spans = [crossing.over(), crossing.under()].map(place => place.parameter.to_int_clamped(0, 13))
    if spans.any(index => from[index] != to[index]) { continue }
    found = step.crossings.all.first_where(it => it.number == crossing.number)
    expect found?.over().parameter == crossing.over().parameter
    expect found?.under().parameter == crossing.under().parameter
  }
}
