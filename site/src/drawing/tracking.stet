// Follows the crossings while a curve changes shape. However far it has to go, it goes in steps
// that are small enough for one thing to happen at a time.
import ../geometry/curve { Curve }
import ../geometry/spline { Span }
import ../knot/crossings { Crossings }
import ../knot/gauss { Code }
import ../knot/moves { Move }
import ./diagram { Diagram }
import ./matching { Pull }

const longest_step = 8.0

// After this many halvings, a step is about a ten-thousandth of a unit.
const most_halvings = 16

// What happened on the way. `has_cut` is true if something did that wasn't a Reidemeister move.
pub data Events { moves: Set<Move> = Set(), has_cut: Bool = false }

pub fn Events.add(edit self, other: Events) {
  claim @has_cut == (old @has_cut or other.has_cut)

  for move in other.moves { @moves.add(move) }
  if other.has_cut { @has_cut = true }
}

pub type Tracker {
  pub readonly curve: Curve,
  pub readonly crossings: Crossings,
  pull: Pull,
  pub readonly events: Events = Events {},
}
  claim @crossings.are_those_of(@curve)

pub fn Tracker.new(diagram: Diagram, pull: Pull) -> Tracker {
  Tracker { curve: diagram.curve, crossings: diagram.crossings, pull }
}

// Bends each span of the current shape into the same span of the new one.
pub fn Tracker.bend(edit self, from: [Span], to: [Span], halvings: Int = 0) {
  require from.size == to.size
  claim identical(@curve, Curve(to))

  is_long = spline.farthest_shift(from, to) > longest_step
  if not is_long {
    step = @step_to(to)
    if step.is_simple() or halvings == most_halvings {
      @accept(step)
      return
    }
  }

  middle = spline.halfway(from, to)
  deeper = if is_long { 0 } else { halvings + 1 }
  @bend(from, middle, halvings: deeper)
  @bend(middle, to, halvings: deeper)
}

// Goes over to other spans that make the same shape.
pub fn Tracker.recut(edit self, spans: [Span]) {
  claim identical(@curve, Curve(spans))

  @accept(@matched(@crossings, Curve(spans)))
}

type Step { curve: Curve, crossings: Crossings, moves: List<Move>? }
  claim @crossings.are_those_of(@curve)

fn Step.is_simple(self) -> Bool { @moves is some(made) and made.size <= 1 }

// When a span grows, every later crossing is farther along the rope, though it hasn't moved. So
// each is looked for at the same place in its own spans.
fn Tracker.step_to(self, spans: [Span]) -> Step {
  curve = Curve(spans)
  @matched(@crossings.remeasured(place => curve.at_parameter(place.parameter).along), curve)
}

fn Tracker.matched(self, expected: Crossings, take curve: Curve) -> Step {
  crossings = matching.carry_over(expected, curve, @pull)
  Step { moves: moves.between(Code(@crossings), Code(crossings)), curve, crossings }
}

fn Tracker.accept(edit self, take step: Step) {
  made = step.moves else moves.at_once(Code(@crossings), Code(step.crossings))
  @events.add(Events { moves: Set.of(made else []), has_cut: made is none })
  @curve = step.curve
  @crossings = step.crossings
}
