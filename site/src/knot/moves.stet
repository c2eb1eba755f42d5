// Tells from two codes which Reidemeister moves lead from one to the other.
import ./gauss { Code }

pub table Move | numeral: Str {
  twist        | "I"
  poke         | "II"
  slide        | "III"
}

// A pass without its distance along the curve, which changes with every motion.
data Mark { number: Int, is_over: Bool, is_positive: Bool }

// The codes are those of a curve a moment apart. Returns none if Reidemeister moves don't explain
// the difference, as when one strand has gone through another.
pub fn between(before: Code, after: Code) -> List<Move>? {
  var earlier = marks(before), later = marks(after)
  undone = try remove_extras(edit earlier, after)
  done = try remove_extras(edit later, before)
  if is_same_loop(earlier, later) { return undone + done }
  if is_slide(earlier, later) { undone + [Move.slide] + done } else { none }
}

fn marks(code: Code) -> List<Mark> {
  code.passes.map(pass => Mark {
    number: pass.number,
    is_over: pass.is_over,
    is_positive: pass.is_positive,
  })
}

// Takes out the crossings that `other` doesn't have, by undoing pokes and at most one twist. Two
// twists that go at the same moment are really a clasp that was pulled apart.
fn remove_extras(edit lap: List<Mark>, other: Code) -> List<Move>? {
  shared = Set.of(other.passes.map(pass => pass.number))
  var moves = List<Move>()
  while lap.any(mark => not shared.has(mark.number)) {
    extras = edges(lap).filter(((a, b)) => not shared.has(a.number) and not shared.has(b.number))
    poke = extras.first_where(((a, b)) => is_poke(a, b, extras))
    if poke is none and moves.has(:twist) { return none }
    (from, to) = try (poke else extras.first_where(((a, b)) => a.number == b.number))
    moves.push(if from.number == to.number { :twist } else { :poke })
    lap.retain(mark => mark.number != from.number and mark.number != to.number)
  }

  moves
}

// One strand goes over two crossings of opposite signs in a row, and another goes under both.
fn is_poke(a: Mark, b: Mark, among: [(Mark, Mark)]) -> Bool {
  (below_a, below_b) = (Mark { ..a, is_over: false }, Mark { ..b, is_over: false })
  a.is_over
    and b.is_over
    and a.is_positive != b.is_positive
    and (among.has((below_a, below_b)) or among.has((below_b, below_a)))
}

// A slide turns round the three edges of a triangle, one of which has to lie over the other two.
fn is_slide(earlier: [Mark], later: [Mark]) -> Bool {
  later_edges = Set.of(edges(later))
  var slid = earlier.map(mark => mark), corners = List<Int>(), has_top_edge = false
  for index, (a, b) in edges(earlier) {
    if not later_edges.has((b, a)) { continue }
    slid.swap(index, (index + 1) % slid.size)
    corners.extend([a.number, b.number])
    if a.is_over and b.is_over { has_top_edge = true }
  }

  has_top_edge and corners.size == 6 and Set.of(corners).size == 3 and is_same_loop(slid, later)
}

fn edges(lap: [Mark]) -> List<(Mark, Mark)> {
  List.filled_by(lap.size, i => (lap[i], lap[(i + 1) % lap.size]))
}

// A crossing that slips past the starting point moves from one end of the code to the other.
fn is_same_loop(a: [Mark], b: [Mark]) -> Bool {
  first = a.first() else return b.is_empty()
  start = b.find(first) else return false
  a == b[start..] + b[..start]
}
