// Tells from two codes which Reidemeister moves lead from one to the other.
import ./gauss { Code, Symbol }

pub table Move | numeral: Str {
  twist        | "I"
  poke         | "II"
  slide        | "III"
}

// The codes are those of a curve a moment apart. Returns none if Reidemeister moves don't explain
// the difference, as when one strand has gone through another.
pub fn between(before: Code, after: Code) -> List<Move>? {
  compare(before.symbols(), after.symbols(), shared_numbers(before, after))
}

// The same, for a moment that can't be cut any shorter. A curve of straight segments can make
// several moves at once, where a smooth one would make them in turn. When a sharp tip folds over,
// it makes a twist and slides that past any strand across the tip. When two segments line up, a
// poke ends at one end of them and another begins at the other, with the first one's numbers.
pub fn at_once(before: Code, after: Code) -> List<Move>? {
  var shared = shared_numbers(before, after)
  if with_slides(before.symbols(), after.symbols(), shared, 2) is some(moves) { return moves }
  for number in barely_poked(before) + barely_poked(after) { _ = shared.swap_remove(number) }
  with_slides(before.symbols(), after.symbols(), shared, 2)
}

fn shared_numbers(before: Code, after: Code) -> Set<Int> {
  earlier = Set.of(before.passes.map(pass => pass.number))
  Set.of(after.passes.map(pass => pass.number).filter(number => earlier.has(number)))
}

// The crossings of each poke that has only just begun, or is just about to end.
fn barely_poked(code: Code) -> List<Int> {
  all = edges(code.symbols())
  var numbers = List<Int>()
  for index in 1..code.passes.size {
    if code.passes[index].along - code.passes[index - 1].along > 0.5 { continue }
    (a, b) = all[index - 1]
    (top_a, top_b) = (Symbol { ..a, is_over: true }, Symbol { ..b, is_over: true })
    has_top_edge = all.has((top_a, top_b)) or all.has((top_b, top_a))
    if has_top_edge and is_poke(top_a, top_b, all) { numbers.extend([a.number, b.number]) }
  }

  numbers
}

fn with_slides(
  earlier: List<Symbol>,
  later: List<Symbol>,
  shared: Set<Int>,
  most: Int,
) -> List<Move>? {
  if compare(earlier, later, shared) is some(moves) { return moves }
  if most == 0 { return none }
  choices = slides(earlier, shared).map(slid => (slid, later))
    + slides(later, shared).map(slid => (earlier, slid))
  for (from, to) in choices {
    if with_slides(from, to, shared, most - 1) is some(moves) { return moves + [Move.slide] }
  }

  none
}

// What the lap can become by sliding a triangle, of which some corner isn't shared.
fn slides(lap: List<Symbol>, shared: Set<Int>) -> List<List<Symbol>> {
  var found = List<List<Symbol>>()
  for start, symbol in lap {
    if shared.has(symbol.number) { continue }
    for way in [1, -1] {
      sides = triangle_from(lap, start, way) else continue
      if not sides.any(((from, to)) => lap[from].is_over and lap[to].is_over) { continue }
      var slid = lap
      for (from, to) in sides { slid.swap(from, to) }
      found.push(slid)
    }
  }

  found
}

// Sets off forward or back and turns left at each crossing. If that goes round a triangle, this
// returns the indexes at the ends of its sides.
fn triangle_from(lap: [Symbol], start: Int, first_way: Int) -> List<(Int, Int)>? {
  var sides = List<(Int, Int)>(), from = start, way = first_way
  for _ in 0..3 {
    to = (from + way).floor_mod(lap.size)
    sides.push((from, to))
    from = try lap.find(Symbol { ..lap[to], is_over: not lap[to].is_over })
    if lap[to].is_over != lap[to].is_positive { way = -way }
  }

  corners = Set.of(sides.map(side => lap[side.0].number))
  if from == start and way == first_way and corners.size == 3 { sides } else { none }
}

fn compare(take earlier: List<Symbol>, take later: List<Symbol>, shared: Set<Int>) -> List<Move>? {
  undone = try remove_extras(edit earlier, shared)
  done = try remove_extras(edit later, shared)
  if is_same_loop(earlier, later) { return undone + done }
  if is_slide(earlier, later) { undone + [Move.slide] + done } else { none }
}

// Takes out the crossings that aren't shared, by undoing pokes and at most one twist. Two
// twists that go at the same moment are really a clasp that was pulled apart.
fn remove_extras(edit lap: List<Symbol>, shared: Set<Int>) -> List<Move>? {
  var moves = List<Move>()
  while lap.any(symbol => not shared.has(symbol.number)) {
    extras = edges(lap).filter(((a, b)) => not shared.has(a.number) and not shared.has(b.number))
    poke = extras.first_where(((a, b)) => is_poke(a, b, extras))
    if poke is none and moves.has(:twist) { return none }
    (from, to) = try (poke else extras.first_where(((a, b)) => a.number == b.number))
    moves.push(if from.number == to.number { :twist } else { :poke })
    lap.retain(symbol => symbol.number != from.number and symbol.number != to.number)
  }

  moves
}

// One strand goes over two crossings of opposite signs in a row, and another goes under both.
fn is_poke(a: Symbol, b: Symbol, among: [(Symbol, Symbol)]) -> Bool {
  (below_a, below_b) = (Symbol { ..a, is_over: false }, Symbol { ..b, is_over: false })
  a.is_over
    and b.is_over
    and a.is_positive != b.is_positive
    and (among.has((below_a, below_b)) or among.has((below_b, below_a)))
}

// A slide turns round the three edges of a triangle, one of which has to lie over the other two.
fn is_slide(earlier: [Symbol], later: [Symbol]) -> Bool {
  later_edges = Set.of(edges(later))
  var slid = earlier.map(symbol => symbol), corners = List<Int>(), has_top_edge = false
  for index, (a, b) in edges(earlier) {
    if not later_edges.has((b, a)) { continue }
    slid.swap(index, (index + 1) % slid.size)
    corners.extend([a.number, b.number])
    if a.is_over and b.is_over { has_top_edge = true }
  }

  has_top_edge and corners.size == 6 and Set.of(corners).size == 3 and is_same_loop(slid, later)
}

fn edges(lap: [Symbol]) -> List<(Symbol, Symbol)> {
  List.filled_by(lap.size, i => (lap[i], lap[(i + 1) % lap.size]))
}

// A crossing that slips past the starting point moves from one end of the code to the other.
fn is_same_loop(a: [Symbol], b: [Symbol]) -> Bool {
  first = a.first() else return b.is_empty()
  start = b.find(first) else return false
  a == b[start..] + b[..start]
}
