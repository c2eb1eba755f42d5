// The Jones polynomial, by way of the Kauffman bracket.
//
// The bracket adds up both ways of smoothing every crossing. Here the crossings are smoothed one at
// a time, and the choices that connect the loose ends alike are added together as we go, so there
// are hundreds of states where there would be billions.
import ./gauss { Code }
import ./notations
import ./polynomial { Polynomial }

// Past this, the work could hold up a drag.
pub const most_crossings = 40

// The edges at the two ends of each path through the crossings that are smoothed so far, in order.
type Paths = List<(Int, Int)>

pub fn of(code: Code) -> Polynomial? {
  if code.passes.size > 2 * most_crossings { return none }
  writhe = code.visits().sum(visits => if visits.is_positive { 1 } else { -1 })

  // This multiplies by -A³ to the power of minus the writhe, and then writes t for A⁻⁴.
  var jones = Polynomial.zero()
  for power, coefficient in bracket(notations.planar(code)).terms {
    jones.add_term(
      (3 * writhe - power) / 4,
      if writhe % 2 == 0 { coefficient } else { -coefficient },
    )
  }

  jones
}

pub fn determinant(jones: Polynomial) -> Int { jones.at_minus_one().abs() }

fn bracket(take crossings: List<[Int; 4]>) -> Polynomial {
  // Cutting one edge leaves one loop open and uncounted, which gives the unknot a bracket of 1.
  if not crossings.is_empty() { crossings[0][0] = 0 }

  var states = Map<Paths, Polynomial>(), reached = Set<Int>()
  states[Paths()] = Polynomial(0, [1])
  while not crossings.is_empty() {
    // The crossing with the most ties to those that are done leaves the fewest loose ends.
    crossings.sort_by(edges => edges.count(edge => not reached.has(edge)))
    edges = crossings.remove(0)
    for edge in edges { reached.add(edge) }
    states = smooth(states, edges)
  }

  states.values()[0]
}

fn smooth(states: Map<Paths, Polynomial>, edges: [Int; 4]) -> Map<Paths, Polynomial> {
  [a, b, c, d] = edges
  var next = Map<Paths, Polynomial>()
  for paths, sum in states {
    for (power, joins) in [(1, [(a, b), (c, d)]), (-1, [(a, d), (b, c)])] {
      var joined = paths, loops = 0
      for (from, to) in joins {
        if join(edit joined, from, to) { loops += 1 }
      }

      next.get_or_insert(joined.sorted(), Polynomial.zero()).add_product(sum, weight(power, loops))
    }
  }

  next
}

// A to this power, times -A² - A⁻² for each loop that was closed.
fn weight(power: Int, loops: Int) -> Polynomial {
  match loops {
    0 => Polynomial(power, [1])
    1 => Polynomial(power - 2, [-1, 0, 0, 0, -1])
    else => Polynomial(power - 4, [1, 0, 0, 0, 2, 0, 0, 0, 1])
  }
}

// Returns true if joining these edges closes a loop.
fn join(edit paths: Paths, from: Int, to: Int) -> Bool {
  start = take_far_end(edit paths, from)
  if start == to { return true }
  end = take_far_end(edit paths, to)
  paths.push((min(start, end), max(start, end)))
  false
}

// Removes the path that ends at this edge, and returns its other end. A new edge is its own other
// end.
fn take_far_end(edit paths: Paths, edge: Int) -> Int {
  index = paths.find_where(((a, b)) => a == edge or b == edge) else return edge
  (a, b) = paths.swap_remove(index)
  if a == edge { b } else { a }
}
