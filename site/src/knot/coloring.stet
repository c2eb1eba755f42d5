// Three-colorings. An arc runs from one underpass to the next, and an edge from any pass to the
// next, so an arc is made of one or more edges.
import ./gauss { Code, Pass }
import ./mod_three

part proofs/coloring

pub type Color = blue | red | gold

// `colors[i]` is the color of the edge that leaves `code.passes[i]`.
pub type Coloring { pub readonly code: Code, pub readonly colors: List<Color> }
  claim is_coloring(@colors, @code.passes)

// These use more than one color, and obey the rule at every crossing.
pub spec fn is_coloring(colors: [Color], passes: [Pass]) -> Bool {
  colors.size == passes.size
    and (any color in colors { color != colors[0] })
    and every over, upper in passes {
      every under, lower in passes {
        if upper.number == lower.number and upper.is_over and not lower.is_over {
          obeys_rule(colors, over, under)
        }
      }
    }
}

pub spec fn can_be_colored(code: Code) -> Bool {
  any colors: List<Color> { is_coloring(colors, code.passes) }
}

// The upper strand keeps its color, and the three arcs are all alike or all different.
spec fn obeys_rule(colors: [Color], over: Int, under: Int) -> Bool {
  require 0 <= over < colors.size, 0 <= under < colors.size

  (a, b, c) = (colors[over], colors[under], colors[(under - 1).floor_mod(colors.size)])
  colors[(over - 1).floor_mod(colors.size)] == a
    and ((a == b and b == c) or (a != b and b != c and a != c))
}

// Returns a coloring that uses more than one color, or none if there isn't one. With the colors as
// numbers, the rule is that the three at a crossing add up to a multiple of 3.
pub fn find(code: Code) -> Coloring? {
  claim if result is some(coloring) { identical(coloring.code, code) }
  claim (result is not none) == can_be_colored(code)

  if code.passes.is_empty() { return none }
  arc_count = code.passes.count(pass => not pass.is_over)
  arcs = arc_of_each_edge(code.passes, arc_count)
  sums = equations(code, arcs)
  values = mod_three.nonzero_solution(sums, arc_count) else {
    proof none_is_missed(code, arcs, arc_count, sums)
    return none
  }

  checked(code, arcs.map(arc => Color.all[values[arc]])) else panic("the solver broke the rule")
}

// Arc 0 is the one that the curve starts on.
fn arc_of_each_edge(passes: [Pass], arc_count: Int) -> List<Int> {
  proved require arc_count > 0
  claim are_arcs(result, passes, arc_count)

  var arcs = List<Int>(), passed = 0
  for pass in passes {
    if not pass.is_over { passed += 1 }
    arcs.push(passed % arc_count)
  }

  arcs
}

// The last equation makes arc 0 zero, so that any other value is a second color.
fn equations(code: Code, arcs: [Int]) -> List<List<Int>> {
  proved require arcs.size == code.passes.size
  claim every sum in result { is_fair(sum, code.passes, arcs) }

  var sums = List<List<Int>>()
  for visits in code.visits() {
    arriving = edge_before(visits.under, arcs.size)
    sums.push([arcs[visits.over], arcs[visits.under], arcs[arriving]])
  }

  sums.push([0])
  sums
}

// Accepts the colors only if they keep the rules, so that the solver needs no proof.
fn checked(code: Code, take colors: List<Color>) -> Coloring? {
  if colors.size != code.passes.size or colors.all(color => color == colors[0]) { return none }
  for over, upper in code.passes {
    for under, lower in code.passes {
      if upper.number == lower.number and upper.is_over and not lower.is_over {
        if not fits(colors, over, under) { return none }
      }
    }
  }

  Coloring { code, colors }
}

fn fits(colors: [Color], over: Int, under: Int) -> Bool {
  require 0 <= over < colors.size, 0 <= under < colors.size
  claim result == obeys_rule(colors, over, under)

  sum = Int(colors[over]) + Int(colors[under]) + Int(colors[edge_before(under, colors.size)])
  colors[edge_before(over, colors.size)] == colors[over] and sum % 3 == 0
}

fn edge_before(pass: Int, edge_count: Int) -> Int {
  if pass == 0 { edge_count - 1 } else { pass - 1 }
}

// The colors of the upper arc, the one that arrives beneath it and the one that leaves.
pub fn Coloring.around(self, visits: gauss.Visits) -> List<Color> {
  [@colors[visits.over], @colors[edge_before(visits.under, @colors.size)], @colors[visits.under]]
}
