// Why "No" is right: any coloring would give the equations a solution that isn't all zeros.
part of coloring

spec fn underpasses(passes: [Pass]) -> Int { passes.count(pass => not pass.is_over) }

spec fn are_arcs(arcs: [Int], passes: [Pass], arc_count: Int) -> Bool {
  arc_count > 0
    and arcs.size == passes.size
    and every edge, arc in arcs { arc == underpasses(passes[..edge + 1]) % arc_count }
}

// An equation that either fixes arc 0, or is the rule at some crossing.
spec fn is_fair(sum: [Int], passes: [Pass], arcs: [Int]) -> Bool {
  require arcs.size == passes.size

  sum == [0] or any visits: gauss.Visits {
    visits.matches(passes)
      and sum == [arcs[visits.over], arcs[visits.under], arcs[edge_before(visits.under, arcs.size)]]
  }
}

// How far an edge's color is from the one that the curve starts with.
spec fn shade(colors: [Color], edge: Int) -> Int {
  require 0 <= edge < colors.size

  Int(colors[edge]) - Int(colors[colors.size - 1])
}

// The shade at the start, and after each underpass among the first `count` passes.
spec fn shades(colors: [Color], passes: [Pass], count: Int) -> [Int] {
  require 0 <= count <= passes.size, colors.size == passes.size
  claim result.size == underpasses(passes[..count]) + 1 and result[0] == 0
  claim every value in result { -2 <= value <= 2 }

  if count == 0 { return [0] }
  earlier = shades(colors, passes, count - 1)
  if passes[count - 1].is_over { earlier } else { earlier + [shade(colors, count - 1)] }
}

proof fn arc_has_one_shade(colors: [Color], code: Code, count: Int) {
  require is_coloring(colors, code.passes), 0 <= count <= colors.size
  claim every edge in 0..count {
    shades(colors, code.passes, count).get(underpasses(code.passes[..edge + 1]))
      == shade(colors, edge)
  }

  if count > 0 { arc_has_one_shade(colors, code, count - 1) }
}

proof fn fair_sum_holds(sum: [Int], values: [Int], colors: [Color], passes: [Pass], arcs: [Int]) {
  require is_coloring(colors, passes), arcs.size == passes.size, is_fair(sum, passes, arcs)
  require values.get(0) == 0, every edge, arc in arcs { values.get(arc) == shade(colors, edge) }
  claim mod_three.total(sum, values) % 3 == 0
}

proof fn none_is_missed(code: Code, arcs: [Int], arc_count: Int, sums: [List<Int>]) {
  require arc_count == underpasses(code.passes), are_arcs(arcs, code.passes, arc_count)
  require every sum in sums { is_fair(sum, code.passes, arcs) }
  require mod_three.force_zeros(sums, arc_count)
  claim every colors: List<Color> {
    if is_coloring(colors, code.passes) { false }
  } by {
    arc_has_one_shade(colors, code, colors.size)

    // The arcs' shades solve the equations.
    spec values = shades(colors, code.passes, colors.size)[..arc_count]
    prove every sum in sums { mod_three.total(sum, values) % 3 == 0 } by {
      fair_sum_holds(sum, values, colors, code.passes, arcs)
    }

    prove every i in 0..arc_count { values[i] % 3 == 0 }

    // So they're all zero, and there's only one color.
    prove every edge in 0..colors.size { shade(colors, edge) == 0 }
  }
}
