import ../testing/knots { Letter, braid, code_of, knotted, trefoil_gauss }

expect find(code_of(trefoil_gauss))?.colors == [:blue, :red, :red, :gold, :gold, :blue]
expect find(code_of("")) is none
expect find(code_of("O1+ U1+")) is none
expect find(braid([1, -2, 1, -2])) is none
expect find(braid([1, 1, 1, 2])) is not none

test "the check refuses one color, two colors at a crossing, and a change on an overpass" {
  code = code_of(trefoil_gauss)
  expect checked(code, List.filled(6, Color.red)) is none
  expect checked(code, [:blue, :red, :red, :red, :red, :blue]) is none
  expect checked(code_of("O1+ O2- U2- U1+"), [:blue, :red, :red, :red]) is none
}

// Tries every way to color the arcs, by walking the code.
fn has_coloring(code: Code) -> Bool {
  count = code.passes.size / 2
  for attempt in 0..3.pow(count) {
    var seen = Map<Int, Set<Int>>(), used = Set<Int>(), arc = 0
    for pass in code.passes {
      edit here = seen.get_or_insert(pass.number, Set())
      here.add(attempt / 3.pow(arc) % 3)
      if not pass.is_over { arc = (arc + 1) % count }
      here.add(attempt / 3.pow(arc) % 3)
      used.add(attempt / 3.pow(arc) % 3)
    }

    if used.size > 1 and seen.all((_, colors) => colors.size != 2) { return true }
  }

  false
}

test "a coloring is found just when trying them all finds one" (letters: [Letter; 5]) {
  code = knotted(letters)
  expect (find(code) is not none) == has_coloring(code)
}

test "a two-strand torus knot has a coloring just when 3 divides its crossings" {
  count = 2 * each(0..12) + 1
  expect (find(braid(List.filled(count, 1))) is not none) == (count % 3 == 0)
}
