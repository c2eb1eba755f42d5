import ../testing/knots { code_of, flipped_trefoil_gauss, trefoil_gauss }

fn moves(before: Str, after: Str) -> List<Move>? { between(code_of(before), code_of(after)) }

expect moves(trefoil_gauss, "U3+ O1+ U2+ O3+ U1+ O2+") == []
expect moves("", "O1- U1-") == [:twist]
expect moves("U4+ {trefoil_gauss} O4+", trefoil_gauss) == [:twist]
expect moves("O1+ O2- U2- U1+", "") == [:poke]
expect moves(trefoil_gauss, "O4+ O5- O1+ U2+ O3+ U4+ U5- U1+ O2+ U3+") == [:poke]

test "pulling a clasp apart is no move, even if it looks like two twists" {
  expect moves(trefoil_gauss, "U2+ O2+") is none
  expect moves("O1- U2- O2- U1-", "") is none
}

test "a triangle can slide only if one of its strands is on top" {
  expect moves(flipped_trefoil_gauss, "O2- O1+ U1+ O3+ U3+ U2-") == [:slide]
  expect moves(trefoil_gauss, "U2+ O1+ U1+ O3+ U3+ O2+") is none
}

test "flipping a crossing is no move" { expect moves(trefoil_gauss, flipped_trefoil_gauss) is none }

test "a tip can fold over a strand that's between its sides, but only one way" {
  before = code_of("U1- O2- U2- O1-")
  expect between(before, code_of("U5+ U1- O2- O5+ O1- U2-")) is none
  expect at_once(before, code_of("U5+ U1- O2- O5+ O1- U2-")) == [:twist, :slide]
  expect at_once(before, code_of("O5- U1- O2- U5- O1- U2-")) is none
}

test "several moves at once don't explain a real cut" {
  expect at_once(code_of(trefoil_gauss), code_of(each("U2+ O2+", "U2+ O1+ U1+ O3+ U3+ O2+")))
    is none
  expect at_once(code_of("O1- U2- O2- U1-"), code_of("")) is none
}
