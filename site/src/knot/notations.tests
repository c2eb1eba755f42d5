import ../testing/knots { Letter, code_of, flipped_trefoil_gauss, knotted }

test "the trefoil and the figure-eight get the Knot Atlas's codes" {
  trefoil = code_of("U1- O3- U2- O1- U3- O2-")
  expect planar_text(trefoil) == "PD[X[1,4,2,5], X[5,2,6,3], X[3,6,4,1]]"
  eight = code_of("O1+ U4- O3- U1+ O2+ U3- O4- U2+")
  expect planar_text(eight) == "PD[X[4,2,5,1], X[2,7,3,8], X[6,3,7,4], X[8,6,1,5]]"
  expect dowker_text(eight) == "DT[4, 6, 8, 2]"
}

expect dowker_text(code_of(flipped_trefoil_gauss)) == "DT[4, 6, -2]"
expect dowker_text(code_of("")) == "DT[]" and planar_text(code_of("")) == "PD[]"

test "each edge has two ends" (letters: List<Letter>) {
  code = knotted(letters)
  for edge in 1..=code.passes.size {
    expect planar(code).sum(edges => edges.count(end => end == edge)) == 2
  }
}
