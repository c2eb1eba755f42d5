// Well-known knots, by their Jones polynomials. Different knots can share a polynomial, so a match
// is evidence and not proof.
import ./polynomial { Polynomial }

// Each has a name, its lowest power and its coefficients. All the prime knots up to 7 crossings are
// here.
const entries: List<(Text, Int, List<Int>)> = [
  ("Unknot, 0₁", 0, [1]),
  ("Right-handed trefoil, 3₁", 1, [1, 0, 1, -1]),
  ("Left-handed trefoil, 3₁", -4, [-1, 1, 0, 1]),
  ("Figure-eight, 4₁", -2, [1, -1, 1, -1, 1]),
  ("Cinquefoil, 5₁", 2, [1, 0, 1, -1, 1, -1]),
  ("Three-twist knot, 5₂", 1, [1, -1, 2, -1, 1, -1]),
  ("Stevedore knot, 6₁", -2, [1, -1, 2, -2, 1, -1, 1]),
  ("Knot 6₂", -1, [1, -1, 2, -2, 2, -2, 1]),
  ("Knot 6₃", -3, [-1, 2, -2, 3, -2, 2, -1]),
  ("Septafoil, 7₁", 3, [1, 0, 1, -1, 1, -1, 1, -1]),
  ("Knot 7₂", 1, [1, -1, 2, -2, 2, -1, 1, -1]),
  ("Knot 7₃", 2, [1, -1, 2, -2, 3, -2, 1, -1]),
  ("Endless knot, 7₄", 1, [1, -2, 3, -2, 3, -2, 1, -1]),
  ("Knot 7₅", 2, [1, -1, 3, -3, 3, -3, 2, -1]),
  ("Knot 7₆", -1, [1, -2, 3, -3, 4, -3, 2, -1]),
  ("Knot 7₇", -3, [-1, 3, -3, 4, -4, 3, -2, 1]),
  ("Carrick mat, 8₁₈", -4, [1, -4, 6, -7, 9, -7, 6, -4, 1]),
  ("Torus knot, 8₁₉", 3, [1, 0, 1, 0, 0, -1]),
  ("Granny knot, 3₁ # 3₁", 2, [1, 0, 2, -2, 1, -2, 1]),
  ("Square knot, 3₁ # 3₁*", -3, [-1, 1, -1, 3, -1, 1, -1]),
]

// A knot and its mirror image get the same name, unless both are listed.
pub fn name_for(jones: Polynomial) -> Text? { listed(jones) else listed(jones.mirrored()) }

fn listed(jones: Polynomial) -> Text? {
  for (name, lowest, coefficients) in entries {
    if Polynomial(lowest, coefficients) == jones { return name }
  }

  none
}
