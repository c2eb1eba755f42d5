import ../testing/knots { Letter, braid, code_of, knotted }
import ./coloring

expect of(code_of(each("", "O1+ U1+", "U1- O1-", "O1+ O2- U2- U1+")))?.text() == "1"
expect of(braid([1, 1, 1]))?.text() == "t + t³ − t⁴"
expect of(braid([-1, -1, -1]))?.text() == "−t⁻⁴ + t⁻³ + t⁻¹"
expect of(braid([1, -2, 1, -2]))?.text() == "t⁻² − t⁻¹ + 1 − t + t²"

test "the largest drawing that gets a polynomial has 40 crossings" {
  weave = List.filled_by(40, i => if i % 2 == 0 { 1 } else { -2 })

  // The determinant of this Turk's head is the 40th Lucas number, less 2.
  expect of(braid(weave)).map(jones => determinant(jones)) == 228_826_125
  expect of(braid(List.filled(41, 1))) is none
}

// The two answers come from algorithms that share nothing but the code.
test "a knot is three-colorable just when 3 divides its determinant" (letters: [Letter; 12]) {
  code = knotted(letters)
  jones = of(code) else panic("it's small enough")
  expect (determinant(jones) % 3 == 0) == (coloring.find(code) is not none)
  expect jones.terms.values().sum() == 1
}
