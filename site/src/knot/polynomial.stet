// A polynomial in one variable, whose powers may be negative.

// `terms` has the coefficient of each power, and never holds a zero.
pub type Polynomial { pub readonly terms: Map<Int, Int> }

// The coefficients are those of `lowest` and the powers after it.
pub fn Polynomial.new(lowest: Int, coefficients: [Int]) -> Polynomial {
  var polynomial = Polynomial.zero()
  for index, coefficient in coefficients { polynomial.add_term(lowest + index, coefficient) }
  polynomial
}

pub fn Polynomial.zero() -> Polynomial { Polynomial { terms: Map() } }

pub fn Polynomial.add_term(edit self, power: Int, coefficient: Int) {
  sum = (@terms.get(power) else 0) + coefficient
  if sum == 0 { _ = @terms.swap_remove(power) } else { @terms[power] = sum }
}

pub fn Polynomial.add_product(edit self, a: Polynomial, b: Polynomial) {
  for a_power, a_coefficient in a.terms {
    for b_power, b_coefficient in b.terms {
      @add_term(a_power + b_power, a_coefficient * b_coefficient)
    }
  }
}

// Replaces the variable by its inverse.
pub fn Polynomial.mirrored(self) -> Polynomial {
  var mirror = Polynomial.zero()
  for power, coefficient in @terms { mirror.add_term(-power, coefficient) }
  mirror
}

pub fn Polynomial.at_minus_one(self) -> Int {
  @terms.map((power, coefficient) => if power % 2 == 0 { coefficient } else { -coefficient }).sum()
}

pub fn Polynomial.text(self) -> Text {
  var text = ""
  for index, power in @terms.keys().sorted() {
    coefficient = @terms[power]
    text.add(sign_text(index == 0, coefficient < 0))
    if coefficient.abs() != 1 or power == 0 { text.add("{coefficient.abs()}") }
    if power != 0 {
      text.add(if power == 1 { "t" } else { "t{superscript(power)}" })
    }
  }

  text
}

table sign_text(is_first: Bool, is_negative: Bool) -> Str {
  true  | false => ""
  true  | true  => "−"
  false | false => " + "
  false | true  => " − "
}

fn superscript(number: Int) -> Text {
  if number < 0 { return "⁻{superscript(-number)}" }
  digit = ["⁰", "¹", "²", "³", "⁴", "⁵", "⁶", "⁷", "⁸", "⁹"][number % 10]
  if number < 10 { "{digit}" } else { "{superscript(number / 10)}{digit}" }
}

expect Polynomial(-1, [-1, 1, -2, 0, 1]).text() == "−t⁻¹ + 1 − 2t + t³"
expect Polynomial(10, [3]).mirrored().text() == "3t⁻¹⁰"
