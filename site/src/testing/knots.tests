// Codes for the tests, which are made without drawing anything.
import ../geometry/curve { Place }
import ../geometry/meetings { Meeting }
import ../geometry/vector { Vector }
import ../knot/crossings { Crossing, Crossings }
import ../knot/gauss { Code, Pass, Symbol }

// The drawing that the page opens on, and the same with crossing 2 flipped, which is the unknot.
pub const trefoil_gauss = "O1+ U2+ O3+ U1+ O2+ U3+"
pub const flipped_trefoil_gauss = "O1+ O2- O3+ U1+ U2- U3+"

// Conway's knot has 11 crossings and no symmetry.
pub const conway_dowker = "4 8 12 2 -16 -18 6 -20 -22 -14 -10"

pub const conway_gauss =
  "O1+ U2+ O3+ U1+ O4- U5- O2+ U3+ U6+ O7- U8- U4- O5- O9- U10- O6+ U11+ O8- U9- O10- U7- O11+"

// "O1+ U1+ O2+ U2+" and so on.
pub fn kinks(count: Size) -> Text { List.filled_by(count, i => "O{i + 1}+ U{i + 1}+").join(" ") }

// "O1+ O2+" and so on, and then back down to "U1+". Each loop lies inside the one before.
pub fn nest(count: Size) -> Text {
  (List.filled_by(count, i => "O{i + 1}+") + List.filled_by(count, i => "U{count - i}+")).join(" ")
}

// Writes a code such as "O1+ U1+".
pub fn text_of(symbols: [Symbol]) -> Text {
  symbols
    .map(
      it => "{if it.is_over { "O" } else { "U" }}{it.number}{if it.is_positive { "+" } else { "-" }}"
    )
    .join(" ")
}

// Reads a code such as "O1+ U1+".
pub fn code_of(text: Str) -> Code {
  var passes = List<Pass>()
  for word in text.words() {
    number = word[1..word.size - 1].to_int() else panic("{word} has no number")
    (is_over, is_positive) = (word.starts_with("O"), word.ends_with("+"))
    passes.push(Pass { number, is_over, is_positive, along: F64(passes.size) })
  }

  code_with(passes)
}

// The closure of a braid, or none if that has several loops. In the word, 2 crosses the second
// strand over the third, and -2 crosses it under.
pub fn closure(word: [Int]) -> Code? {
  var passes = List<Pass>(), strand = 1
  loop {
    for index, letter in word {
      left = letter.abs()
      if strand != left and strand != left + 1 { continue }
      (is_over, is_positive) = ((strand == left) == (letter > 0), letter > 0)
      passes.push(Pass { number: index + 1, is_over, is_positive, along: F64(passes.size) })
      strand = 2 * left + 1 - strand
    }

    if strand == 1 { break }
  }

  if passes.size == 2 * word.size { code_with(passes) } else { none }
}

pub fn braid(word: [Int]) -> Code { closure(word) else panic("that's a link") }

pub type Letter = Int where -3 <= it <= 3 and it != 0

// Makes a knot of any braid on four strands, by adding the crossings that join its loops.
pub fn knotted(letters: [Letter]) -> Code {
  word = letters.map(letter => Int(letter))
  endings: List<List<Int>> = [[], [1], [2], [3], [1, 2], [1, 3], [2, 3], [1, 2, 3]]
  endings.filter_map(ending => closure(word + ending))[0]
}

fn code_with(passes: [Pass]) -> Code {
  var crossings = Crossings()
  for index, pass in passes {
    later = passes[index + 1..].first_where(other => other.number == pass.number) else continue
    sine = if pass.is_over == pass.is_positive { -1.0 } else { 1.0 }
    meeting = Meeting { first: place_of(pass), second: place_of(later), sine }
    crossings.add(Crossing { number: pass.number, meeting, is_first_over: pass.is_over })
  }

  Code(crossings)
}

fn place_of(pass: Pass) -> Place {
  Place { spot: Vector(0.0, 0.0), along: pass.along, parameter: 0.0 }
}
