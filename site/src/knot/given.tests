import ../testing/knots { Letter, code_of, conway_dowker, conway_gauss, kinks, knotted, text_of }
import ./notations

fn gauss_for(text: Str) -> Text { text_of(read(text).route.symbols) }

test gauss_for {
  "o7+ u7+"                         => "O7+ U7+"
  "PD[X[1,4,2,5], X[3,8,4,9], X[5,10,6,1], X[9,6,10,7], X[7,2,8,3]]" => "U1- O2- U3- O1- U4- O5- U2- O3- U5- O4-"
  "[[1,5,2,4],[3,1,4,6],[5,3,6,2]]" => "U1+ O2+ U3+ O1+ U2+ O3+"
  "PD[X[1,2,2,1]]"                  => "U1- O1-"
  "PD[X[1,1,2,2]]"                  => "U1+ O1+"
  "PD[X[2,2,1,1]]"                  => "O1+ U1+"
  "PD[X[2,1,1,2]]"                  => "O1- U1-"
  "PD[]"                            => ""
  "DT[]"                            => ""
  "-2"                              => "U1+ O1+"
  "DT[4, 6, 2, 10, 12, 8]"          => "O1+ U2+ O3+ U1+ O2+ U3+ O4+ U5+ O6+ U4+ O5+ U6+"
  conway_dowker                     => conway_gauss
}

fn refusal(text: Str) -> Refusal? {
  _ = read(text) catch found { return found }
  none
}

test refusal {
  "O1+ U2+ O3+ U1+ O2+"             => some(:disagreement(:wrong_passes(3)))
  "O1+ O1+"                         => some(:disagreement(:wrong_passes(1)))
  "O1+ U1+ O1+ U1+"                 => some(:disagreement(:wrong_passes(1)))
  "O1+ U2+ O3+ U1- O2+ U3+"         => some(:disagreement(:two_signs(1)))
  "DT[4, 4, 2]"                     => some(:disagreement(:repeated_number(4)))
  "DT[4, -4, 2]"                    => some(:disagreement(:repeated_number(4)))
  "DT[4, 5, 2]"                     => some(:disagreement(:stray_number(5, 6)))
  "DT[4, -8, 2]"                    => some(:disagreement(:stray_number(-8, 6)))
  "DT[0]"                           => some(:disagreement(:stray_number(0, 2)))
  "-9223372036854775808"            => some(:disagreement(:stray_number(Int.min_value(), 2)))
  "[[0,4,1,3],[2,0,3,5],[4,2,5,1]]" => some(:disagreement(:stray_edge(0, 6)))
  "[[1,5,2,4],[3,1,4,6],[5,3,6,1]]" => some(:disagreement(:wrong_ends(1)))
  "[[2,4,1,5],[3,1,4,6],[5,3,6,2]]" => some(:disagreement(:out_of_order(2, 1)))
  "[[1,6,2,4],[3,1,4,5],[5,3,6,2]]" => some(:disagreement(:out_of_order(6, 4)))
  "PD[X[4,1,3,2], X[2,3,1,4]]"      => some(:disagreement(:several_loops))
  "PD[X[1,2,1,2]]"                  => some(:disagreement(:several_loops))
  "PD[X[1,2,2,1], X[3,4,4,3]]"      => some(:disagreement(:several_loops))
  "O1+ O2+ U1+ U2+"                 => some(:impossible)
  "O1+ U2+ O3- U1+ O2+ U3-"         => some(:impossible)
  "DT[4, 6, 8, 10, 2]"              => some(:impossible)
  "[[1,4,2,5],[3,1,4,6],[5,3,6,2]]" => some(:impossible)
}

test "a code with several faults gets the first refusal that applies" {
  expect refusal(kinks(40)) is none and refusal(kinks(41)) == some(:too_many(41))
  expect refusal("{kinks(41)} X") == some(:unreadable(:wrong("X", :pass)))
  expect refusal("{kinks(40)} O99+") == some(:too_many(41))
  expect refusal("2 ".repeat(41)) == some(:too_many(41))
  expect refusal("[{"[1,1,1,1]".repeat(41)}]") == some(:too_many(41))
  expect refusal("O1+ O2+ U1+ U2+ O3+") == some(:disagreement(:wrong_passes(3)))
}

test "each code that the page writes for a braid is read back" (letters: List<Letter>) {
  code = knotted(letters[..min(letters.size, 37)])
  if code.passes.is_empty() {
    expect refusal(code.text()) == some(:unreadable(:empty))
  } else {
    expect gauss_for(code.text()) == code.text()
  }

  planar = code_of(gauss_for(notations.planar_text(code)))
  expect notations.planar_text(planar) == notations.planar_text(code)
  dowker = code_of(gauss_for(notations.dowker_text(code)))
  expect notations.dowker_text(dowker) == notations.dowker_text(code)
}

test "a small PD code is refused, or is that of its route" {
  for digits in 0..4.pow(8) {
    edges = List.filled_by(8, place => digits / 4.pow(place) % 4 + 1)
    entries = edges.chunks(4).map(it => [it[0], it[1], it[2], it[3]])
    route = (planar_route(entries) catch _ { continue }) else continue
    expect notations.planar(code_of(text_of(route.symbols))).sorted() == entries.sorted()
  }
}
