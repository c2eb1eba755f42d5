import ../testing/knots { code_of, conway_dowker, conway_gauss, text_of, trefoil_gauss }
import ../testing/routes { random_route }
import ./given

fn with_trefoil(text: Str) -> Verdict { compare(given.read(text), code_of(trefoil_gauss)) }

test with_trefoil {
  trefoil_gauss                     => :matches
  "4 6 2"                           => :matches
  "[[6,4,1,3],[4,2,5,1],[2,6,3,5]]" => :matches
  "U5+ O6+ U4+ O5+ U6+ O4+"         => :same_diagram
  "O2+ U1+ O3+ U2+ O1+ U3+"         => :same_diagram
  "[[1,5,2,4],[3,1,4,6],[5,3,6,2]]" => :same_diagram
  "-4 -6 -2"                        => :same_diagram
  "O1- U2- O3- U1- O2- U3-"         => :different
  "O1+ U2+ O3+ U1+ O2+ U3+ O4+ U4+" => :different
  "[[1,4,2,5],[3,6,4,1],[5,2,6,3]]" => :different
  "4 6 -2"                          => :different
  "DT[]"                            => :different
}

expect compare(given.read(each("DT[]", "PD[]")), code_of("")) is :matches

test "a DT code matches either hand of each part of a sum" {
  first = each(trefoil_gauss, "O1- U2- O3- U1- O2- U3-")
  second = each("O4+ U5+ O6+ U4+ O5+ U6+", "O4- U5- O6- U4- O5- U6-")
  expect compare(given.read("DT[4, 6, 2, 10, 12, 8]"), code_of("{first} {second}")) is :matches
}

test "a knot with no symmetry is the same diagram backward" {
  backward = code_of(conway_gauss.words().list().reversed().join(" "))
  expect compare(given.read(each(conway_gauss, conway_dowker)), backward) is :same_diagram
}

// The three codes as the page writes them, with a PD code's entries in order.
fn texts(code: Code) -> List<Text> {
  entries = notations.planar(code).sorted().map(([a, b, c, d]) => "[{a},{b},{c},{d}]")
  [code.text(), notations.dowker_text(code), "[{entries.join(",")}]"]
}

// Writes the code out from each start, in each direction, with each numbering of three crossings.
fn rewritings(code: Code) -> List<List<Text>> {
  var all = List<List<Text>>()
  for way in [code.symbols(), code.symbols().reversed()] {
    for start in 0..way.size {
      for numbers in [[1, 2, 3], [1, 3, 2], [2, 1, 3], [2, 3, 1], [3, 1, 2], [3, 2, 1]] {
        symbols =
          (way[start..] + way[..start]).map(it => Symbol { ..it, number: numbers[it.number - 1] })
        all.push(texts(code_of(text_of(symbols))))
      }
    }
  }

  all
}

test "the answer is that of writing the drawing's code out in every way" (seed: u16) {
  drawn = code_of(text_of(random_route(seed, 3).symbols))
  all = rewritings(drawn)
  others = List.filled_by(20, i => texts(code_of(text_of(random_route(seed + i + 1, 3).symbols))))
  for other in all + others {
    for notation, text in other {
      expected: Verdict = if texts(drawn)[notation] == text {
        :matches
      } else if all.any(rewritten => rewritten[notation] == text) {
        :same_diagram
      } else {
        :different
      }

      expect compare(given.read(text), drawn) == expected
    }
  }
}
