test "a Gauss code is read in either case, with any separators and either minus" {
  expect parse(" u7-,o999+\r\n\u{a0}O7−,, ") == :gauss([
    Symbol { number: 7, is_over: false, is_positive: false },
    Symbol { number: 999, is_over: true, is_positive: true },
    Symbol { number: 7, is_over: true, is_positive: false },
  ])
}

test "a DT code is read with or without its name and brackets" {
  text = each("DT[4, -6, 2]", "dt [4,−6,2]\n", "[ 4 -6 2 ]", "4 −6\n2", "4,-6,+2")
  expect parse(text) == :dowker([4, -6, 2])
}

test "a PD code is read with or without its names" {
  text = each("PD[X[1,5,2,4], X[3,1,4,6]]", "pd [x [1 5 2 4]x[3,1,4,6]\n]", "[[1,5,2,4],[3,1,4,6]]")
  expect parse(text) == :planar([[1, 5, 2, 4], [3, 1, 4, 6]])
}

expect parse("DT[]") == :dowker([]) and parse("[]") == :dowker([]) and parse("PD[]") == :planar([])
expect parse(each("", " ,\n")) fails Unreadable.empty

fn fault(text: Str) -> Unreadable? {
  _ = parse(text) catch found { return found }
  none
}

test fault {
  "O1+ U2+ X3+ Y4+"             => some(:wrong("X3+", :pass))
  "o1+ u1"                      => some(:wrong("u1", :pass))
  "O0+ U0+"                     => some(:wrong("O0+", :pass))
  "O1000− U1000−"               => some(:wrong("O1000−", :pass))
  "O+1+"                        => some(:wrong("O+1+", :pass))
  "O1+ 4"                       => some(:wrong("4", :pass))
  "trefoil"                     => some(:wrong("trefoil", :code))
  "]"                           => some(:wrong("]", :code))
  "4 6 O1+"                     => some(:wrong("O1+", :number))
  "4 6 2]"                      => some(:wrong("]", :number))
  "DT[4, six, 2"                => some(:wrong("six", :number))
  "DT[4, 99999999999999999999]" => some(:wrong("99999999999999999999", :number))
  "DT[[4, 6, 2]]"               => some(:wrong("[", :number))
  "DT[4, 6, 2] 8"               => some(:wrong("8", :nothing))
  "DT[4, 6, 2"                  => some(:unclosed("DT["))
  "PD[X[1,2,2], X[1,2,2,1]]"    => some(:wrong("X[1,2,2]", :entry))
  "PD[X[1,2,2,1,3]]"            => some(:wrong("X[1,2,2,1,3]", :entry))
  "PD[X[1,2,é,2,1]]"            => some(:wrong("X[1,2,é,2,1]", :entry))
  "PD[Y[1,2,2,1]]"              => some(:wrong("Y[1,2,2,1]", :entry))
  "PD[1,2,2,1]"                 => some(:wrong("1", :entry))
  "PD[X[1,2,2,1]"               => some(:unclosed("PD["))
  "PD[X[1,2,2,1], X[3, "        => some(:unclosed("X[3,"))
}

type Piece = Int where 0 <= it < 12

test "whatever is quoted was typed" (pieces: List<Piece>) {
  all = ["PD[", "DT[", "X[", "[", "]", ",", " ", "1", "−", "O", "+", "1,2,2,1"]
  text = pieces.map(piece => all[piece]).join("")
  if fault(text) is some(:wrong(part, _) | :unclosed(part)) { expect text.contains(part) }
}
