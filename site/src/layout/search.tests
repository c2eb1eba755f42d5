import ../drawing/examples { Example }
import ../drawing/export { Style }
import ../drawing/link
import ../drawing/scheme { Scheme }
import ../knot/gauss { Code }
import ../knot/notations
import ../testing/ink { picture_in_svg }
import ../testing/knots { conway_dowker, kinks, nest, text_of, trefoil_gauss }
import ../testing/routes { pairings, random_route, routes_with }
import ../testing/shapes

fn drawn_from(text: Str) -> Diagram {
  diagram_for(given.read(text)) else panic("{text} wasn't drawn")
}

// The Gauss code that someone would read off the ink, with each number printed.
fn seen_in(drawn: Diagram) -> Text {
  picture_in_svg(export.svg(drawn, Style {}, Scheme())).findings().gauss
}

test "knots of 3 to 12 crossings, in each notation, are drawn with their codes and with room" {
  text = each(
    "u7-, o2+, u30+, o7−, u4-, o30+, u2+, o4-",
    "PD[X[1,4,2,5], X[3,8,4,9], X[5,10,6,1], X[9,6,10,7], X[7,2,8,3]]",
    "[[1,5,2,4],[3,1,4,6],[5,3,6,2]]",
    conway_dowker,
    "DT[4, 8, 10, 14, 2, 16, 20, 6, 22, 12, 24, 18]",
  )

  drawn = drawn_from(text)
  expect seen_in(drawn) == text_of(given.read(text).route.symbols) and drawn.points.size <= 70
  for index, meeting in drawn.meetings() {
    expect meeting.sine.abs().asin().to_degrees() >= 40.0
    expect drawn.meetings()[..index].all(other => other.spot().distance(meeting.spot()) >= 40.0)
    expect drawn.points.all(point => point.spot().distance(meeting.spot()) > 18.0)
  }

  (xs, ys) = (drawn.points.map(point => point.x).sorted(), drawn.points.map(it => it.y).sorted())
  expect xs[xs.size - 1] - xs[0] > 450 and ys[ys.size - 1] - ys[0] > 450
}

test "kinks, nests and sums are drawn as they are" {
  text = each(
    "U1- O1-",
    "U1+ O1+",
    nest(12),
    kinks(12),
    "O1+ U2+ O3+ U1+ O2+ U3+ O4- U5- O6- U4- O5- U6-",
  )
  expect seen_in(drawn_from(text)) == text
}

test "an empty code gives a plain loop, which isn't the example that's never kept" {
  drawn = drawn_from(each("DT[]", "PD[]"))
  expect drawn.crossings.all.is_empty() and drawn != Example.unknot.diagram()
}

test "each example's three codes are drawn" {
  code = Code(each(Example.all).diagram().crossings)
  if not code.passes.is_empty() { expect seen_in(drawn_from(code.text())) == code.text() }
  (dowker, planar) = (notations.dowker_text(code), notations.planar_text(code))
  expect notations.dowker_text(Code(drawn_from(dowker).crossings)) == dowker
  expect notations.planar_text(Code(drawn_from(planar).crossings)) == planar
}

test "a drawing that's found is the same each time, and after a trip through its link" {
  drawn = drawn_from(conway_dowker)
  expect drawn == drawn_from(conway_dowker) and link.parse(link.write(drawn)) == drawn
}

test "points whose curve has another code are turned down" {
  points = Example.trefoil.diagram().points
  expect through(points, given.read(trefoil_gauss)) == Example.trefoil.diagram()
  expect through(points, given.read(each("O1- U2- O3- U1- O2- U3-", kinks(3), kinks(2)))) is none
}

test "every curve of up to 4 crossings is drawn, from each start and in each direction" {
  set_time_limit(120s)
  for route in routes_with(each(pairings(each(1..=4)))) {
    text = text_of(route.symbols)
    expect seen_in(drawn_from(text)) == text
  }
}

test "a curve of up to 12 crossings is drawn, however many kinks it has" (seed: u32) {
  set_time_limit(120s)
  route = random_route(seed, 12 - seed % 3, kinks: 0.02 + 0.2 * F64(seed % 5))
  text = text_of(route.symbols)
  expect seen_in(drawn_from(text)) == text
}

// Deep nests have the least room of all.
test "twelve nested loops are drawn from any start" {
  set_time_limit(120s)
  (symbols, start) = (given.read(nest(12)).route.symbols, 3 * each(0..=4))
  text = text_of(symbols[start..] + symbols[..start])
  expect seen_in(drawn_from(text)) == text
}

test "no code of a real curve is refused, and each matches its drawing" (seed: u64) {
  code = Code(Diagram(shapes.scattered(seed, 4 + Size(seed % 16))).crossings)
  if not (0 < code.passes.size <= 80) { return }
  for text in [code.text(), notations.dowker_text(code), notations.planar_text(code)] {
    expect comparison.compare(given.read(text), code) is :matches
  }
}

// The code of a curve through random points. README.md says how many of the first 200 were drawn.
fn scribble(seed: u64, crossings: Size) -> Text {
  var attempt = seed * 1_000_000
  loop {
    attempt += 1
    points = shapes.scattered(attempt, 5 + Size(attempt % u64(4 + crossings / 2)))
    code = Code(Diagram(points).crossings)
    if code.passes.size == 2 * crossings { return code.text() }
  }
}

test "larger codes are drawn too" {
  set_time_limit(120s)
  text = scribble(u64(each(0..6)), each(13, 20, 30, 40))
  expect seen_in(drawn_from(text)) == text
}
