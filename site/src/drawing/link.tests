import ../knot/gauss { Code }
import ../testing/links { bow_tie_link, bow_tie_points, older_bow_tie_link }
import ../testing/shapes
import ./reshape { Rope }

test "a link gives back the same drawing" (points: [Point; 7], flips: List<Int>) {
  diagram = Diagram(points.map(point => point)).flipped(flips)
  expect parse(write(diagram)) == diagram
}

test "a link gives back an edited drawing, even with three strands through one point" (
  seed: u64,
  start: u8,
) {
  points = shapes.scattered(seed, 9)
  var diagram = Diagram(points)
  for index in [4, 7] {
    diagram = reshape.move_point(diagram, index, points[1], Rope {}).diagram
  }

  diagram = reshape.starting_at(diagram, Int(start) % 9)
  opened = parse(write(diagram)) else panic("it's a good link")
  expect opened.points == diagram.points and opened.in_travel_order() == diagram.in_travel_order()
}

fn expect_only_whole(diagram: Diagram) {
  text = write(diagram)
  for size in 0..text.size { expect parse(text[..size]) is none }
  expect parse(text) == diagram
}

test "a link that's cut short anywhere is refused" (seed: u64) {
  expect_only_whole(Diagram(shapes.varied(seed)))
}

test "a link that's cut inside its last number is refused" {
  expect_only_whole(parse("{bow_tie_points}~-12") else panic("it's a good link"))
}

test "a link keeps a crossing's number until the drawing is renumbered" {
  diagram = parse("{bow_tie_points}~-12") else panic("it's a good link")
  expect Code(diagram.crossings).text() == "U12- O12-"
  expect write(diagram.renumbered()) == bow_tie_link
}

test "an older link, which has no length, opens the same drawing" {
  expect parse(older_bow_tie_link).map(write) == bow_tie_link
  expect parse("250.430_650.230_650.430").map(write) == "23~250.430_650.230_650.430"
}

test "a link whose crossings don't match its curve is refused" {
  expect parse(bow_tie_points + each("", "~", "~1_2", "~0", "~x", "~-9223372036854775808")) is none
  expect parse("130.330_250.200_450.400_650.200_770.330_650.460_450.330_250.460~1_-1") is none
}

test "a link whose points are damaged is refused" {
  expect parse(
    each("", "hello", "100.100_200.200", "100.100_200.200_300", "100.100_200.200_9000.50")
  ) is none
  expect parse(List.filled(81, "100.100").join("_")) is none
}
