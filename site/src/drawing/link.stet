// A drawing as text that's safe in an address, such as "34~250.430_650.230_650.430_250.230~-1". It
// begins with the length of the rest, since a link that's cut short can look like a smaller
// drawing. Then come the control points, and then the crossings' numbers in travel order, each with
// its sign, which is enough to tell which strand is on top.
import ../geometry/sheet { Point }
import ./diagram { Diagram, fewest_points, most_points }

pub fn write(diagram: Diagram) -> Text {
  points = diagram.points.map(point => "{point.x}.{point.y}").join("_")
  numbers = diagram.in_travel_order().map(crossing => {
    if crossing.is_positive() { "{crossing.number}" } else { "-{crossing.number}" }
  })

  drawing = if numbers.is_empty() { points } else { "{points}~{numbers.join("_")}" }
  "{drawing.size}~{drawing}"
}

// Returns none for text that's damaged, or whose crossings aren't those of its curve.
pub fn parse(text: Str) -> Diagram? {
  (head, rest) = text.cut('~')

  // Older links, and drawings that were saved with them, begin with the points.
  size = head.to_int() else return parse_drawing(text)
  drawing = try rest
  if drawing.size == size { parse_drawing(drawing) } else { none }
}

fn parse_drawing(text: Str) -> Diagram? {
  (points_text, numbers_text) = text.cut('~')
  var points = List<Point>()
  for part in points_text.split('_') { points.push(try parse_point(part)) }
  if not (fewest_points <= points.size <= most_points) { return none }

  numbers: List<Str> = if numbers_text is some(all) { all.split('_').list() } else { [] }
  var signed = List<Int>()
  for number in numbers { signed.push(Int(try i32.of(try number.to_int()))) }
  Diagram.with_signed_numbers(points, signed)
}

fn parse_point(text: Str) -> Point? {
  (x_text, some(y_text)) = text.cut('.') else return none
  (x, y) = (try x_text.to_int(), try y_text.to_int())
  point = Point(x, y)
  if point.x == x and point.y == y { point } else { none }
}
