// A drawing as text that's safe in an address, such as "250.430_650.230_650.430_250.230~-1". The
// control points come first. After the "~" are the crossings' numbers in travel order, each with
// its sign, which is enough to tell which strand is on top.
import ../geometry/sheet { Point }
import ../knot/crossings { Crossing, Crossings }
import ./diagram { Diagram, fewest_points, most_points }

pub fn write(diagram: Diagram) -> Text {
  points = diagram.points.map(point => "{point.x}.{point.y}").join("_")
  numbers = diagram.in_travel_order().map(crossing => {
    if crossing.is_positive() { "{crossing.number}" } else { "-{crossing.number}" }
  })

  if numbers.is_empty() { points } else { "{points}~{numbers.join("_")}" }
}

// Returns none for text that's damaged, or whose crossings aren't those of its curve.
pub fn parse(text: Str) -> Diagram? {
  (points_text, numbers_text) = text.cut('~')
  var points = List<Point>()
  for part in points_text.split('_') { points.push(try parse_point(part)) }
  if not (fewest_points <= points.size <= most_points) { return none }

  plain = Diagram(points)
  numbers: List<Str> = if numbers_text is some(all) { all.split('_').list() } else { [] }
  if numbers.size != plain.crossings.all.size { return none }
  var crossings = Crossings()
  ordered = plain.in_travel_order()
  for index, crossing in ordered {
    invariant identical(crossings.meetings(), ordered[..index].map(done => done.meeting))

    signed = Int(try i32.of(try numbers[index].to_int()))
    if signed == 0 or crossings.has(signed.abs()) { return none }
    crossings.add(Crossing.with_sign(signed.abs(), crossing.meeting, signed > 0))
  }

  Diagram.from_parts(plain.points, plain.curve, crossings)
}

fn parse_point(text: Str) -> Point? {
  (x_text, some(y_text)) = text.cut('.') else return none
  (x, y) = (try x_text.to_int(), try y_text.to_int())
  point = Point(x, y)
  if point.x == x and point.y == y { point } else { none }
}
