// Reads a knot off the ink of a picture, as a collaborator would. It imports nothing, so that it
// can't share a mistake with the program that drew the picture.

// As in SVG, y grows downward.
pub data Spot { x: F64, y: F64 }

pub data Stroke { spots: List<Spot>, color: Text }

// Each stroke is followed by the one on the other side of its gap.
pub data Picture {
  strokes: List<Stroke> = [],
  numbers: List<(Text, Spot)> = [],
  dots: List<Spot> = [],
  arrow: List<Spot> = [],
}

// Reads text such as "1.5,2 3,4".
pub fn spots_in(text: Str) -> List<Spot> {
  text.words().list().map(pair => {
    [x, y] = pair.split(',').list().filter_map(part => part.to_float()) else panic("not a spot")
    Spot { x, y }
  })
}

fn distance(a: Spot, b: Spot) -> F64 { (a.x - b.x).hypot(a.y - b.y) }

// A straight piece of a stroke, or with no color, the gap between two strokes.
data Line { from: Spot, to: Spot, color: Text? }

fn Line.at(self, t: F64) -> Spot {
  Spot { x: @from.x + t * (@to.x - @from.x), y: @from.y + t * (@to.y - @from.y) }
}

// In radians, counterclockwise from east as the picture is seen.
fn Line.bearing(self) -> F64 { (@from.y - @to.y).atan2(@to.x - @from.x) }

// How far along each of the two lines they cross.
fn Line.meets(self, other: Line) -> (F64, F64)? {
  (a, b, c, d) = (@from, @to, other.from, other.to)
  divisor = (a.x - b.x) * (c.y - d.y) - (a.y - b.y) * (c.x - d.x)
  t = ((a.x - c.x) * (c.y - d.y) - (a.y - c.y) * (c.x - d.x)) / divisor
  u = ((a.x - c.x) * (a.y - b.y) - (a.y - c.y) * (a.x - b.x)) / divisor
  if -1e-9 <= t < 1.0 - 1e-9 and -1e-9 <= u < 1.0 - 1e-9 { (t, u) } else { none }
}

// The index of the nearest line, and how far along it the spot is.
fn locate(spot: Spot, lines: [Line]) -> (Int, F64) {
  var nearest = 1e9, found = (0, 0.0)
  for index, line in lines {
    (across, down) = (line.to.x - line.from.x, line.to.y - line.from.y)
    reach = (spot.x - line.from.x) * across + (spot.y - line.from.y) * down
    t = (reach / (across * across + down * down)).clamp(0.0, 1.0)
    if distance(line.at(t), spot) < nearest {
      (nearest, found) = (distance(line.at(t), spot), (index, t))
    }
  }

  found
}

fn Picture.arrow_middle(self) -> Spot {
  count = F64(@arrow.size)
  Spot { x: @arrow.sum(spot => spot.x) / count, y: @arrow.sum(spot => spot.y) / count }
}

// The whole loop, in the direction that the arrow points.
fn Picture.lines(self) -> List<Line> {
  var lines = List<Line>()
  for index, stroke in @strokes {
    for i, from in stroke.spots {
      next = stroke.spots.get(i + 1)
      to = next else @strokes[(index + 1) % @strokes.size].spots[0]
      if from != to {
        lines.push(Line { from, to, color: next.map(_ => stroke.color) })
      }
    }
  }

  middle = @arrow_middle()
  tip = @arrow.max_by(corner => distance(corner, middle)) else panic("there's no arrow")
  turn =
    Line { from: middle, to: tip, color: none }.bearing() - lines[locate(middle, lines).0].bearing()
  if turn.cos() > 0.0 { return lines }
  lines.reversed().map(line => Line { ..line, from: line.to, to: line.from })
}

// The length of rope between two lines, by the shorter way round.
fn rope_between(lines: [Line], earlier: Int, later: Int) -> F64 {
  min(length(lines[earlier + 1..later]), length(lines[later + 1..]) + length(lines[..earlier]))
}

fn length(lines: [Line]) -> F64 { lines.sum(line => distance(line.from, line.to)) }

// `over` and `under` say where each strand is on the loop.
data Crossing {
  spot: Spot,
  is_positive: Bool,
  over: (Int, F64),
  under: (Int, F64),
  number: Text = "",
}

// There's a crossing wherever ink runs through a gap.
fn Picture.crossings(self, lines: [Line]) -> List<Crossing> {
  var found = List<Crossing>()
  for under, lower in lines {
    var met = 0
    for over, upper in lines {
      (t, u) = lower.meets(upper) else continue
      apart = rope_between(lines, min(over, under), max(over, under))
      if upper.color is none or apart == 0.0 { continue }
      if lower.color is not none {
        // Ink only meets ink at a sharp tip, where rounding can fold a strand onto itself.
        expect apart < 27.0
        continue
      }

      met += 1
      spot = lower.at(t)
      expect distance(spot, @arrow_middle()) > 16.0
      (before, after) = (lines[(under - 1).floor_mod(lines.size)], lines[(under + 1) % lines.size])
      expect Set.of([upper.color, before.color, after.color]).size != 2

      // By the right-hand rule, the upper strand turns counterclockwise to line up with the lower.
      is_positive = (lower.bearing() - upper.bearing()).sin() > 0.0
      found.push(Crossing { spot, is_positive, over: (over, u), under: (under, t) })
    }

    expect lower.color is not none or met == 1
  }

  // A printed number names the crossing that it's nearest to.
  for (number, spot) in @numbers {
    found.sort_by(crossing => distance(crossing.spot, spot))
    found[0].number.add(number)
  }

  found
}

pub data Findings { gauss: Text, planar: Text, dowker: Text, writhe: Int, color_count: Int }

data Pass { place: (Int, F64), crossing: Crossing, is_over: Bool }

// This also expects that every crossing can be seen, and has one color or three.
pub fn Picture.findings(self) -> Findings {
  lines = @lines()
  crossings = @crossings(lines)
  [dot] = @dots else panic("there should be one start")
  start = locate(dot, lines)
  passes = crossings
    .flat_map(crossing => [
      Pass { place: crossing.over, crossing, is_over: true },
      Pass { place: crossing.under, crossing, is_over: false },
    ])
    .sorted_by(pass => (pass.place < start, pass.place))

  Findings {
    gauss: passes.map(gauss_word).join(" "),
    planar: planar(passes, lines),
    dowker: dowker(passes),
    writhe: crossings.sum(crossing => if crossing.is_positive { 1 } else { -1 }),
    color_count: Set.of(@strokes.map(stroke => stroke.color)).size,
  }
}

fn gauss_word(pass: Pass) -> Text {
  sign = if pass.crossing.is_positive { "+" } else { "-" }
  "{if pass.is_over { "O" } else { "U" }}{pass.crossing.number}{sign}"
}

fn partner(passes: [Pass], pass: Pass) -> Int {
  passes.find_where(other => other.crossing == pass.crossing and other != pass)
    else panic("it has two")
}

// Sorts the four edges at each crossing by their bearings.
fn planar(passes: [Pass], lines: [Line]) -> Text {
  var entries = List<Text>()
  for first, pass in passes {
    if partner(passes, pass) < first { continue }
    var edges = List<(F64, Int, Bool)>()
    for index in [first, partner(passes, pass)] {
      line = lines[passes[index].place.0]
      back = Line { ..line, from: line.to, to: line.from }
      edges.push((back.bearing(), index + 1, not passes[index].is_over))
      edges.push((line.bearing(), (index + 1) % passes.size + 1, false))
    }

    edges.sort_by(edge => edge.0)
    below = edges.find_where(edge => edge.2) else panic("one edge arrives below")
    entries.push("X[{(edges[below..] + edges[..below]).map(edge => "{edge.1}").join(",")}]")
  }

  "PD[{entries.join(", ")}]"
}

fn dowker(passes: [Pass]) -> Text {
  var evens = List<Text>()
  for odd in 0..passes.size by 2 {
    even = partner(passes, passes[odd])
    evens.push(if passes[even].is_over { "-{even + 1}" } else { "{even + 1}" })
  }

  "DT[{evens.join(", ")}]"
}
