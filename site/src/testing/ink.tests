// Ways to get at what a picture shows, for the reader in drawing/picture.tests.
import codec
import sha256
import ../drawing/picture { Picture, Spot, Stroke, spots_in }

pub fn picture_in_svg(file: Str) -> Picture {
  var seen = Picture {}
  for line in file.lines() {
    if line.starts_with("<polyline") {
      spots = spots_in(between(line, "points='", "'"))
      seen.strokes.push(Stroke { spots, color: between(line, "stroke='#", "'") })
    } else if line.starts_with("<polygon") {
      seen.arrow = spots_in(between(line, "points='", "'"))
    } else if line.starts_with("<circle") {
      seen.dots += spots_in("{between(line, "cx='", "'")},{between(line, "cy='", "'")}")
    } else if line.starts_with("<text") {
      base = spots_in("{between(line, " x='", "'")},{between(line, " y='", "'")}")[0]
      seen.numbers.push((between(line, ">", "<"), Spot { ..base, y: base.y - 7.0 }))
    }
  }

  seen
}

pub fn picture_in_tikz(file: Str) -> Picture {
  var seen = Picture {}, color = ""
  for line in file.lines() {
    spots = line.split('(').list()[1..].flat_map(part => spots_in(part.cut(')').0))
    if line.contains(`\definecolor`) {
      color = between(line, `{HTML}{`, `}`)
    } else if line.contains(`\draw`) {
      seen.strokes.push(Stroke { spots, color })
    } else if line.contains("cycle") {
      seen.arrow = spots
    } else if line.contains("circle") {
      seen.dots += spots
    } else if line.contains(`\node`) {
      seen.numbers.push((between(line, `{`, `}`), spots[0]))
    }
  }

  seen
}

// A short stand-in for all of a file's bytes.
pub fn fingerprint(file: Str) -> Text { codec.hex(sha256.sha256(file)[..8]) }

pub fn between(text: Str, opening: Str, closing: Str) -> Text {
  (text.cut_text(opening).1 else panic("{text} has no {opening}")).cut_text(closing).0
}
