// Takes the ink off the page, an SVG file or a TikZ picture, for drawing/picture.tests to read.
import codec
import sha256
import test_tabs { BrowserTab, css }
import ../drawing/picture { Picture, Spot, Stroke, spots_in }

// The rope as the page draws it. Each arc's color is its class, such as "blue", or "" if it has
// none.
pub fn arcs_on(tab: BrowserTab) -> List<Stroke> { strokes_on(tab, "polyline:not(.outline)") }

// The lines that lie beneath arcs whose color looks like the paper.
pub fn outlines_on(tab: BrowserTab) -> List<List<Spot>> {
  strokes_on(tab, ".outline").map(outline => outline.spots)
}

fn strokes_on(tab: BrowserTab, selector: Str) -> List<Stroke> {
  List.filled_by(tab.count(css("#sheet {selector}")), index => {
    line = ":nth-child({index + 1} of {selector})"
    Stroke { spots: spots_in(attribute(tab, line, "points")), color: attribute(tab, line, "class") }
  })
}

pub fn picture_on(tab: BrowserTab) -> Picture {
  numbers = tab.texts(css("#sheet text"))
  Picture {
    strokes: arcs_on(tab),
    numbers: List.filled_by(numbers.size, index => {
      (numbers[index], spot_of(tab, "text:nth-of-type({index + 1})", "x", "y"))
    }),
    dots: [spot_of(tab, ".start", "cx", "cy")],
    arrow: spots_in(attribute(tab, ".arrow", "points")),
  }
}

// Where something on the sheet is, by the two attributes that place it.
pub fn spot_of(tab: BrowserTab, selector: Str, x: Str, y: Str) -> Spot {
  spots_in("{attribute(tab, selector, x)},{attribute(tab, selector, y)}")[0]
}

fn attribute(tab: BrowserTab, selector: Str, name: Str) -> Text {
  tab.attribute(css("#sheet {selector}"), name) else ""
}

// The SVG, and then the TikZ.
pub fn exported_files(tab: BrowserTab) -> List<Text> {
  for step in ["Share", "Download as SVG", "Share", "Copy as TikZ"] { tab.click(step) }
  [tab.downloads().last()?.text() else "", tab.copied() else ""]
}

pub fn picture_in_svg(file: Str) -> Picture {
  var seen = Picture {}
  for line in file.lines() {
    if line.starts_with("<polyline") {
      spots = spots_in(between(line, "points='", "'"))
      seen.strokes.push(Stroke { spots, color: between(line, "stroke='#", "'") })
    } else if line.starts_with("<polygon") {
      seen.arrow = spots_in(between(line, "points='", "'"))
    } else if line.starts_with("<circle") {
      seen.dots += spots_in("{between(line, "cx='", "'")},{between(line, "cy='", "'")}")
    } else if line.starts_with("<text") {
      base = spots_in("{between(line, " x='", "'")},{between(line, " y='", "'")}")[0]
      seen.numbers.push((between(line, ">", "<"), Spot { ..base, y: base.y - 7.0 }))
    }
  }

  seen
}

pub fn picture_in_tikz(file: Str) -> Picture {
  var seen = Picture {}, color = ""
  for line in file.lines() {
    spots = line.split('(').list()[1..].flat_map(part => spots_in(part.cut(')').0))
    if line.contains(`\definecolor`) {
      color = between(line, `{HTML}{`, `}`)
    } else if line.contains(`\draw`) {
      seen.strokes.push(Stroke { spots, color })
    } else if line.contains("cycle") {
      seen.arrow = spots
    } else if line.contains("circle") {
      seen.dots += spots
    } else if line.contains(`\node`) {
      seen.numbers.push((between(line, `{`, `}`), spots[0]))
    }
  }

  seen
}

// The fingerprints of the trefoil's SVG and TikZ, as the page wrote them before colors could be
// chosen.
pub const standard_trefoil_files: List<Text> = ["1ba288f4849b907f", "111f61e2b189052c"]

// A short stand-in for all of a file's bytes.
pub fn fingerprint(file: Str) -> Text { codec.hex(sha256.sha256(file)[..8]) }

pub fn between(text: Str, opening: Str, closing: Str) -> Text {
  (text.cut_text(opening).1 else panic("{text} has no {opening}")).cut_text(closing).0
}
