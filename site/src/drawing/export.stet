// A figure for a paper, as SVG or TikZ. Each carries the code of the diagram that it was drawn
// from.
import markup
import ../geometry/vector { Vector }
import ../knot/coloring { Color }
import ../knot/notations
import ./diagram { Diagram }
import ./figure { Figure, rope_width, svg_points }
import ./reading { Reading }
import ./scheme { Hex, Scheme }

// An annotated figure has the crossings' numbers, the start and the arrow.
pub data Style { is_colored: Bool = true, is_annotated: Bool = true }

fn hex(color: Color?, scheme: Scheme) -> Hex { scheme.hex(color else return "000000") }

fn styled(diagram: Diagram, style: Style) -> Figure {
  Figure(diagram, if style.is_colored { Reading(diagram).coloring } else { none })
}

fn codes(diagram: Diagram) -> List<Text> {
  code = Reading(diagram).code
    else return ["This drawing has no code, because some strands aren't separated."]
  ["Gauss code: {code.text()}", notations.planar_text(code), "Writhe: {diagram.crossings.writhe()}"]
}

pub fn svg(diagram: Diagram, style: Style, scheme: Scheme) -> Text {
  figure = styled(diagram, style)
  var arcs = List<Html>()
  for arc in figure.arcs {
    arcs.push("<polyline stroke='#{hex(arc.color, scheme)}' points='{svg_points(arc.spots)}'/>\n")
  }

  marks = if style.is_annotated { svg_annotations(figure) } else { [] }
  document: Html = """
    <svg xmlns="http://www.w3.org/2000/svg" viewBox="{view_box(figure)}">
    <desc>{codes(diagram).join("\n")}</desc>
    <g fill="none" stroke-width="{rope_width}" stroke-linecap="round" stroke-linejoin="round">
    {arcs}</g>
    <g font-family="serif" font-size="20" text-anchor="middle">
    {marks}</g>
    </svg>
    """
  document.text()
}

fn svg_annotations(figure: Figure) -> List<Html> {
  var marks = List<Html>()
  marks.push(
    "<circle cx='{figure.start.x.to_fixed(1)}' cy='{figure.start.y.to_fixed(1)}' r='8'/>\n"
  )
  marks.push("<polygon points='{svg_points(figure.arrow)}'/>\n")
  for label in figure.labels {
    spot = label.spot else continue
    (x, baseline) = (spot.x.to_fixed(1), (spot.y + 7.0).to_fixed(1))
    marks.push("<text x='{x}' y='{baseline}'>{label.number}</text>\n")
  }

  marks
}

// The picture is cropped to the curve, with a margin that holds any label.
fn view_box(figure: Figure) -> Text {
  var low = figure.start, high = figure.start
  for spot in figure.arcs.flat_map(arc => arc.spots) {
    low = Vector(min(low.x, spot.x - 40.0), min(low.y, spot.y - 40.0))
    high = Vector(max(high.x, spot.x + 40.0), max(high.y, spot.y + 40.0))
  }

  [low.x, low.y, high.x - low.x, high.y - low.y].map(number => number.to_fixed(0)).join(" ")
}

// One unit of the sheet is a tenth of a millimeter.
pub fn tikz(diagram: Diagram, style: Style, scheme: Scheme) -> Text {
  figure = styled(diagram, style)
  var lines = codes(diagram).map(line => "% {line}")
  lines.push(
    `\begin{tikzpicture}[x=0.1mm, y=-0.1mm, line width=0.6mm, line cap=round, line join=round]`
  )
  for arc in figure.arcs {
    lines.push("  \\definecolor\{strand}\{HTML}\{{hex(arc.color, scheme)}}")
    lines.push("  \\draw[strand] {tikz_path(arc.spots)};")
  }

  if style.is_annotated {
    lines.push("  \\fill {tikz_spot(figure.start)} circle[radius=0.8mm];")
    lines.push("  \\fill {tikz_path(figure.arrow)} -- cycle;")
    for label in figure.labels {
      spot = label.spot else continue
      lines.push("  \\node[font=\\scriptsize] at {tikz_spot(spot)} \{{label.number}};")
    }
  }

  lines.push(`\end{tikzpicture}`)
  lines.join("\n")
}

fn tikz_path(spots: [Vector]) -> Text { spots.map(tikz_spot).join(" -- ") }

fn tikz_spot(spot: Vector) -> Text { "({spot.x.to_fixed(1)},{spot.y.to_fixed(1)})" }
