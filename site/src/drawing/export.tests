import ../geometry/sheet { Point }
import ../testing/ink {
  between, fingerprint, picture_in_svg, picture_in_tikz, standard_trefoil_files,
}
import ../testing/links { link_with_2_hemmed_in, link_with_3_hemmed_in }
import ../testing/shapes
import ./examples { Example }
import ./labels
import ./link
import ./reshape

expect svg(Example.unknot.diagram(), Style {}, Scheme()).contains(`viewBox="180 60 540 540"`)

test "a drawing with a tangency is exported with no code" {
  tangent = Diagram(shapes.waist(0))
  for file in [svg(tangent, Style {}, Scheme()), tikz(tangent, Style {}, Scheme())] {
    expect file.contains("has no code") and not file.contains("Gauss") and not file.contains("PD[")
  }
}

test "TikZ has the codes, then a color and a path for each arc, and then the marks" {
  text = tikz(Example.trefoil.diagram(), Style {}, Scheme())
  lines = text.lines()
  expect lines[0] == "% Gauss code: O1+ U2+ O3+ U1+ O2+ U3+" and lines[2] == "% Writhe: 3"
  expect lines[4] == `  \definecolor{strand}{HTML}{CF4436}`
  expect lines.count(line => line.starts_with(`  \draw[strand] (`)) == 3
  expect lines[10] == `  \fill (565.0,110.0) circle[radius=0.8mm];`
  expect lines[12].ends_with(`) {1};`) and lines.size == 16
}

// A reader can't see a number that had no room, but still finds that crossing's passes and sign.
fn as_printed(take text: Text, diagram: Diagram) -> Text {
  for label in labels.place(diagram).filter(label => label.spot is none) {
    for (pass, sign) in [("O", "+"), ("O", "-"), ("U", "+"), ("U", "-")] {
      text = text.replace("{pass}{label.number}{sign}", "{pass}{sign}")
    }
  }

  text
}

fn expect_true_files(diagram: Diagram) {
  is_colorable = Reading(diagram).is_colorable() else return
  (as_svg, as_tikz) = (svg(diagram, Style {}, Scheme()), tikz(diagram, Style {}, Scheme()))
  seen = picture_in_svg(as_svg).findings()
  expect picture_in_tikz(as_tikz).findings() == seen
  expect seen.color_count == if is_colorable { 3 } else { 1 }

  written = ["Gauss code: {seen.gauss}", seen.planar, "Writhe: {seen.writhe}"]
  expect as_printed(between(as_svg, "<desc>", "</desc>"), diagram) == written.join("\n")
  expect as_printed(as_tikz, diagram).starts_with("% {written.join("\n% ")}\n")
}

test "an example's files carry the codes that a reader finds in their pictures" {
  expect_true_files(each(Example.all).diagram())
}

test "with no colors chosen, the files are byte for byte as they always were" {
  trefoil = Example.trefoil.diagram()
  expect fingerprint(svg(trefoil, Style {}, Scheme())) == standard_trefoil_files[0]
  expect fingerprint(tikz(trefoil, Style {}, Scheme())) == standard_trefoil_files[1]
}

test "a scheme replaces just the three values in a file, even with each other" {
  var scheme = Scheme()
  for (color, value) in [(Color.red, "008837"), (:blue, "CF4436"), (:gold, "000000")] {
    scheme.choose(color, value)
  }

  (diagram, style) = (each(Example.all).diagram(), Style { is_colored: each(true, false) })
  for (usual, chosen) in [
    (svg(diagram, style, Scheme()), svg(diagram, style, scheme)),
    (tikz(diagram, style, Scheme()), tikz(diagram, style, scheme)),
  ] {
    expect chosen
      == usual.replace("CF4436", "008837").replace("2470B8", "CF4436").replace("DFA012", "000000")
  }
}

test "any drawing's files carry the codes that a reader finds in their pictures" (
  seed: u32,
  flips: List<u8>,
) {
  for attempt in 0..10 {
    diagram = Diagram(shapes.varied(u64(Int(seed) * 10 + attempt)))
    flipped = diagram.flipped(flips.map(number => Int(number) % 8))

    // Turning round puts the numbers out of order.
    expect_true_files(if attempt % 2 == 0 { flipped } else { reshape.reversed(flipped) })
  }
}

fn expect_readable(points: List<Point>, flips: [Int]) {
  diagram = Diagram(points).flipped(flips)
  expect Reading(diagram).code is not none
  expect_true_files(diagram)
}

test "the arrow goes past a long row of crossings rather than hide one" {
  expect_readable(shapes.scattered(1469, 10), [])
}

test "the arrow keeps off a sharp tip" { expect_readable(shapes.varied(each(59121, 252013)), []) }

test "a break doesn't hide a U-turn" { expect_readable(shapes.varied(37377), [1, 4]) }

test "a number isn't far out between two crossings" {
  expect_readable(shapes.varied(each(132663, 285851)), [1, 5])
}

fn expect_uncovered(diagram: Diagram) {
  for seen in [
    picture_in_svg(svg(diagram, Style {}, Scheme())),
    picture_in_tikz(tikz(diagram, Style {}, Scheme())),
  ] {
    for (_, spot) in seen.numbers {
      for crossing in diagram.crossings.all {
        expect crossing.meeting.spot().distance(Vector(spot.x, spot.y)) > 12.0
      }
    }
  }
}

test "no number in a file is within 12 of a crossing, with or without a code" (seed: u64) {
  expect_uncovered(Diagram(shapes.varied(seed)))
}

test "no number in a file covers a crossing that's hemmed in" {
  diagram =
    link.parse(each(link_with_3_hemmed_in, link_with_2_hemmed_in)) else panic("it's a good link")
  expect_uncovered(diagram)
  expect_true_files(diagram)
}

test "a number that has no room is left off both pictures, but stays in their codes" {
  diagram = Diagram(shapes.scattered(26221, 9))
  expect_readable(diagram.points, [])
  (as_svg, as_tikz) = (svg(diagram, Style {}, Scheme()), tikz(diagram, Style {}, Scheme()))
  for (file, seen) in [(as_svg, picture_in_svg(as_svg)), (as_tikz, picture_in_tikz(as_tikz))] {
    expect seen.numbers.map(number => number.0).join("") == "1234567"
    expect file.contains("O8+") and file.contains("U8+")
  }
}
