import ../geometry/shapes
import ./examples { Example }

expect svg(Example.unknot.diagram(), Style {}).contains(`viewBox="180 60 540 540"`)

test "a drawing with a tangency is exported with no code" {
  tangent = Diagram(shapes.waist(0))
  for file in [svg(tangent, Style {}), tikz(tangent, Style {})] {
    expect file.contains("has no code") and not file.contains("Gauss") and not file.contains("PD[")
  }
}

test "TikZ has the codes, then a color and a path for each arc, and then the marks" {
  text = tikz(Example.trefoil.diagram(), Style {})
  lines = text.lines()
  expect lines[0] == "% Gauss code: O1+ U2+ O3+ U1+ O2+ U3+" and lines[2] == "% Writhe: 3"
  expect lines[4] == `  \definecolor{strand}{HTML}{CF4436}`
  expect lines.count(line => line.starts_with(`  \draw[strand] (`)) == 3
  expect lines[10] == `  \fill (565.0,110.0) circle[radius=0.8mm];`
  expect lines[12].ends_with(`) {1};`) and lines.size == 16
}
