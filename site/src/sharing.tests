import test_tabs { css, open_tab }
import ./testing/ink { picture_in_svg }
import ./testing/screen { code }

with test_tabs

test "a copied link opens the same drawing" {
  tab = open_tab("/")
  tab.click("Untangle me")
  tab.click("Share")
  tab.click("Copy a link")
  copied = tab.copied() else ""
  (site, some(fragment)) = copied.cut('#') else panic("it has no drawing")
  expect site.starts_with("http")
  expect code(open_tab("/#{fragment}", browser: "colleague")) == code(tab)
}

test "the SVG has the arcs and the code that are on the screen" {
  tab = open_tab("/")
  tab.press("m")
  tab.click("Share")
  tab.click("Download as SVG")
  file = tab.downloads()[0].text()
  expect file.contains("Gauss code: U1- O2- U3- O1- U2- O3-") and file.contains(">3</text>")
  for (color, hex) in [("blue", "2470B8"), ("red", "CF4436"), ("gold", "DFA012")] {
    points = tab.attribute(css(".rope .{color}"), "points") else ""
    expect file.contains("stroke='#{hex}' points='{points}'")
  }
}

test "a figure can be exported in plain black" {
  tab = open_tab("/")
  tab.click("Share")
  tab.click("Export the coloring")
  tab.click("Export the numbers and arrow")
  tab.click("Copy as TikZ")
  text = tab.copied() else ""
  expect text.lines().count(line => line.contains("000000")) == 3 and not text.contains("node")
}

test "a copied code is announced" {
  tab = open_tab("/")
  for button in ["DT", "Copy"] { tab.click(button) }
  expect tab.is_visible("Copied the DT code.") and tab.copied() == "DT[4, 6, 2]"
}

test "an SVG without the numbers and arrow still has its colors and its codes" {
  tab = open_tab("/")
  for step in ["DT", "Share", "Export the numbers and arrow", "Download as SVG"] { tab.click(step) }
  file = tab.downloads()[0].text()
  seen = picture_in_svg(file)
  expect seen.strokes.map(arc => arc.color) == ["CF4436", "DFA012", "2470B8"]
  expect seen.numbers.is_empty() and seen.dots.is_empty() and seen.arrow.is_empty()
  expect file.contains(
    "<desc>Gauss code: O1+ U2+ O3+ U1+ O2+ U3+\nPD[X[4,2,5,1], X[2,6,3,5], X[6,4,1,3]]\nWrithe: 3</desc>"
  )
}
