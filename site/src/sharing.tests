import test_tabs { css, open_tab }
import ./screen { code }

with test_tabs

test "a copied link opens the same drawing" {
  tab = open_tab("/")
  tab.click("Untangle me")
  tab.click("Share")
  tab.click("Copy a link")
  copied = tab.copied() else ""
  (site, some(fragment)) = copied.cut('#') else panic("it has no drawing")
  expect site.starts_with("http")
  expect code(open_tab("/#{fragment}", browser: "colleague")) == code(tab)
}

test "the SVG has the arcs and the code that are on the screen" {
  tab = open_tab("/")
  tab.press("m")
  tab.click("Share")
  tab.click("Download as SVG")
  file = tab.downloads()[0].text()
  expect file.contains("Gauss code: U1- O2- U3- O1- U2- O3-") and file.contains(">3</text>")
  for (color, hex) in [("blue", "2470B8"), ("red", "CF4436"), ("gold", "DFA012")] {
    points = tab.attribute(css(".rope .{color}"), "points") else ""
    expect file.contains("stroke='#{hex}' points='{points}'")
  }
}

test "a figure can be exported in plain black" {
  tab = open_tab("/")
  tab.click("Share")
  tab.click("Export the coloring")
  tab.click("Export the numbers and arrow")
  tab.click("Copy as TikZ")
  text = tab.copied() else ""
  expect text.lines().count(line => line.contains("000000")) == 3 and not text.contains("node")
}
