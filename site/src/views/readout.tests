import test_tabs { BrowserTab, css, open_blank_tab, open_tab }
import ../testing/knots { flipped_trefoil_gauss }
import ../testing/links { link_of_forty }
import ../testing/screen { code, drag, headline }
import ../testing/words { no_longer_colorable }

with test_tabs

fn column(tab: BrowserTab, number: Int) -> Text {
  tab.texts(css("tbody tr > :nth-child({number})")).join(" ").trim()
}

test "the invariants follow a flip" {
  tab = open_tab("/")
  expect tab.texts(css(".facts dd")) == ["3", "t + t³ − t⁴", "Right-handed trefoil, 3₁"]
  tab.click("Flip 2")
  expect tab.texts(css(".facts dd")) == ["1", "1", "Unknot, 0₁"]
}

test "the list has each crossing's sign and first pass" {
  tab = open_tab("/")
  tab.click("Flip 3")
  expect column(tab, 1) == "1 2 3" and column(tab, 2) == "+1 +1 −1"
  expect column(tab, 3) == "over under under" and column(tab, 4) == "– – –"
}

test "the list has the colors that meet at each crossing" {
  tab = open_tab("/")
  for colors in ["blue, red, gold", "gold, blue, red", "red, gold, blue"] {
    dots = ".{colors.replace(", ", " + .")}"
    expect tab.count(css(".swatches[aria-label='{colors}'] {dots}")) == 1
  }
}

test "each notation is shown and copied" {
  tab = open_tab("/")
  tab.click("Flip 2")
  for (name, expected) in [
    ("DT", "DT[4, 6, -2]"),
    ("PD", "PD[X[4,2,5,1], X[5,2,6,3], X[6,4,1,3]]"),
    ("Gauss", flipped_trefoil_gauss),
  ] {
    tab.click(name)
    tab.click("Copy")
    expect code(tab) == expected and tab.copied() == expected
  }
}

test "pointing at a pass lights up its crossing everywhere" {
  tab = open_tab("/")
  tab.hover(css("#code span", text: "U2+"))
  expect tab.texts(css("#code .lit")) == ["U2+", "O2+"]
  expect tab.attribute(css(".crossing.lit"), "aria-label") == "Crossing 2"
  expect tab.texts(css("tr.lit strong")) == ["2"]
  tab.hover(css("h1"))
  expect tab.count(css(".lit")) == 0
}

test "going from a large knot to smaller ones leaves nothing behind" {
  tab = open_tab("/")
  for name in ["Carrick mat", "Trefoil", "Unknot"] { tab.click(name) }
  expect tab.is_visible("With no crossings, the code is empty.") and tab.is_disabled("Copy")
  expect tab.is_visible("None yet. Pull the rope across itself.")
}

const crowded =
  "/#89~764.80_208.608_578.372_858.492_261.348_300.144_468.582_611.67_619.56~-1_-2_-3_4_5_-6_-7_8"

test "a number that has no room is named beside any warning, until the strands are spread" {
  tab = open_tab(crowded)
  note = "No room in the picture for number 8. Spread the strands to bring it back."
  expect tab.texts(css(".left-off")) == [note] and tab.count(css("tbody strong")) == 8
  expect tab.texts(css("#sheet text")).join("") == "1234567"
  tab.click("Crossing 8")
  expect code(tab)?.contains("O8-") == true
  expect headline(tab) == no_longer_colorable and tab.texts(css(".left-off")) == [note]
  drag(tab, [(261, 348), (261, 420)])
  expect code(tab) is not none and tab.count(css(".left-off")) == 0
  expect tab.texts(css("#sheet text")).has("8")
}

test "each number that has no room is named, but only while there's a code" {
  tab = open_tab(
    "/#179~486.313_472.339_450.342_428.339_414.313_433.294_459.308_462.330_459.352_433.366_414.347_428.321_450.318_472.321_486.347_467.366_441.352_438.330_441.308_467.294~-1_2_3_-4_-5_6_-7_8"
  )
  expect tab.texts(css(".left-off"))
    == ["No room in the picture for numbers 2, 3, 6, 8. Spread the strands to bring them back."]
  tab.press_in("Point 3", "down")
  expect code(tab) is none and tab.count(css(".left-off")) == 0
}

test "a long Jones polynomial leaves the code's first line in view, and can all be read" {
  tab = open_blank_tab()
  tab.resize(1280, 800)
  tab.visit("/#{link_of_forty}")
  polynomial = tab.texts(css(".polynomial"))[0]
  expect polynomial.words().list().count(word => word is not "+" | "−") == 41
  for _ in ["with the box shut", "and open"] {
    (first, column) =
      (tab.bounding_box(css("#code span:first-child")), tab.bounding_box(css(".readout")))
    expect first.y + first.height <= min(800.0, column.y + column.height)
    tab.click("From a code")
  }

  tab.scroll_by(css(".polynomial"), 0.0, 1000.0)
  (terms, frame) = (tab.bounding_box(css(".polynomial span")), tab.bounding_box(css(".polynomial")))
  expect terms.y < frame.y and terms.y + terms.height <= frame.y + frame.height
}
