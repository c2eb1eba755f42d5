import test_tabs { BrowserTab, css, open_tab, wait }
import ./testing/knots { conway_dowker, conway_gauss, kinks, nest, trefoil_gauss }
import ./testing/links { link_of_forty }
import ./testing/screen {
  choose_earlier, code, count_earlier, drag, draw_from_code, figures, headline,
}
import ./testing/words { code_box, plain_hint }

with test_tabs

fn open_box(address: Str = "/") -> BrowserTab {
  tab = open_tab(address)
  tab.click("From a code")
  tab
}

fn shown(tab: BrowserTab) -> Text { tab.texts(css(".answer")).join("") }

fn compared(tab: BrowserTab, typed: Str) -> Text {
  tab.type(code_box, typed)
  tab.click("Compare")
  shown(tab)
}

fn drawn(tab: BrowserTab, typed: Str) -> Text {
  draw_from_code(tab, typed)
  shown(tab)
}

fn determinant(tab: BrowserTab) -> Text { tab.texts(css(".facts dd"))[0] }

fn gauss(tab: BrowserTab) -> Text? {
  tab.click("Gauss")
  code(tab)
}

const done = "Drawn. The picture has exactly this code."
const matches = "Matches. The drawing has this code."
const same = "Same diagram, written differently. Only the start, direction or numbering differs."
const different = "A different diagram. It may still be the same knot."
const mirrors = "With a DT code, mirror images can't be told apart."

test "Compare gives one of three answers, and changes nothing" {
  set_time_limit(120s)
  tab = open_box()
  for (typed, expected) in [
    (trefoil_gauss, matches),
    ("4 6 2", "{matches} {mirrors}"),
    ("[[6,4,1,3],[4,2,5,1],[2,6,3,5]]", matches),
    ("U5+ O6+ U4+ O5+ U6+ O4+", same),
    ("O2+ U1+ O3+ U2+ O1+ U3+", same),
    ("[[1,5,2,4],[3,1,4,6],[5,3,6,2]]", same),
    ("-4 -6 -2", "{same} {mirrors}"),
    ("O1- U2- O3- U1- O2- U3-", different),
    ("{trefoil_gauss} O4+ U4+", different),
    ("4 6 8 2", "{different} {mirrors}"),
  ] {
    expect compared(tab, typed) == expected
  }

  expect code(tab) == trefoil_gauss and tab.is_disabled("Undo") and count_earlier(tab) == 0
}

test "Compare says when the drawing has no code, unless the text is refused" {
  tab = open_box()
  expect compared(tab, trefoil_gauss) == matches
  drag(tab, [(450, 250), (450, 72)])
  expect shown(tab) == "" and tab.value(code_box) == trefoil_gauss
  tab.click("Compare")
  expect shown(tab).starts_with("The drawing has no code.")
  expect compared(tab, "O1+ O2+ U1+ U2+") == impossible
}

test "an answer goes when the text or the drawing changes, and doesn't come back" {
  set_time_limit(120s)
  tab = open_box()
  expect compared(tab, trefoil_gauss) == matches
  tab.type(code_box, "{trefoil_gauss} ")
  expect shown(tab) == ""
  tab.type(code_box, trefoil_gauss)
  expect shown(tab) == ""
  for change in ["Crossing 1", "Figure-eight"] {
    expect compared(tab, trefoil_gauss) == matches
    tab.click(change)
    expect shown(tab) == ""
    tab.click("Undo")
    expect shown(tab) == ""
  }
}

const impossible = "No closed curve on a flat sheet has this code. Check it for a slip."
const disagree = "The parts of this code don't agree."

const refusals: List<(Text, Text)> = [
  ("", "The box is empty. Type or paste a Gauss, DT or PD code."),
  ("O1+ U2+ X3+", "Can't read “X3+”. Each pass is O or U, a number from 1 to 999, and + or −."),
  (
    "trefoil",
    "Can't read “trefoil”. A code looks like O1+ U1+, or DT[4, 6, 2], or PD[X[1,2,2,1]].",
  ),
  ("DT[4, 6, 2] 8", "Can't read “8”. The code has already ended there."),
  ("4 6 O1+", "Can't read “O1+”. A DT code is a list of even numbers."),
  ("PD[X[1,2,2]]", "Can't read “X[1,2,2]”. Each entry of a PD code is four edges in brackets."),
  ("DT[4, 6, 2", "Can't read “DT[”. Its bracket is never closed."),
  (kinks(41), "This code has over 40 crossings. It has 41."),
  ("O1+ U2+ O3+ U1+ O2+", "{disagree} Crossing 3 has to appear twice, once over and once under."),
  ("O1+ U2+ O3+ U1- O2+ U3+", "{disagree} Crossing 1 is given both signs."),
  ("DT[4, 4, 2]", "{disagree} 4 appears more than once."),
  ("DT[4, 7, 2]", "{disagree} 7 isn't an even number from ±2 to ±6."),
  ("[[0,1,1,0]]", "{disagree} Edge 0 isn't among those numbered from 1 to 2."),
  ("[[2,1,1,1]]", "{disagree} Edge 2 has to appear exactly twice."),
  (
    "[[2,4,1,5],[3,1,4,6],[5,3,6,2]]",
    "{disagree} Edge 2 runs on into edge 1, but edges have to be numbered along the curve.",
  ),
  ("PD[X[4,1,3,2], X[2,3,1,4]]", "This code describes several loops. A knot has only one."),
  ("O1+ O2+ U1+ U2+", impossible),
  ("O1+ U2+ O3- U1+ O2+ U3-", impossible),
  ("DT[4, 6, 8, 10, 2]", impossible),
]

test "both buttons refuse a bad code, and the text and the drawing stay" {
  set_time_limit(120s)
  tab = open_box()
  for (typed, expected) in refusals {
    expect compared(tab, typed) == expected and tab.value(code_box) == typed
    expect drawn(tab, "{typed} ") == expected and tab.value(code_box) == "{typed} "
  }

  expect code(tab) == trefoil_gauss and tab.is_disabled("Undo") and count_earlier(tab) == 0
}

test "the box has the keys as soon as it's opened, and they set off no shortcut" {
  tab = open_box()
  expect tab.is_focused(code_box)
  for key in ["d", "u", "s", "m", "a", "r", "n", "x", "backspace"] { tab.press(key) }
  expect tab.value(code_box) == "dusmarn" and code(tab) == trefoil_gauss and tab.is_disabled("Undo")
  expect tab.attribute("Pull over", "aria-pressed") == "true" and not tab.is_checked("Solid rope")
}

test "a Gauss code opens as an example does, and is then a drawing of one's own" {
  set_time_limit(120s)
  tab = open_tab("/")
  tab.click("Cinquefoil")
  tab.click("Crossing 1")
  (flipped, wanted) = (code(tab), "U7- O2+ U30+ O7- U4- O30+ U2+ O4-")
  expect figures(tab)[2] == "Yes"
  tab.click("PD")
  tab.click("From a code")
  expect drawn(tab, "u7-, o2+, u30+, o7−, u4-, o30+, u2+, o4-") == done
  expect code(tab) == wanted and tab.texts(css("tbody strong")) == ["7", "2", "30", "4"]
  expect determinant(tab) == "5" and figures(tab)[2] == "No" and headline(tab) == plain_hint
  expect count_earlier(tab) == 1
  address = tab.address()
  tab.click("Undo")
  expect code(tab) == flipped and headline(tab) == plain_hint and shown(tab) == ""
  tab.click("Redo")
  tab.reload()
  expect code(tab) == wanted and tab.address() == address
  tab.click("Trefoil")
  choose_earlier(tab, 1)
  expect code(tab) == wanted and tab.address() == address
}

test "a PD code is drawn with its entries showing" {
  tab = open_box()
  expect drawn(tab, "PD[X[1,4,2,5], X[3,8,4,9], X[5,10,6,1], X[9,6,10,7], X[7,2,8,3]]") == done
  expect code(tab) == "PD[X[1,4,2,5], X[7,2,8,3], X[3,8,4,9], X[5,10,6,1], X[9,6,10,7]]"
  expect gauss(tab) == "U1- O2- U3- O1- U4- O5- U2- O3- U5- O4-"
  expect figures(tab)[1] == "−5" and determinant(tab) == "7"
  for (typed, expected) in [
    ("[[1,5,2,4],[3,1,4,6],[5,3,6,2]]", "U1+ O2+ U3+ O1+ U2+ O3+"),
    ("PD[X[1,2,2,1]]", "U1- O1-"),
    ("PD[X[1,1,2,2]]", "U1+ O1+"),
    ("PD[]", ""),
  ] {
    expect drawn(tab, typed) == done and gauss(tab) == expected
  }
}

test "a DT code is drawn with its list showing, and a note on handedness" {
  set_time_limit(120s)
  tab = open_box()
  expect drawn(tab, conway_dowker).starts_with("Drawn, and the handedness was a choice.")
  expect code(tab) == "DT[4, 8, 12, 2, -16, -18, 6, -20, -22, -14, -10]"
  expect gauss(tab) == conway_gauss and figures(tab)[1] == "−1" and determinant(tab) == "1"
  _ = drawn(tab, "DT[4, 8, 10, 14, 2, 16, 20, 6, 22, 12, 24, 18]")
  expect figures(tab) == ["12", "−2", "Yes"] and determinant(tab) == "213"
  _ = drawn(tab, "DT[4, 6, 2, 10, 12, 8]")
  expect gauss(tab)?.starts_with("O1+ U2+ O3+") == true and figures(tab)[1] == "+6"
  expect drawn(tab, "DT[]") == done and code(tab) == "DT[]"
}

test "twelve loops, each inside the last, are drawn with every number" {
  set_time_limit(120s)
  tab = open_box()
  expect drawn(tab, nest(12)) == done and code(tab) == nest(12) and figures(tab)[1] == "+12"
  expect tab.count(css("#sheet text")) == 12
}

test "a knot that was drawn from its code is compared through its edits" {
  tab = open_box()
  _ = drawn(tab, conway_dowker)
  tab.click("Edit")
  tab.click("Reverse the direction")
  expect compared(tab, conway_gauss) == same
  tab.click("Undo")
  expect compared(tab, conway_gauss) == matches
  tab.click("Crossing 1")
  expect compared(tab, conway_gauss) == different
}

test "a code of 40 crossings matches its drawing, and is drawn afresh" {
  set_time_limit(120s)
  tab = open_box("/#{link_of_forty}")
  own = code(tab) else panic("it has a code")
  expect compared(tab, own) == matches
  expect drawn(tab, own) == done and code(tab) == own and tab.address() != "/#{link_of_forty}"
}

test "when there's no clear layout, the page says so and changes nothing" {
  set_time_limit(120s)
  tab = open_box()
  expect drawn(tab, nest(20)).starts_with("Found no clear layout.")
    and tab.value(code_box) == nest(20)
  expect code(tab) == trefoil_gauss and tab.is_disabled("Undo") and count_earlier(tab) == 0
}

test "a search is dropped if the text or the drawing changes first, or Compare is pressed" {
  tab = open_box()
  tab.type(code_box, "4 6 8 2")
  tab.click("Draw it")
  expect shown(tab).starts_with("Drawing…")
  match each(0, 1, 2) {
    0 => tab.type(code_box, "4 6 8")
    1 => tab.click("Crossing 1")
    else => tab.click("Compare")
  }

  wait(10s)
  expect figures(tab)[0] == "3" and not shown(tab).starts_with("Draw")
}

test "a knot that's not in the list of names still gets its invariants" {
  set_time_limit(120s)
  tab = open_box()
  _ = drawn(tab, "DT[10, 12, 14, 16, 18, 2, 4, 6, 8]")
  expect figures(tab) == ["9", "+9", "Yes"]
  expect tab.texts(css(".facts dd"))
    == ["9", "t⁴ + t⁶ − t⁷ + t⁸ − t⁹ + t¹⁰ − t¹¹ + t¹² − t¹³", "No knot in this page's short list"]
}
