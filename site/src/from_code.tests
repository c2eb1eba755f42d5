import test_tabs { BrowserTab, css, open_tab }
import ./knot/given { kinks }
import ./screen { code, count_earlier, drag }

with test_tabs

const box = "Gauss, DT or PD code"
const trefoil = "O1+ U2+ O3+ U1+ O2+ U3+"

fn open_box(address: Str = "/") -> BrowserTab {
  tab = open_tab(address)
  tab.click("From a code")
  tab
}

fn shown(tab: BrowserTab) -> Text { tab.texts(css(".answer")).join("") }

fn compared(tab: BrowserTab, typed: Str) -> Text {
  tab.type(box, typed)
  tab.click("Compare")
  shown(tab)
}

const matches = "Matches. The drawing has this code."
const same = "Same diagram, written differently. Only the start, direction or numbering differs."
const different = "A different diagram. It may still be the same knot."
const mirrors = "With a DT code, mirror images can't be told apart."

test "Compare gives one of three answers, and changes nothing" {
  tab = open_box()
  for (typed, expected) in [
    (trefoil, matches),
    ("4 6 2", "{matches} {mirrors}"),
    ("[[6,4,1,3],[4,2,5,1],[2,6,3,5]]", matches),
    ("U5+ O6+ U4+ O5+ U6+ O4+", same),
    ("O2+ U1+ O3+ U2+ O1+ U3+", same),
    ("[[1,5,2,4],[3,1,4,6],[5,3,6,2]]", same),
    ("-4 -6 -2", "{same} {mirrors}"),
    ("O1- U2- O3- U1- O2- U3-", different),
    ("{trefoil} O4+ U4+", different),
    ("4 6 8 2", "{different} {mirrors}"),
  ] {
    expect compared(tab, typed) == expected
  }

  expect code(tab) == trefoil and tab.is_disabled("Undo") and count_earlier(tab) == 0
}

test "Compare says when the drawing has no code, unless the text is refused" {
  tab = open_box()
  expect compared(tab, trefoil) == matches
  drag(tab, [(450, 250), (450, 72)])
  expect shown(tab) == "" and tab.value(box) == trefoil
  tab.click("Compare")
  expect shown(tab).starts_with("The drawing has no code.")
  expect compared(tab, "O1+ O2+ U1+ U2+") == impossible
}

test "an answer goes when the text or the drawing changes, and doesn't come back" {
  tab = open_box()
  expect compared(tab, trefoil) == matches
  tab.type(box, "{trefoil} ")
  expect shown(tab) == ""
  tab.type(box, trefoil)
  expect shown(tab) == ""
  for change in ["Crossing 1", "Figure-eight"] {
    expect compared(tab, trefoil) == matches
    tab.click(change)
    expect shown(tab) == ""
    tab.click("Undo")
    expect shown(tab) == ""
  }
}

const impossible = "No closed curve on a flat sheet has this code. Check it for a slip."
const disagree = "The parts of this code don't agree."

const refusals: List<(Text, Text)> = [
  ("", "The box is empty. Type or paste a Gauss, DT or PD code."),
  ("O1+ U2+ X3+", "Can't read “X3+”. Each pass is O or U, a number from 1 to 999, and + or −."),
  ("DT[4, 6, 2", "Can't read “DT[”. Its bracket is never closed."),
  (kinks(41), "This code has over 40 crossings. It has 41."),
  ("O1+ U2+ O3+ U1+ O2+", "{disagree} Crossing 3 has to appear twice, once over and once under."),
  ("O1+ U2+ O3+ U1- O2+ U3+", "{disagree} Crossing 1 is given both signs."),
  ("DT[4, 4, 2]", "{disagree} 4 appears more than once."),
  ("DT[4, 7, 2]", "{disagree} 7 isn't an even number from ±2 to ±6."),
  ("[[0,1,1,0]]", "{disagree} Edge 0 isn't among those numbered from 1 to 2."),
  ("[[2,1,1,1]]", "{disagree} Edge 2 has to appear exactly twice."),
  ("PD[X[4,1,3,2], X[2,3,1,4]]", "This code describes several loops. A knot has only one."),
  ("O1+ O2+ U1+ U2+", impossible),
  ("O1+ U2+ O3- U1+ O2+ U3-", impossible),
  ("DT[4, 6, 8, 10, 2]", impossible),
]

test "a bad code is refused, and the text and the drawing stay" {
  tab = open_box()
  for (typed, expected) in refusals {
    expect compared(tab, typed) == expected and tab.value(box) == typed
  }

  expect code(tab) == trefoil and tab.is_disabled("Undo") and count_earlier(tab) == 0
}

test "the box has the keys as soon as it's opened, and they set off no shortcut" {
  tab = open_box()
  expect tab.is_focused(box)
  for key in ["d", "u", "s", "m", "a", "r", "n", "x", "backspace"] { tab.press(key) }
  expect tab.value(box) == "dusmarn" and code(tab) == trefoil and tab.is_disabled("Undo")
  expect tab.attribute("Pull over", "aria-pressed") == "true" and not tab.is_checked("Solid rope")
}
