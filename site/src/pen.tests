import test_tabs { css, open_tab, wait }
import ./testing/knots { trefoil_gauss }
import ./testing/links { bow_tie_link, older_bow_tie_link }
import ./testing/screen {
  bow_tie_stroke, code, drag, draw_from_code, figures, headline, move_to, pull,
}
import ./testing/words { pen_hint, plain_hint }

with test_tabs

test "a loop that's drawn replaces the knot, until Undo" {
  tab = open_tab("/")
  tab.click("Draw")
  pull(tab, bow_tie_stroke)
  expect tab.attribute(css(".ink"), "points") == "250.0,430.0 650.0,230.0 650.0,430.0 250.0,230.0"
  tab.pointer_up()
  expect figures(tab) == ["1", "+1", "No"] and headline(tab) == plain_hint
  tab.click("Undo")
  expect figures(tab) == ["3", "+3", "Yes"]
}

test "a dot or a scratch changes nothing, and the pen stays out" {
  tab = open_tab("/")
  tab.press("d")
  drag(tab, [(450, 565)])
  drag(tab, [(100, 100), (115, 100)])
  expect tab.is_visible("That's too small to make a loop. Try a larger one.")
  expect headline(tab) == pen_hint and tab.is_disabled("Undo")
  tab.click(each("Trefoil", "Unknot"))
  expect headline(tab) == plain_hint
}

test "Escape abandons a stroke" {
  tab = open_tab("/")
  tab.click("Draw")
  pull(tab, bow_tie_stroke)
  tab.press("escape")
  move_to(tab, 450, 250)
  tab.pointer_up()
  expect tab.is_disabled("Undo") and tab.count(css(".ink")) == 0
}

test "a link or Undo puts the pen away just when it changes the drawing" {
  tab = open_tab("/")
  tab.click("Draw")
  tab.visit("/#{bow_tie_link}")
  expect headline(tab) == plain_hint and code(tab) == "U1- O1-"
  tab.click("Draw")
  tab.visit("/#{older_bow_tie_link}")
  expect headline(tab) == pen_hint
  tab.press("ctrl+z")
  expect headline(tab) == plain_hint and code(tab) == trefoil_gauss
}

test "Draw it puts the pen away, even if the drawing is the same" {
  tab = open_tab("/")
  tab.click("From a code")
  draw_from_code(tab, "4 6 8 2")
  before = tab.address()
  tab.click("Draw")
  expect headline(tab) == pen_hint
  tab.click("Draw it")
  wait(1s)
  expect headline(tab) == plain_hint and tab.address() == before and figures(tab)[0] == "4"
}
