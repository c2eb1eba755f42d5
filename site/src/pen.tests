import test_tabs { css, open_tab }
import ./screen { drag, figures, headline, move_to, plain_hint, pull }

with test_tabs

const bow_tie = [(250, 430), (650, 230), (650, 430), (250, 230)]

test "a loop that's drawn replaces the knot, until Undo" {
  tab = open_tab("/")
  tab.click("Draw")
  pull(tab, bow_tie)
  expect tab.attribute(css(".ink"), "points") == "250.0,430.0 650.0,230.0 650.0,430.0 250.0,230.0"
  tab.pointer_up()
  expect figures(tab) == ["1", "+1", "No"] and headline(tab) == plain_hint
  tab.click("Undo")
  expect figures(tab) == ["3", "+3", "Yes"]
}

test "a dot or a scratch changes nothing, and the pen stays out" {
  tab = open_tab("/")
  tab.press("d")
  drag(tab, [(450, 565)])
  drag(tab, [(100, 100), (115, 100)])
  expect tab.is_visible("That's too small to make a loop. Try a larger one.")
  expect headline(tab) == "Draw a loop in one stroke." and tab.is_disabled("Undo")
  tab.click(each("Trefoil", "Unknot"))
  expect headline(tab) == plain_hint
}

test "Escape abandons a stroke" {
  tab = open_tab("/")
  tab.click("Draw")
  pull(tab, bow_tie)
  tab.press("escape")
  move_to(tab, 450, 250)
  tab.pointer_up()
  expect tab.is_disabled("Undo") and tab.count(css(".ink")) == 0
}
