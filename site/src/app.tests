import test_tabs { css, open_tab }
import ./testing/ink { between }
import ./testing/knots { flipped_trefoil_gauss, trefoil_gauss }
import ./testing/screen { code, colors, figures, headline }
import ./testing/words { no_longer_colorable, now_colorable, plain_hint }

with test_tabs

test "the page opens on a right-handed trefoil in three colors" {
  tab = open_tab("/")
  expect code(tab) == trefoil_gauss
  expect figures(tab) == ["3", "+3", "Yes"]
  expect colors(tab) == [1, 1, 1]
}

test "clicking a crossing puts the other strand on top, and so does Enter" {
  tab = open_tab("/")
  tab.click("Crossing 2")
  expect code(tab) == flipped_trefoil_gauss
  expect figures(tab) == ["3", "+1", "No"]
  expect colors(tab) == [0, 0, 0]
  tab.press_in("Crossing 1", "enter")
  tab.press_in("Crossing 3", "space")
  expect figures(tab) == ["3", "−3", "Yes"]
}

test "an edit is warned of just when it changes the answer" {
  tab = open_tab("/")
  expect headline(tab) == plain_hint
  tab.click("Crossing 1")
  expect headline(tab) == no_longer_colorable
  tab.click("Crossing 2")
  expect headline(tab) == plain_hint
  tab.click("Crossing 3")
  expect headline(tab) == now_colorable
  tab.click("Undo that")
  expect figures(tab) == ["3", "−1", "No"] and headline(tab) == no_longer_colorable
}

test "opening an example is no edit, so it brings no warning" {
  tab = open_tab("/")
  tab.click("Figure-eight")
  expect figures(tab) == ["4", "0", "No"] and headline(tab) == plain_hint
  tab.click("Unknot")
  expect figures(tab) == ["0", "0", "No"]
}

test "the help lists the keys, which do nothing while it's open" {
  tab = open_tab("/")
  tab.click("Help")
  expect tab.is_visible("Flip every crossing")
  tab.press("m")
  tab.click("Close")
  expect not tab.is_visible("Flip every crossing") and tab.is_disabled("Undo")
}

test "the page fits a phone" {
  tab = open_tab("/")
  tab.resize(360, 740)
  tab.click("Carrick mat")
  expect not tab.overflows_horizontally(css("html"))
  expect not tab.overflows_horizontally(css(".crossing-list"))
}

test "nothing panics under random use" {
  set_time_limit(120s)
  open_tab("/").run_random_steps(120)
}

test "the example in README.md runs as it's shown" {
  tab = open_tab("/")
  expect code(tab) == trefoil_gauss
  tab.click("Cinquefoil")
  expect code(tab) == "O1+ U2+ O3+ U4+ O5+ U1+ O2+ U3+ O4+ U5+"
  expect figures(tab) == ["5", "+5", "No"]
  tab.click("Crossing 1")
  gauss = "U1- U2+ O3+ U4+ O5+ O1- O2+ U3+ O4+ U5+"
  expect code(tab) == gauss and colors(tab) == [2, 2, 1] and headline(tab) == now_colorable
  expect tab.is_visible("Right-handed trefoil, 3₁")
  tab.click("DT")
  expect code(tab) == "DT[-6, 8, 10, 2, 4]"
  for step in ["Share", "Download as SVG"] { tab.click(step) }
  file = tab.downloads()[0]
  expect file.name == "knot.svg"
  expect between(file.text(), "<desc>", "</desc>").lines() == [
    "Gauss code: {gauss}",
    "PD[X[1,6,2,7], X[2,8,3,7], X[8,4,9,3], X[4,10,5,9], X[10,6,1,5]]",
    "Writhe: 3",
  ]
}
