import test_tabs { css, open_tab, wait }
import ./testing/knots { flipped_trefoil_gauss, trefoil_gauss }
import ./testing/screen { code, colors, drag, figures, headline, move_to, point, pull }
import ./testing/words { no_longer_colorable, rope_was_cut, too_close }

with test_tabs

test "crossings keep their numbers and their choices while a point is dragged" {
  tab = open_tab("/")
  tab.click("Crossing 2")
  before = tab.attribute("Crossing 1", "cy")
  pull(tab, [(730, 397), (780, 400), (860, 250)])
  expect code(tab) == flipped_trefoil_gauss and point(tab, 6) == "860,250"
  expect tab.attribute("Crossing 1", "cy") != before
  tab.pointer_up()
  move_to(tab, 700, 100)
  expect point(tab, 6) == "860,250"
}

test "a triple crossing has no code or coloring until it's separated" {
  tab = open_tab("/")
  drag(tab, [(450, 250), (450, 562)])
  expect code(tab) is none and figures(tab) == [] and colors(tab) == [0, 0, 0]
  expect headline(tab) == "Triple crossing." and tab.count(css(".flaw")) == 1
  drag(tab, [(450, 562), (450, 625)])
  expect figures(tab) == ["3", "+3", "No"] and tab.count(css(".flaw")) == 0
}

test "a strand that lies on top slides past a crossing without changing the knot" {
  tab = open_tab("/")
  tab.click("Crossing 1")
  drag(tab, [(450, 250), (450, 625)])
  expect code(tab) == "U2+ U1- O1- O3+ U3+ O2+" and headline(tab) == "Reidemeister move III."
}

test "pulling a clasp apart is warned of, even with a stop at the tangency" {
  tab = open_tab("/")
  drag(tab, [(450, 250), (450, 72)])
  expect headline(tab) == "Tangency."
  drag(tab, [(450, 72), (450, 30)])
  expect code(tab) == "U2+ O2+" and headline(tab) == no_longer_colorable
}

test "dragging the rope adds a point, and dragging bare paper does nothing" {
  tab = open_tab("/")
  drag(tab, [(50, 50), (565, 110), (500, 200)])
  expect tab.count(css(".handle")) == 9 and point(tab, 1) == "565,110"
  drag(tab, [(618, 190), (700, 150)])
  expect tab.count(css(".handle")) == 10 and code(tab) == trefoil_gauss
}

test "a point that's dragged off the paper stays on it" {
  tab = open_tab("/")
  drag(tab, [(730, 397), (1000, 397)])
  expect point(tab, 6) == "876,397"
}

test "a double click adds a point to the rope, and another removes it" {
  tab = open_tab("/")
  for count in [10, 9] {
    drag(tab, [(618, 190)])
    drag(tab, [(618, 190)])
    expect tab.count(css(".handle")) == count and code(tab) == trefoil_gauss
    wait(1s)
  }
}

test "a finger's drag is taken back if it's canceled, or a second finger lands" {
  tab = open_tab("/")
  paper = css("#sheet")
  tab.finger_down(paper, 730.0, 397.0)
  tab.finger_move(paper, 800.0, 400.0)
  expect point(tab, 6) == "800,400"
  if each(true, false) {
    tab.cancel_touch()
  } else {
    tab.finger_down(paper, 565.0, 110.0, finger: 2)
    tab.finger_move(paper, 400.0, 40.0, finger: 2)
  }

  expect point(tab, 6) == "730,397" and point(tab, 1) == "565,110"
}

test "a cut is reported even when the answer stays the same" {
  tab = open_tab("/")
  tab.click("Figure-eight")
  drag(tab, [(450, 195), (450, 24)])
  expect figures(tab)[2] == "No" and headline(tab) == rope_was_cut
}

test "a cut is reported when the code comes back, if the drag stopped at the tangency" {
  tab = open_tab("/")
  tab.click("Figure-eight")
  drag(tab, [(450, 195), (450, 50)])
  expect headline(tab) == "Tangency."
  drag(tab, [(450, 50), (450, 24)])
  expect figures(tab) == ["2", "+2", "No"] and headline(tab) == rope_was_cut
}

test "each number is drawn beside its own crossing" {
  tab = open_tab("/")
  tab.click("Carrick mat")
  tab.press("r")
  for number in 1..=8 {
    label = tab.bounding_box(css("text.label", text: "{number}"))
    crossing = tab.bounding_box("Crossing {number}")
    expect (label.x - crossing.x).abs() < 45.0 and (label.y - crossing.y).abs() < 45.0
  }
}

test "a warning lasts while the drag goes on" {
  tab = open_tab("/")
  drag(tab, [(450, 250), (450, 40), (455, 30)])
  expect headline(tab) == no_longer_colorable
}

test "a drag's moves are remembered from its start" {
  tab = open_tab("/")
  tab.click("Unknot")
  drag(tab, [(450, 100), (450, 620), (455, 630)])
  expect headline(tab) == "Reidemeister move II."
}

test "a drawing that starts on a crossing has no code until it starts elsewhere" {
  tab = open_tab("/#450.330_650.200_780.330_650.460_450.330_250.200_120.330_250.460~1")
  expect code(tab) is none and headline(tab) == "Unclear start." and tab.count(css(".flaw")) == 1
  if each(true, false) { drag(tab, [(450, 330), (450, 315)]) } else { tab.press_in("Point 2", "h") }
  expect code(tab) == "U1+ O1+" and tab.count(css(".start.covering")) == 0
}

// This spot is just out of reach of the point at (450, 250), and the rope's nearest place is not.
test "neither a drag nor a double click adds a point within 5 units of another" {
  tab = open_tab("/")
  for step in ["Flip 1", "Flip 1", "Undo"] { tab.click(step) }
  before = tab.address()
  if each(true, false) {
    drag(tab, [(454, 268), (454, 300)])
  } else {
    for _ in 0..2 { drag(tab, [(454, 268)]) }
  }

  expect tab.address() == before and tab.is_visible(too_close)
  expect headline(tab) == no_longer_colorable and tab.is_enabled("Redo")
}
