import test_tabs { BrowserTab, css, open_tab, wait }
import ./testing/knots { trefoil_gauss }
import ./testing/links { link_of_forty }
import ./testing/screen { code, drag, figures, headline, move_to, point, pull }
import ./testing/words { no_longer_colorable, now_colorable, plain_hint, rope_was_cut, too_close }

with test_tabs

fn choose(tab: BrowserTab, item: Str) {
  tab.click("Edit")
  tab.click(item)
}

test "the Edit menu mirrors, reverses and renumbers" {
  tab = open_tab("/")
  choose(tab, "Flip every crossing")
  expect code(tab) == "U1- O2- U3- O1- U2- O3-" and headline(tab) == plain_hint
  choose(tab, "Reverse the direction")
  expect code(tab) == "O3- U2- O1- U3- O2- U1-"
  expect tab.texts(css("tbody strong")) == ["3", "2", "1"]
  choose(tab, "Renumber in travel order")
  expect code(tab) == "O1- U2- O3- U1- O2- U3-"
}

test "making a drawing alternate can change the answer" {
  tab = open_tab("/")
  tab.click("Flip 2")
  tab.press("a")
  expect code(tab) == trefoil_gauss and headline(tab) == now_colorable
}

test "the keyboard moves, adds and removes points, and chooses the start" {
  tab = open_tab("/")
  tab.press_in("Point 4", "left")
  tab.press("shift+down")
  expect point(tab, 4) == "160,398"
  tab.press("i")
  expect tab.count(css(".handle")) == 10 and tab.is_focused("Point 5")
  tab.press("backspace")
  expect tab.count(css(".handle")) == 9 and point(tab, 5) == "450,250"
  tab.press_in("Point 4", "h")
  expect code(tab) == "O3+ U1+ O2+ U3+ O1+ U2+" and point(tab, 1) == "160,398"
}

test "the point that the next key would act on stands out, whichever command came before" {
  set_time_limit(120s)
  tab = open_tab("/")
  for key in ["m", "r", "h", "delete", "ctrl+z", "escape"] {
    tab.press_in("Point 4", key)
    wait(1s)
    expect tab.is_focused("Point 4")
    expect tab.bounding_box("Point 4").width > tab.bounding_box("Point 2").width + 3.0
  }
}

test "a cut that's made with the arrow keys is reported" {
  tab = open_tab("/")
  tab.click("Figure-eight")
  for _ in 0..16 { tab.press_in("Point 6", "up") }
  expect figures(tab) == ["2", "+2", "No"] and headline(tab) == rope_was_cut
}

test "the last three points can't be removed" {
  tab = open_tab("/")
  for _ in 0..7 { tab.press_in("Point 1", "delete") }
  expect tab.count(css(".handle")) == 3 and tab.is_visible("A curve needs at least 3 points.")
}

test "a held key is one step for Undo, and an edit that changes nothing is none" {
  tab = open_tab("/")
  tab.press("n")
  expect tab.is_disabled("Undo")
  tab.focus("Point 4")
  tab.key_down("left")
  for _ in 0..3 { tab.key_repeat("left") }
  tab.key_up("left")
  tab.click("Undo")
  expect point(tab, 4) == "170,397" and tab.is_disabled("Undo")
  tab.click("Redo")
  expect point(tab, 4) == "130,397" and tab.is_disabled("Redo")
}

test "a key that was already down when a point got the focus makes an edit like any other" {
  tab = open_tab("/")
  tab.key_down("up")
  tab.focus("Point 5")
  for _ in 0..22 { tab.key_repeat("up") }
  tab.key_up("up")
  expect code(tab) == "U2+ O2+" and headline(tab) == no_longer_colorable
  tab.click("Undo")
  expect code(tab) == trefoil_gauss and tab.is_disabled("Undo")
}

test "whatever happens while a key is held, its later repeats are a step of their own" {
  set_time_limit(120s)
  tab = open_tab("/")
  tab.click("Flip 1")
  tab.focus("Point 4")
  tab.key_down("left")
  match each("Trefoil", "Flip 2", "Undo", "drag") {
    "drag" => drag(tab, [(730, 397), (780, 400)])
    button => tab.click(button)
  }

  before = tab.address()
  tab.focus("Point 5")
  for _ in 0..2 { tab.key_repeat("left") }
  tab.key_up("left")
  expect point(tab, 5) == "430,250" and tab.is_disabled("Redo")
  tab.click("Undo")
  expect tab.address() == before
}

test "Escape or Undo in the middle of a drag takes all of it back" {
  tab = open_tab("/")
  pull(tab, [(618, 190), (700, 150), (750, 120)])
  tab.press(each("escape", "ctrl+z"))
  move_to(tab, 800, 100)
  tab.pointer_up()
  expect tab.count(css(".handle")) == 9 and point(tab, 2) == "552,427" and tab.is_disabled("Undo")
}

test "a strand is pulled over or under, as the toolbar says" {
  tab = open_tab("/")
  tab.click("Unknot")
  drag(tab, [(450, 100), (450, 630)])
  expect code(tab)?.starts_with("O") == true and figures(tab) == ["2", "0", "No"]
  expect headline(tab) == "Reidemeister move II."
  tab.click("Undo")
  tab.click("Pull under")
  drag(tab, [(450, 100), (450, 630)])
  expect code(tab)?.starts_with("U") == true and figures(tab) == ["2", "0", "No"]
}

test "a solid rope catches where a clasp would come apart" {
  tab = open_tab("/")
  tab.click("Solid rope")
  pull(tab, [(450, 250), (450, 30)])
  expect headline(tab) == "The rope is caught." and point(tab, 5) != "450,30"
  move_to(tab, 450, 200)
  expect code(tab) == trefoil_gauss and headline(tab) == plain_hint
}

test "the puzzle makes the rope solid, and a strand that only lies on top still comes free" {
  tab = open_tab("/")
  tab.click("Untangle me")
  expect tab.is_checked("Solid rope")
  tab.click("Unknot")
  drag(tab, [(450, 100), (450, 630)])
  expect tab.has_text(css(".notice"), "It's still the same knot.")
  drag(tab, [(450, 630), (450, 100)])
  expect tab.has_text(css(".notice"), "Untangled!")
}

test "a key that's pressed in the open menu runs its command once" {
  tab = open_tab("/")
  tab.click("Edit")
  tab.press("m")
  expect figures(tab) == ["3", "−3", "Yes"]
}

test "a point that was clicked can be removed from the menu" {
  tab = open_tab("/")
  drag(tab, [(552, 427)])
  choose(tab, "Remove this point")
  expect tab.count(css(".handle")) == 8 and point(tab, 2) == "284,596"
}

test "holding I adds one point, as one step for Undo" {
  tab = open_tab("/")
  drag(tab, [(284, 596)])
  tab.key_down("i")
  for _ in 0..90 {
    tab.key_repeat("i")
    expect tab.count(css(".handle")) == 10
  }

  tab.key_up("i")
  expect point(tab, 4) == "189,518" and code(tab) == trefoil_gauss
  tab.click("Undo")
  expect tab.count(css(".handle")) == 9 and tab.is_disabled("Undo")
}

test "a point that would lie within 5 units of its neighbor is refused, by key or menu" {
  tab = open_tab("/")
  before = tab.address()
  drag(tab, [(284, 596)])
  for _ in 0..5 { tab.press("i") }
  expect [4, 5, 6, 7, 8].map(number => point(tab, number))
    == ["189,518", "167,459", "165,428", "166,412", "168,404"]

  crowded = tab.address()
  for attempt in 0..7 {
    if attempt < 6 { tab.press("i") } else { choose(tab, "Add a point after this one") }
    expect tab.address() == crowded and tab.is_visible(too_close)
    tab.click("Dismiss")
  }

  expect tab.count(css(".handle")) == 14 and code(tab) == trefoil_gauss
  for _ in 0..5 { tab.click("Undo") }
  expect tab.address() == before and tab.is_disabled("Undo")
}

// This names the keys that repeat for itself, so that a slip in the table of commands fails it.
test "any key that edits does the same when it's held as when it's pressed once" {
  set_time_limit(120s)
  (pressed, held) = (open_tab("/"), open_tab("/", browser: "other"))
  edits = Command.all.filter(it => it is not :undo | :redo | :draw | :switch_side | :solid)
  on_point = (edits.map(command => command.keys) + ["backspace"]).map(key => ("Point 3", key))
  elsewhere = [("Crossing 1", "enter"), ("Crossing 1", "space"), ("Flip 1", "enter")]
  for (target, key) in on_point + elsewhere {
    for tab in [pressed, held] {
      tab.click("Trefoil")
      tab.focus(target)
      tab.key_down(key)
    }

    for _ in 0..3 { held.key_repeat(key) }
    for tab in [pressed, held] { tab.key_up(key) }
    expect (key, held.screen()) == (key, pressed.screen())
    for tab in [pressed, held] { tab.press("ctrl+z") }
    expect (key, held.screen()) == (key, pressed.screen())
  }
}

test "Undo and Redo go on while their keys are held" {
  tab = open_tab("/")
  for step in ["Flip 1", "Flip 2", "Flip 3"] { tab.click(step) }
  for (modifier, last) in [("control", "Undo"), ("shift", "Redo")] {
    for key in [modifier, "z"] { tab.key_down(key) }
    for _ in 0..2 { tab.key_repeat("z") }
    tab.key_up("z")
    expect tab.is_disabled(last)
  }
}

test "a curve of 80 points takes no more" {
  set_time_limit(120s)
  tab = open_tab("/#{link_of_forty}")
  before = tab.address()
  tab.press_in("Point 1", "i")
  expect tab.is_visible("A curve can't have more than 80 points.")
  expect tab.count(css(".handle")) == 80 and tab.address() == before
}

test "U has the next strand pulled under, and a held S switches Solid rope at each repeat" {
  tab = open_tab("/")
  tab.click("Unknot")
  tab.press("u")
  expect tab.attribute("Pull under", "aria-pressed") == "true"
  drag(tab, [(450, 100), (450, 630)])
  expect code(tab) == "U1- O1- O2+ U2+"
  tab.key_down("s")
  expect tab.is_checked("Solid rope")
  for is_solid in [false, true] {
    tab.key_repeat("s")
    expect tab.is_checked("Solid rope") == is_solid
  }
}
