import test_tabs { BrowserTab, css, open_tab }
import ../testing/palette {
  choose_my_colors, color_labels, enter, expect_my_arcs, field_values, my_colors, paints,
  standard_colors,
}
import ../testing/screen { code }
import ../testing/words { code_box }

with test_tabs

test "a run of typing or deleting is one step, and the cursor goes back to where it was made" {
  tab = open_tab("/")
  tab.click("From a code")
  tab.type(code_box, "4 6 2")
  for key in ["left", "left", "backspace", "backspace", "8", "8"] { tab.press(key) }
  expect tab.value(code_box) == "488 2"
  for text in ["4 2", "4 6 2"] {
    tab.press("ctrl+z")
    expect tab.value(code_box) == text
  }

  // Typing after an Undo leaves nothing to redo.
  for key in ["0", "ctrl+shift+z"] { tab.press(key) }
  expect tab.value(code_box) == "4 60 2"
}

test "Undo and Redo in the box for a code touch only its own text" {
  set_time_limit(120s)
  tab = open_tab("/")
  for step in ["Cinquefoil", "Flip 1"] { tab.click(step) }
  flipped = code(tab)
  choose_my_colors(tab)
  tab.click("From a code")
  tab.type(code_box, "4 6 2")
  for (keys, text) in [("ctrl+z", ""), ("ctrl+shift+z", "4 6 2")] {
    for _ in 0..10 {
      tab.press(keys)
      expect tab.is_focused(code_box) and field_values(tab) == my_colors
    }

    expect tab.value(code_box) == text
  }

  tab.click(css("h1"))
  tab.reload()
  expect code(tab) == flipped and field_values(tab) == my_colors
  expect_my_arcs(tab, [2, 2, 1])
}

const every_field: List<Text> = color_labels + [code_box]

// Every field has been typed in, and the last still has text that was refused.
fn open_with_all_typed() -> BrowserTab {
  tab = open_tab("/")
  tab.click("From a code")
  tab.type(code_box, "4 6 2")
  choose_my_colors(tab)
  enter(tab, "Third color", "green")
  tab
}

test "Undo and Redo in any field go through its own text, and touch nothing else" {
  set_time_limit(300s)
  which = each(0..4)
  (tab, field) = (open_with_all_typed(), every_field[which])
  tab.press_in("Crossing 1", "enter")
  tab.focus(field)
  (address, before) = (tab.address(), every_field.map(it => tab.value(it)))
  first = (standard_colors + [""])[which]
  for (keys, last) in [
    ("ctrl+z", first),
    ("ctrl+shift+z", before[which]),
    ("ctrl+z", first),
    ("ctrl+y", before[which]),
  ] {
    for _ in 0..5 {
      tab.press(keys)
      expect tab.is_focused(field) and tab.address() == address and paints(tab) == my_colors
      for other in 0..4 {
        expect other == which or tab.value(every_field[other]) == before[other]
      }
    }

    expect tab.value(field) == last
  }
}

test "Undo and Redo outside the fields touch none of them, even where the page has no use for the keys" {
  set_time_limit(300s)
  tab = open_with_all_typed()
  before = every_field.map(it => tab.value(it))
  tab.click(each(css("h1"), "Help", "Earlier drawings", "Edit"))
  for keys in ["ctrl+z", "ctrl+z", "ctrl+y", "ctrl+shift+z", "ctrl+z"] { tab.press(keys) }
  tab.press("escape")
  expect every_field.map(it => tab.value(it)) == before and paints(tab) == my_colors
}
