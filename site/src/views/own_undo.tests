import test_tabs { open_tab }

with test_tabs

const box = "Gauss, DT or PD code"

test "a run of typing or deleting is one step, and the cursor goes back to where it was made" {
  tab = open_tab("/")
  tab.click("From a code")
  tab.type(box, "4 6 2")
  for key in ["left", "left", "backspace", "backspace", "8", "8"] { tab.press(key) }
  expect tab.value(box) == "488 2"
  for text in ["4 2", "4 6 2"] {
    tab.press("ctrl+z")
    expect tab.value(box) == text
  }

  // Typing after an Undo leaves nothing to redo.
  for key in ["0", "ctrl+shift+z"] { tab.press(key) }
  expect tab.value(box) == "4 60 2"
}
