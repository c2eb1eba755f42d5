import test_tabs { open_tab }
import ../testing/words { code_box }

with test_tabs

test "a run of typing or deleting is one step, and the cursor goes back to where it was made" {
  tab = open_tab("/")
  tab.click("From a code")
  tab.type(code_box, "4 6 2")
  for key in ["left", "left", "backspace", "backspace", "8", "8"] { tab.press(key) }
  expect tab.value(code_box) == "488 2"
  for text in ["4 2", "4 6 2"] {
    tab.press("ctrl+z")
    expect tab.value(code_box) == text
  }

  // Typing after an Undo leaves nothing to redo.
  for key in ["0", "ctrl+shift+z"] { tab.press(key) }
  expect tab.value(code_box) == "4 60 2"
}
