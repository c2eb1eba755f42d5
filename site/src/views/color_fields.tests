import test_tabs { css, open_blank_tab, open_tab }
import ../testing/ink { exported_files, fingerprint, standard_trefoil_files }
import ../testing/knots { trefoil_gauss }
import ../testing/palette {
  choose_my_colors, color_labels, enter, field_values, my_colors, paints, refusal, spoken,
  standard_colors, standard_dark_colors,
}
import ../testing/screen { code, count_earlier, drag, headline }
import ../testing/words { plain_hint }

with test_tabs

test "a typed value changes one color on Enter, and sets off no shortcut" {
  tab = open_tab("/")
  address = tab.address()
  expect field_values(tab) == standard_colors
  tab.type("First color", "dammars")
  tab.type("First color", " 7b3294 ")
  expect paints(tab) == standard_colors
  tab.press("enter")
  expect field_values(tab) == ["#7B3294", "#CF4436", "#DFA012"] and paints(tab) == field_values(tab)
  expect paints(tab, theme: "dark") == ["#7B3294", "#F0705F", "#F3CB55"]
  expect spoken(tab, 1) == "#7B3294, red, gold"
  expect code(tab) == trefoil_gauss and tab.address() == address
  expect tab.is_disabled("Undo") and headline(tab) == plain_hint and count_earlier(tab) == 0
}

test "a value that can't be used is refused with a reason, and no color changes" {
  tab = open_tab("/")
  not_hex = "A value is six hex digits, 0 to 9 or A to F, as in #7B3294."
  for (text, reason) in [
    ("#12345", not_hex),
    ("#00883G", not_hex),
    ("green", not_hex),
    ("", "The field is empty. Give six hex digits, as in #7B3294."),
    ("2470b8", "That looks like the first color."),
    ("#F3CB55", "That looks like the third color in the dark theme."),
  ] {
    enter(tab, "Second color", text)
    expect refusal(tab) == "Second color is still #CF4436. {reason}"
      and paints(tab) == standard_colors
    expect color_labels.map(field => tab.attribute(field, "aria-invalid") == "true")
      == [false, true, false]
  }

  tab.reload()
  expect field_values(tab) == standard_colors
    and paints(tab) == standard_colors
    and refusal(tab) == ""
}

test "a value that looks like another color, in either theme, is refused, and the reason says which" {
  tab = open_tab("/")
  for (field, text, other) in [
    ("First color", "#CF4437", "second color"),
    ("First color", "#CF4455", "second color"),
    ("Second color", "#F3CB56", "third color in the dark theme"),
  ] {
    enter(tab, field, text)
    expect refusal(tab).contains("That looks like the {other}.") and paints(tab) == standard_colors
  }

  enter(tab, "First color", "#CF4456")
  expect paints(tab) == ["#CF4456", "#CF4436", "#DFA012"] and refusal(tab) == ""
  tab.click("Reset colors")
  choose_my_colors(tab)
  expect paints(tab) == my_colors
}

test "refused text stays to be mended, until another field is typed in" {
  tab = open_tab("/")
  tab.type("Second color", "00883")
  tab.press("tab")
  expect tab.value("Second color") == "00883" and refusal(tab).starts_with("Second color is still")
  enter(tab, "Third color", "e66101")
  expect field_values(tab) == ["#2470B8", "#CF4436", "#E66101"] and refusal(tab) == ""
}

test "a value takes effect however its field is left" {
  tab = open_tab("/")
  tab.type("First color", "7b3294")
  tab.press("tab")
  expect tab.is_focused("Second color") and tab.value("First color") == "#7B3294"
  tab.type("Second color", "008837")
  drag(tab, [(60, 60)])
  expect paints(tab) == ["#7B3294", "#008837", "#DFA012"]
  tab.type("Third color", "e66101")
  expect exported_files(tab).all(file => file.contains("E66101")) and field_values(tab) == my_colors
}

test "Reset colors brings back blue, red and gold, and their files" {
  tab = open_tab("/")
  choose_my_colors(tab)
  tab.type("Third color", each("123456", "green"))
  tab.click("Reset colors")
  expect field_values(tab) == standard_colors and refusal(tab) == ""
  tab.reload()
  expect field_values(tab) == standard_colors and paints(tab, theme: "dark") == standard_dark_colors
  expect exported_files(tab).map(file => fingerprint(file)) == standard_trefoil_files
}

test "passing through the fields by keyboard chooses nothing, and reaches Reset colors" {
  tab = open_tab("/")
  enter(tab, "First color", "7b3294")
  for key in ["tab", "enter", "tab", "tab"] { tab.press(key) }
  expect paints(tab, theme: "dark") == ["#7B3294", "#F0705F", "#F3CB55"]
  expect tab.is_focused("Reset colors")
  tab.press("enter")
  expect field_values(tab) == standard_colors
}

test "keys that edit a field's text leave the drawing alone" {
  tab = open_tab("/")
  for step in ["Flip 1", "Flip 2", "Undo"] { tab.click(step) }
  tab.focus("Point 2")
  address = tab.address()
  tab.type("First color", "dad")
  for key in ["left", "backspace", "delete", "control+z", "control+shift+z"] {
    tab.press(key)
    expect tab.address() == address
  }
}

test "on a phone the fields fit, and a refusal moves none of them" {
  tab = open_blank_tab()
  tab.add_touch_screen()
  tab.resize(each(320, 360), 740)
  tab.visit("/")
  tab.tap("First color")
  height = tab.bounding_box(css(".color-fields")).height
  for text in ["", "green", "f3cb55", "7b3294"] {
    enter(tab, "First color", text)
    expect tab.bounding_box(css(".color-fields")).height == height
  }

  expect paints(tab)[0] == "#7B3294" and not tab.overflows_horizontally(css(".color-fields"))
  expect not color_labels.any(field => tab.overflows_horizontally(field))
  expect tab.bounding_boxes(css(".sample")).map(sample => sample.width)
    == color_labels.map(field => tab.bounding_box(field).width)
  tab.tap("Reset colors")
  expect paints(tab) == standard_colors
}
