import test_tabs { BrowserTab, css, open_blank_tab, open_tab }
import ./drawing/picture { Stroke }
import ./testing/ink {
  arcs_on, exported_files, fingerprint, outlines_on, picture_in_svg, picture_in_tikz, picture_on,
}
import ./testing/knots { trefoil_gauss }
import ./testing/screen { code, count_earlier, figures, headline }
import ./testing/words { code_box, now_colorable, plain_hint }

with test_tabs

const today: List<Text> = ["#2470B8", "#CF4436", "#DFA012"]
const mine: List<Text> = ["#7B3294", "#008837", "#E66101"]
const fields: List<Text> = ["First color", "Second color", "Third color"]

// The value that the style sheet is given for a class. A test can't read the pixels.
fn paint_for(tab: BrowserTab, class: Str, theme: Str = "light") -> Text {
  style = tab.attribute(css(".app"), "style") else ""
  value = style.cut_text("--{class}-{theme}: #").1 else panic("{class} has no value")
  value[..6].upper_ascii()
}

fn paints(tab: BrowserTab, theme: Str = "light") -> List<Text> {
  ["blue", "red", "gold"].map(class => "#{paint_for(tab, class, theme: theme)}")
}

// The files have the page's arcs in the page's colors, with these many in each color of my scheme.
fn expect_my_arcs(tab: BrowserTab, counts: List<Int>) {
  shown = arcs_on(tab).map(arc => Stroke { ..arc, color: paint_for(tab, arc.color) })
  exported = exported_files(tab)
  expect picture_in_svg(exported[0]).strokes == shown
  expect picture_in_tikz(exported[1]).strokes == shown
  expect mine.map(value => shown.count(arc => "#{arc.color}" == value)) == counts
  expect not exported.any(file => today.any(value => file.upper_ascii().contains(value[1..])))
}

fn spoken(tab: BrowserTab, row: Int) -> Text {
  tab.name_of(css("tbody tr:nth-of-type({row}) .swatches"))
}

fn open_with_saved(text: Str) -> BrowserTab {
  tab = open_blank_tab()
  tab.store(:local, "colors", text)
  tab.visit("/")
  tab
}

test "saved colors are on the page in both themes, in the files, and in what's spoken" {
  tab = open_with_saved(`{"chosen":["7B3294","008837","E66101"]}`)
  expect paints(tab) == mine and paints(tab, theme: "dark") == mine
  expect spoken(tab, 2) == "#E66101, #7B3294, #008837"
  expect_my_arcs(tab, [1, 1, 1])
}

test "saved colors that are damaged, or have one value twice, give way to blue, red and gold" {
  tab = open_with_saved(each("nonsense", `{"chosen":["CF4436",null,null]}`))
  expect paints(tab) == today and paints(tab, theme: "dark") == ["#5BA4EA", "#F0705F", "#F3CB55"]
  expect spoken(tab, 1) == "blue, red, gold"
}

fn values(tab: BrowserTab) -> List<Text> { fields.map(field => tab.value(field)) }

fn refusal(tab: BrowserTab) -> Text { tab.texts(css("#colors-note [role=status]")).join("") }

fn enter(tab: BrowserTab, field: Str, text: Str) {
  tab.type(field, text)
  tab.press("enter")
}

fn set_mine(tab: BrowserTab) {
  for index, field in fields { enter(tab, field, mine[index]) }
}

test "a typed value changes one color on Enter, and sets off no shortcut" {
  tab = open_tab("/")
  address = tab.address()
  expect values(tab) == today
  tab.type("First color", "dammars")
  tab.type("First color", " 7b3294 ")
  expect paints(tab) == today
  tab.press("enter")
  expect values(tab) == ["#7B3294", "#CF4436", "#DFA012"] and paints(tab) == values(tab)
  expect paints(tab, theme: "dark") == ["#7B3294", "#F0705F", "#F3CB55"]
  expect spoken(tab, 1) == "#7B3294, red, gold"
  expect code(tab) == trefoil_gauss and tab.address() == address
  expect tab.is_disabled("Undo") and headline(tab) == plain_hint and count_earlier(tab) == 0
}

test "my scheme is on the square knot, in its list and in its files" {
  set_time_limit(120s)
  tab = open_tab("/")
  set_mine(tab)
  tab.click("Square knot")
  expect_my_arcs(tab, [4, 1, 1])
  for row in 1..=6 {
    dots = [1, 2, 3].map(dot => {
      tab.attribute(css("tbody tr:nth-of-type({row}) .swatches :nth-child({dot})"), "class") else ""
    })

    expect spoken(tab, row) == dots.map(class => "#{paint_for(tab, class)}").join(", ")
  }
}

test "my scheme outlasts a reload, and a link doesn't carry it" {
  set_time_limit(120s)
  (tab, fresh) = (open_tab("/"), open_tab("/", browser: "fresh"))
  set_mine(tab)
  tab.reload()
  for opening in [tab, fresh] {
    for step in ["Endless knot", "Share", "Copy a link"] { opening.click(step) }
  }

  // The test gives each browser its own host.
  for opening in [tab, fresh] {
    expect opening.copied()?.ends_with(".test{fresh.address()}") == true
  }

  expect_my_arcs(tab, [3, 2, 2])
  expect values(tab) == mine and paints(open_tab(tab.address(), browser: "colleague")) == today
}

test "choosing colors clears no warning, and is no step for Undo" {
  set_time_limit(120s)
  tab = open_tab("/")
  for step in ["Cinquefoil", "Flip 1"] { tab.click(step) }
  before = (tab.address(), code(tab), figures(tab), tab.texts(css(".facts dd")))
  set_mine(tab)
  expect (tab.address(), code(tab), figures(tab), tab.texts(css(".facts dd"))) == before
  expect headline(tab) == now_colorable
  expect_my_arcs(tab, [2, 2, 1])
  tab.click("Undo")
  expect figures(tab)[2] == "No" and values(tab) == mine
  tab.click("Redo")
  expect_my_arcs(tab, [2, 2, 1])
}

// The fingerprints are of the files that the page wrote before colors could be chosen.
test "a drawing with no coloring, or a file without it, has none of my colors" {
  tab = open_tab("/")
  set_mine(tab)
  tab.click("Figure-eight")
  expect screen.colors(tab) == [0, 0, 0] and tab.count(css(".rope polyline")) == 4
  expect exported_files(tab).map(file => fingerprint(file))
    == ["bb2bbff4f0c9dfce", "27c86645619700dd"]
  for step in ["Trefoil", "Share", "Export the coloring"] { tab.click(step) }
  tab.press("escape")
  expect exported_files(tab).map(file => fingerprint(file))
    == ["b8affbf32d972321", "6bba8044f1e62e34"]
}

test "a value that can't be used is refused with a reason, and no color changes" {
  tab = open_tab("/")
  not_hex = "A value is six hex digits, 0 to 9 or A to F, as in #7B3294."
  for (text, reason) in [
    ("#12345", not_hex),
    ("#00883G", not_hex),
    ("green", not_hex),
    ("", "The field is empty. Give six hex digits, as in #7B3294."),
    ("2470b8", "That looks like the first color."),
    ("#F3CB55", "That looks like the third color in the dark theme."),
  ] {
    enter(tab, "Second color", text)
    expect refusal(tab) == "Second color is still #CF4436. {reason}" and paints(tab) == today
    expect fields.map(field => tab.attribute(field, "aria-invalid") == "true")
      == [false, true, false]
  }

  tab.reload()
  expect values(tab) == today and paints(tab) == today and refusal(tab) == ""
}

test "Reset colors brings back blue, red and gold, and their files" {
  tab = open_tab("/")
  set_mine(tab)
  tab.type("Third color", each("123456", "green"))
  tab.click("Reset colors")
  expect values(tab) == today and refusal(tab) == ""
  tab.reload()
  expect values(tab) == today and paints(tab, theme: "dark") == ["#5BA4EA", "#F0705F", "#F3CB55"]
  expect exported_files(tab).map(file => fingerprint(file))
    == ["1ba288f4849b907f", "111f61e2b189052c"]
}

test "a value takes effect however its field is left" {
  tab = open_tab("/")
  tab.type("First color", "7b3294")
  tab.press("tab")
  expect tab.is_focused("Second color") and tab.value("First color") == "#7B3294"
  tab.type("Second color", "008837")
  screen.drag(tab, [(60, 60)])
  expect paints(tab) == ["#7B3294", "#008837", "#DFA012"]
  tab.type("Third color", "e66101")
  expect exported_files(tab).all(file => file.contains("E66101")) and values(tab) == mine
}

test "passing through the fields by keyboard chooses nothing, and reaches Reset colors" {
  tab = open_tab("/")
  enter(tab, "First color", "7b3294")
  for key in ["tab", "enter", "tab", "tab"] { tab.press(key) }
  expect paints(tab, theme: "dark") == ["#7B3294", "#F0705F", "#F3CB55"]
  expect tab.is_focused("Reset colors")
  tab.press("enter")
  expect values(tab) == today
}

test "refused text stays to be mended, until another field is typed in" {
  tab = open_tab("/")
  tab.type("Second color", "00883")
  tab.press("tab")
  expect tab.value("Second color") == "00883" and refusal(tab).starts_with("Second color is still")
  enter(tab, "Third color", "e66101")
  expect values(tab) == ["#2470B8", "#CF4436", "#E66101"] and refusal(tab) == ""
}

test "keys that edit a field's text leave the drawing alone" {
  tab = open_tab("/")
  for step in ["Flip 1", "Flip 2", "Undo"] { tab.click(step) }
  tab.focus("Point 2")
  address = tab.address()
  tab.type("First color", "dad")
  for key in ["left", "backspace", "delete", "control+z", "control+shift+z"] {
    tab.press(key)
    expect tab.address() == address
  }
}

test "two tabs share the colors, and neither undoes or repeats the other's choice" {
  (tab, other) = (open_tab("/"), open_tab("/"))
  tab.type("First color", "7b3294")
  enter(other, "Second color", "008837")
  expect values(tab) == ["7b3294", "#008837", "#DFA012"]
  tab.press("enter")
  expect paints(other) == ["#7B3294", "#008837", "#DFA012"]

  tab.store(:local, "colors", `{"chosen":["7B3294","008837","E66101"]}`, is_heard: false)
  enter(tab, "First color", "e66101")
  expect refusal(tab).contains("That looks like the third color") and paints(tab) == mine
  other.click("Reset colors")
  expect values(other) == today and paints(tab) == today
}

test "while storage is full the colors are still used, and the page says that they weren't saved" {
  tab = open_tab("/")
  tab.set_storage_full(true)
  set_mine(tab)
  expect paints(tab) == mine and tab.has_text(css(".toasts"), "wouldn't save the colors")
  tab.set_storage_full(false)
  enter(tab, "Third color", "e66101")
  tab.reload()
  expect paints(tab) == mine
}

test "on a phone the fields fit, and a refusal moves none of them" {
  tab = open_blank_tab()
  tab.add_touch_screen()
  tab.resize(each(320, 360), 740)
  tab.visit("/")
  tab.tap("First color")
  height = tab.bounding_box(css(".color-fields")).height
  for text in ["", "green", "f3cb55", "7b3294"] {
    enter(tab, "First color", text)
    expect tab.bounding_box(css(".color-fields")).height == height
  }

  expect paints(tab)[0] == "#7B3294" and not tab.overflows_horizontally(css(".color-fields"))
  expect not fields.any(field => tab.overflows_horizontally(field))
  expect tab.bounding_boxes(css(".sample")).map(sample => sample.width)
    == fields.map(field => tab.bounding_box(field).width)
  tab.tap("Reset colors")
  expect paints(tab) == today
}

test "a value that looks like another color, in either theme, is refused, and the reason says which" {
  tab = open_tab("/")
  for (field, text, other) in [
    ("First color", "#CF4437", "second color"),
    ("First color", "#CF4455", "second color"),
    ("Second color", "#F3CB56", "third color in the dark theme"),
  ] {
    enter(tab, field, text)
    expect refusal(tab).contains("That looks like the {other}.") and paints(tab) == today
  }

  enter(tab, "First color", "#CF4456")
  expect paints(tab) == ["#CF4456", "#CF4436", "#DFA012"] and refusal(tab) == ""
  tab.click("Reset colors")
  set_mine(tab)
  expect paints(tab) == mine
}

const looked_alike = "Two of the saved colors look alike, so blue, red and gold are used instead."

test "saved colors that look alike give way to blue, red and gold, and the page says why" {
  tab = open_with_saved(`{"chosen":["CF4437",null,"CF4435"]}`)
  expect paints(tab) == today and values(tab) == today and tab.is_visible(looked_alike)
  expect exported_files(tab).map(file => fingerprint(file))
    == ["1ba288f4849b907f", "111f61e2b189052c"]
  enter(tab, "First color", "7b3294")
  expect paints(tab) == ["#7B3294", "#CF4436", "#DFA012"] and not tab.is_visible(looked_alike)
}

// How many arcs, and how many of the list's dots, have an outline.
fn count_outlines(tab: BrowserTab) -> (Int, Int) {
  (tab.count(css("#sheet .outline")), tab.count(css(".swatches .outlined")))
}

test "a value that looks like the paper is taken, and is outlined in that theme but not in a file" {
  set_time_limit(120s)
  (value, is_dark) = each(("FFFDF8", false), ("211F1C", true))
  tab = open_tab("/")
  tab.set_dark_mode(is_dark)
  usual = exported_files(tab)
  enter(tab, "First color", "#{value}")
  expect paints(tab)[0] == "#{value}" and count_outlines(tab) == (1, 3)
  expect picture_on(tab).findings().gauss == trefoil_gauss
  expect exported_files(tab) == usual.map(file => file.replace("2470B8", value))
  tab.set_dark_mode(not is_dark)
  expect count_outlines(tab) == (0, 0)
  tab.set_dark_mode(is_dark)
  set_mine(tab)
  expect count_outlines(tab) == (0, 0)
}

// Whether the theme is dark, a value near its paper, and whether all three levels are within 31.
const near_paper: List<(Bool, Text, Bool)> = [
  (false, "E0DED9", true), (false, "FFFFFF", true), (false, "FFFDD8", false),
  (true, "403E3B", true), (true, "020000", true), (true, "213F1C", false),
]

test "whichever color looks like the paper, just its arcs and dots are outlined, and no gap is" {
  set_time_limit(300s)
  which = each(0..3)
  (tab, class) = (open_tab("/"), ["blue", "red", "gold"][which])
  tab.click("Endless knot")
  for (is_dark, value, is_faint) in near_paper {
    tab.set_dark_mode(is_dark)
    enter(tab, fields[which], value)
    expect paint_for(tab, class) == value
    expect outlines_on(tab)
      == arcs_on(tab).filter(arc => is_faint and arc.color == class).map(arc => arc.spots)
    expect tab.count(css(".swatches .outlined"))
      == if is_faint { tab.count(css(".swatches .{class}")) } else { 0 }
    expect tab.count(css(".swatches .outlined:not(.{class})")) == 0
    expect tab.count(css(".sample.outlined.{class}, .tricolor.outlined"))
      == if is_faint { 2 } else { 0 }
  }
}

test "Undo and Redo in the box for a code touch only its own text" {
  set_time_limit(120s)
  tab = open_tab("/")
  for step in ["Cinquefoil", "Flip 1"] { tab.click(step) }
  flipped = code(tab)
  set_mine(tab)
  tab.click("From a code")
  tab.type(code_box, "4 6 2")
  for (keys, text) in [("ctrl+z", ""), ("ctrl+shift+z", "4 6 2")] {
    for _ in 0..10 {
      tab.press(keys)
      expect tab.is_focused(code_box) and values(tab) == mine
    }

    expect tab.value(code_box) == text
  }

  tab.click(css("h1"))
  tab.reload()
  expect code(tab) == flipped and values(tab) == mine
  expect_my_arcs(tab, [2, 2, 1])
}

const texts: List<Text> = fields + [code_box]

// Every field has been typed in, and the last still has text that was refused.
fn open_with_all_typed() -> BrowserTab {
  tab = open_tab("/")
  tab.click("From a code")
  tab.type(code_box, "4 6 2")
  set_mine(tab)
  enter(tab, "Third color", "green")
  tab
}

test "Undo and Redo in any field go through its own text, and touch nothing else" {
  set_time_limit(300s)
  which = each(0..4)
  (tab, field) = (open_with_all_typed(), texts[which])
  tab.press_in("Crossing 1", "enter")
  tab.focus(field)
  (address, before) = (tab.address(), texts.map(it => tab.value(it)))
  first = (today + [""])[which]
  for (keys, last) in [
    ("ctrl+z", first),
    ("ctrl+shift+z", before[which]),
    ("ctrl+z", first),
    ("ctrl+y", before[which]),
  ] {
    for _ in 0..5 {
      tab.press(keys)
      expect tab.is_focused(field) and tab.address() == address and paints(tab) == mine
      for other in 0..4 {
        expect other == which or tab.value(texts[other]) == before[other]
      }
    }

    expect tab.value(field) == last
  }
}

test "Undo and Redo outside the fields touch none of them, even where the page has no use for the keys" {
  set_time_limit(300s)
  tab = open_with_all_typed()
  before = texts.map(it => tab.value(it))
  tab.click(each(css("h1"), "Help", "Earlier drawings", "Edit"))
  for keys in ["ctrl+z", "ctrl+z", "ctrl+y", "ctrl+shift+z", "ctrl+z"] { tab.press(keys) }
  tab.press("escape")
  expect texts.map(it => tab.value(it)) == before and paints(tab) == mine
}

test "whatever happens to what's saved, the colors stay or the page says why" {
  (stored, reason) = each(
    (none, ""),
    (some("nonsense"), "The saved colors are damaged, so blue, red and gold are used instead."),
    (some(`{"chosen":["CF4437",null,null]}`), looked_alike),
  )
  tab = open_tab("/")
  set_mine(tab)
  tab.store(:local, "colors", stored)
  expect paints(tab) == if reason == "" { mine } else { today }
  expect if reason == "" { tab.count(css(".toast")) == 0 } else { tab.is_visible(reason) }
}

test "colors that couldn't be saved give way to another tab's, and the page says why" {
  (tab, other) = (open_tab("/"), open_tab("/"))
  tab.set_storage_full(true)
  enter(tab, "First color", "7b3294")
  tab.set_storage_full(false)
  enter(other, "Second color", "008837")
  expect paints(tab) == ["#2470B8", "#008837", "#DFA012"]
  expect tab.is_visible(
    "Another tab saved its colors, so they replace those that weren't saved here."
  )
}
