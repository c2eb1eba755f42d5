// Ways for a page test to choose colors, and to see which are in use.
import test_tabs { BrowserTab, css }
import ../drawing/picture { Stroke }
import ./ink { arcs_on, exported_files, picture_in_svg, picture_in_tikz }

// Blue, red and gold, in the light theme and in the dark one.
pub const standard_colors: List<Text> = ["#2470B8", "#CF4436", "#DFA012"]
pub const standard_dark_colors: List<Text> = ["#5BA4EA", "#F0705F", "#F3CB55"]

// Three that someone might choose, which look like no standard color and no paper.
pub const my_colors: List<Text> = ["#7B3294", "#008837", "#E66101"]

pub const color_labels: List<Text> = ["First color", "Second color", "Third color"]

pub fn field_values(tab: BrowserTab) -> List<Text> { color_labels.map(field => tab.value(field)) }

pub fn refusal(tab: BrowserTab) -> Text { tab.texts(css("#colors-note [role=status]")).join("") }

pub fn enter(tab: BrowserTab, field: Str, text: Str) {
  tab.type(field, text)
  tab.press("enter")
}

pub fn choose_my_colors(tab: BrowserTab) {
  for index, field in color_labels { enter(tab, field, my_colors[index]) }
}

// The value that the style sheet is given for a class. A test can't read the pixels.
pub fn paint_for(tab: BrowserTab, class: Str, theme: Str = "light") -> Text {
  style = tab.attribute(css(".app"), "style") else ""
  value = style.cut_text("--{class}-{theme}: #").1 else panic("{class} has no value")
  value[..6].upper_ascii()
}

pub fn paints(tab: BrowserTab, theme: Str = "light") -> List<Text> {
  ["blue", "red", "gold"].map(class => "#{paint_for(tab, class, theme: theme)}")
}

// What a screen reader says for the dots in a row of the list of crossings.
pub fn spoken(tab: BrowserTab, row: Int) -> Text {
  tab.name_of(css("tbody tr:nth-of-type({row}) .swatches"))
}

// The files have the page's arcs in the page's colors, with these many in each color of my scheme.
pub fn expect_my_arcs(tab: BrowserTab, counts: List<Int>) {
  shown = arcs_on(tab).map(arc => Stroke { ..arc, color: paint_for(tab, arc.color) })
  exported = exported_files(tab)
  expect picture_in_svg(exported[0]).strokes == shown
  expect picture_in_tikz(exported[1]).strokes == shown
  expect my_colors.map(value => shown.count(arc => "#{arc.color}" == value)) == counts
  expect not exported.any(
    file => standard_colors.any(value => file.upper_ascii().contains(value[1..]))
  )
}
