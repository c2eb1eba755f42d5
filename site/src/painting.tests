import test_tabs { BrowserTab, css, open_blank_tab, open_tab }
import ./drawing/export { picture_in_svg, picture_in_tikz }
import ./drawing/picture { Stroke, spots_in }

with test_tabs

const today: List<Text> = ["#2470B8", "#CF4436", "#DFA012"]
const mine: List<Text> = ["#7B3294", "#008837", "#E66101"]

// The value that the style sheet is given for a class. A test can't read the pixels.
fn paint_for(tab: BrowserTab, class: Str, theme: Str = "light") -> Text {
  style = tab.attribute(css(".app"), "style") else ""
  value = style.cut_text("--{class}-{theme}: #").1 else panic("{class} has no value")
  value[..6].upper_ascii()
}

fn paints(tab: BrowserTab, theme: Str = "light") -> List<Text> {
  ["blue", "red", "gold"].map(class => "#{paint_for(tab, class, theme: theme)}")
}

fn arcs(tab: BrowserTab) -> List<Stroke> {
  List.filled_by(tab.count(css(".rope polyline")), index => {
    arc = css(".rope polyline:nth-of-type({index + 1})")
    spots = spots_in(tab.attribute(arc, "points") else "")
    Stroke { spots, color: paint_for(tab, tab.attribute(arc, "class") else "") }
  })
}

// The SVG, and then the TikZ.
fn files(tab: BrowserTab) -> List<Text> {
  for step in ["Share", "Download as SVG", "Share", "Copy as TikZ"] { tab.click(step) }
  [tab.downloads().last()?.text() else "", tab.copied() else ""]
}

// The files have the page's arcs in the page's colors, with these many in each color of my scheme.
fn expect_my_arcs(tab: BrowserTab, counts: List<Int>) {
  (shown, exported) = (arcs(tab), files(tab))
  expect picture_in_svg(exported[0]).strokes == shown
  expect picture_in_tikz(exported[1]).strokes == shown
  expect mine.map(value => shown.count(arc => "#{arc.color}" == value)) == counts
  expect not exported.any(file => today.any(value => file.upper_ascii().contains(value[1..])))
}

fn spoken(tab: BrowserTab, row: Int) -> Text {
  tab.name_of(css("tbody tr:nth-of-type({row}) .swatches"))
}

fn open_with_saved(text: Str) -> BrowserTab {
  tab = open_blank_tab()
  tab.store(:local, "colors", text)
  tab.visit("/")
  tab
}

test "saved colors are on the page in both themes, in the files, and in what's spoken" {
  tab = open_with_saved(`{"chosen":["7B3294","008837","E66101"]}`)
  expect paints(tab) == mine and paints(tab, theme: "dark") == mine
  expect spoken(tab, 2) == "#E66101, #7B3294, #008837"
  expect_my_arcs(tab, [1, 1, 1])
}

test "saved colors that are damaged, or have one value twice, give way to blue, red and gold" {
  tab = open_with_saved(each("nonsense", `{"chosen":["CF4436",null,null]}`))
  expect paints(tab) == today and paints(tab, theme: "dark") == ["#5BA4EA", "#F0705F", "#F3CB55"]
  expect spoken(tab, 1) == "blue, red, gold"
}
