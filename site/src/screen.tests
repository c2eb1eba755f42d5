// Ways for a page test to read the page and to use it.
import test_tabs { BrowserTab, css }

pub fn code(tab: BrowserTab) -> Text? { tab.texts(css("#code")).first() }

// The number of crossings, the writhe, and whether there's a three-coloring.
pub fn figures(tab: BrowserTab) -> List<Text> { tab.texts(css(".figures dd")) }

// How many arcs are drawn in each color.
pub fn colors(tab: BrowserTab) -> List<Int> {
  ["blue", "red", "gold"].map(color => tab.count(css(".rope .{color}")))
}

// The bold words in the line below the drawing.
pub fn headline(tab: BrowserTab) -> Text { tab.texts(css(".notice strong")).join("") }

pub const plain_hint = "Drag the rope, or one of its points."

// Where a control point is drawn, as in "450,75". Points are numbered from 1.
pub fn point(tab: BrowserTab, number: Int) -> Text {
  ["cx", "cy"].filter_map(name => tab.attribute("Point {number}", name)).join(",")
}

pub fn move_to(tab: BrowserTab, x: Int, y: Int) { tab.point_at(css("#sheet"), F64(x), F64(y)) }

// Presses at the first stop and moves through the others, without letting go.
pub fn pull(tab: BrowserTab, stops: [(Int, Int)]) {
  for index, (x, y) in stops {
    move_to(tab, x, y)
    if index == 0 { tab.pointer_down() }
  }
}

pub fn drag(tab: BrowserTab, stops: [(Int, Int)]) {
  pull(tab, stops)
  tab.pointer_up()
}

pub fn count_earlier(tab: BrowserTab) -> Int {
  tab.click("Earlier drawings")
  count = tab.count(css(".earlier li"))
  tab.click("Close")
  count
}

// The newest is number 1.
pub fn choose_earlier(tab: BrowserTab, number: Int) {
  tab.click("Earlier drawings")
  tab.click(css(".earlier li:nth-child({number}) button"))
}

// These have codes, though others hem in crossing 3 of the first and crossing 2 of the second.
pub const link_a = "76~269.36_207.80_174.340_463.544_791.154_214.576_525.243_195.497~-1_2_3_-4_5_-6"

pub const link_b =
  "93~646.461_821.180_478.430_187.73_74.581_616.404_136.596_238.328_347.409_829.361~1_2_-3_-4_-5_-6"
