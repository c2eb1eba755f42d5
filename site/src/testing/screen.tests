// Ways for a page test to read the page and to use it.
import test_tabs { BrowserTab, css, wait }
import ./shapes
import ./words { code_box }

pub fn code(tab: BrowserTab) -> Text? { tab.texts(css("#code")).first() }

// The number of crossings, the writhe, and whether there's a three-coloring.
pub fn figures(tab: BrowserTab) -> List<Text> { tab.texts(css(".figures dd")) }

// How many arcs are drawn in each color.
pub fn colors(tab: BrowserTab) -> List<Int> {
  ["blue", "red", "gold"].map(color => tab.count(css(".rope .{color}")))
}

// The bold words in the line below the drawing.
pub fn headline(tab: BrowserTab) -> Text { tab.texts(css(".notice strong")).join("") }

// Where a control point is drawn, as in "450,75". Points are numbered from 1.
pub fn point(tab: BrowserTab, number: Int) -> Text {
  ["cx", "cy"].filter_map(name => tab.attribute("Point {number}", name)).join(",")
}

pub fn move_to(tab: BrowserTab, x: Int, y: Int) { tab.point_at(css("#sheet"), F64(x), F64(y)) }

// Presses at the first stop and moves through the others, without letting go.
pub fn pull(tab: BrowserTab, stops: [(Int, Int)]) {
  for index, (x, y) in stops {
    move_to(tab, x, y)
    if index == 0 { tab.pointer_down() }
  }
}

pub fn drag(tab: BrowserTab, stops: [(Int, Int)]) {
  pull(tab, stops)
  tab.pointer_up()
}

// The stops of a drag that draws the bow tie with the pen.
pub const bow_tie_stroke: List<(Int, Int)> = shapes.bow_tie.map(corner => (corner.x, corner.y))

// "From a code" has to be open.
pub fn draw_from_code(tab: BrowserTab, typed: Str) {
  tab.type(code_box, typed)
  tab.click("Draw it")
  wait(50ms)
}

pub fn count_earlier(tab: BrowserTab) -> Int {
  tab.click("Earlier drawings")
  count = tab.count(css(".earlier li"))
  tab.click("Close")
  count
}

// The newest is number 1.
pub fn choose_earlier(tab: BrowserTab, number: Int) {
  tab.click("Earlier drawings")
  tab.click(css(".earlier li:nth-child({number}) button"))
}
