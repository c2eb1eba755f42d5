// Ways for a page test to read the page and to use it.
import test_tabs { BrowserTab, css }

pub fn code(tab: BrowserTab) -> Text? { tab.texts(css("#code")).first() }

// The number of crossings, the writhe, and whether there's a three-coloring.
pub fn figures(tab: BrowserTab) -> List<Text> { tab.texts(css(".figures dd")) }

// How many arcs are drawn in each color.
pub fn colors(tab: BrowserTab) -> List<Int> {
  ["blue", "red", "gold"].map(color => tab.count(css(".rope .{color}")))
}

// The bold words in the line below the drawing.
pub fn headline(tab: BrowserTab) -> Text { tab.texts(css(".notice strong")).join("") }

pub const plain_hint = "Drag the rope, or one of its points."
