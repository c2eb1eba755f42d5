// Ways for a page test to read the page and to use it.
import test_tabs { BrowserTab, css }

pub fn code(tab: BrowserTab) -> Text? { tab.texts(css("#code")).first() }

// The number of crossings, the writhe, and whether there's a three-coloring.
pub fn figures(tab: BrowserTab) -> List<Text> { tab.texts(css(".figures dd")) }

// How many arcs are drawn in each color.
pub fn colors(tab: BrowserTab) -> List<Int> {
  ["blue", "red", "gold"].map(color => tab.count(css(".rope .{color}")))
}

// The bold words in the line below the drawing.
pub fn headline(tab: BrowserTab) -> Text { tab.texts(css(".notice strong")).join("") }

pub const plain_hint = "Drag the rope, or one of its points."

pub const too_close = "No point was added, since it would lie within 5 units of its neighbor."

// Where a control point is drawn, as in "450,75". Points are numbered from 1.
pub fn point(tab: BrowserTab, number: Int) -> Text {
  ["cx", "cy"].filter_map(name => tab.attribute("Point {number}", name)).join(",")
}

pub fn move_to(tab: BrowserTab, x: Int, y: Int) { tab.point_at(css("#sheet"), F64(x), F64(y)) }

// Presses at the first stop and moves through the others, without letting go.
pub fn pull(tab: BrowserTab, stops: [(Int, Int)]) {
  for index, (x, y) in stops {
    move_to(tab, x, y)
    if index == 0 { tab.pointer_down() }
  }
}

pub fn drag(tab: BrowserTab, stops: [(Int, Int)]) {
  pull(tab, stops)
  tab.pointer_up()
}

pub fn count_earlier(tab: BrowserTab) -> Int {
  tab.click("Earlier drawings")
  count = tab.count(css(".earlier li"))
  tab.click("Close")
  count
}

// The newest is number 1.
pub fn choose_earlier(tab: BrowserTab, number: Int) {
  tab.click("Earlier drawings")
  tab.click(css(".earlier li:nth-child({number}) button"))
}

// These have codes, though others hem in crossing 3 of the first and crossing 2 of the second.
pub const link_a = "76~269.36_207.80_174.340_463.544_791.154_214.576_525.243_195.497~-1_2_3_-4_5_-6"

pub const link_b =
  "93~646.461_821.180_478.430_187.73_74.581_616.404_136.596_238.328_347.409_829.361~1_2_-3_-4_-5_-6"

// This has 40 crossings, and 41 terms in its Jones polynomial.
pub const link_of_forty = "761~849.330_693.373_602.387_694.482_685.566_546.498_477.453_425.563_327.607_320.485_329.418_177.452_70.420_201.344_281.311_154.241_127.159_288.191_373.219_375.103_450.39_508.153_527.219_658.152_773.159_681.260_619.311_769.348_830.420_663.425_571.418_617.529_573.607_470.512_423.453_327.546_215.566_260.448_298.387_138.385_51.330_207.287_298.273_206.178_215.94_354.162_423.207_475.97_573.53_580.175_571.242_723.208_830.240_699.316_619.349_746.419_773.501_612.469_527.441_525.557_450.621_392.507_373.441_242.508_127.501_219.400_281.349_131.312_70.240_237.235_329.242_283.131_327.53_430.148_477.207_573.114_685.94_640.212_602.273_762.275~1_-2_-3_4_5_-6_-7_8_9_-10_-11_12_13_-14_-15_16_17_-18_-19_20_21_-22_-23_24_25_-26_-27_28_-29_30_-31_32_-33_34_-35_36_-37_38_-39_40"
