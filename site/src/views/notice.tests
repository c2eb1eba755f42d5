import test_tabs { BoundingBox, BrowserTab, css, open_blank_tab }
import ../screen { headline }

with test_tabs

const now = "Now three-colorable."
const no_longer = "No longer three-colorable."

data Viewport { width: Int, height: Int }

fn open_in(window: Viewport, is_phone: Bool = false) -> BrowserTab {
  tab = open_blank_tab()
  if is_phone { tab.add_touch_screen() }
  tab.resize(window.width, window.height)
  tab.visit("/")
  tab
}

fn Viewport.holds(self, box: BoundingBox) -> Bool {
  0.0 <= box.x
    and box.x + box.width <= F64(@width)
    and 0.0 <= box.y
    and box.y + box.height <= F64(@height)
}

fn expect_in_view(tab: BrowserTab, window: Viewport, words: Str) {
  expect headline(tab) == words
  for box in tab.bounding_boxes(css(".notice > div, .notice p, .notice button")) {
    expect window.holds(box)
  }
}

test "a warning comes into a window that ends above its line, and the sheet stays put" {
  window = each(Viewport { width: 960, height: 700 }, Viewport { width: 844, height: 390 })
  tab = open_in(window)
  tab.hover("Crossing 1")
  sheet = tab.bounding_box(css("#sheet"))
  tab.click("Crossing 1")
  expect_in_view(tab, window, no_longer)
  expect tab.is_visible("Undo that") and tab.bounding_box(css("#sheet")) == sheet
  tab.click("Undo")
  expect_in_view(tab, window, now)
}

test "on a phone, a flip at the end of the list is warned of there" {
  window = Viewport { width: 390, height: 664 }
  tab = open_in(window, is_phone: true)
  tab.tap("Endless knot")
  tab.scroll_by(css("h1"), 0.0, 5000.0)
  tab.tap("Flip 6")
  expect_in_view(tab, window, no_longer)
  for button in ["Flip 6", "Flip 7"] {
    box = tab.bounding_box(button)
    expect window.holds(box) and not box.overlaps(tab.bounding_box(css(".notice")))
  }
}
