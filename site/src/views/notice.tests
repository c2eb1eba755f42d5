import test_tabs { BoundingBox, BrowserTab, css, open_blank_tab, open_tab }
import ../testing/screen { drag, headline, move_to, point, pull }
import ../testing/words { no_longer_colorable, now_colorable, rope_was_cut }

with test_tabs

data Viewport { width: Int, height: Int }

fn open_in(window: Viewport, is_phone: Bool = false) -> BrowserTab {
  tab = open_blank_tab()
  if is_phone { tab.add_touch_screen() }
  tab.resize(window.width, window.height)
  tab.visit("/")
  tab
}

fn Viewport.holds(self, box: BoundingBox) -> Bool {
  0.0 <= box.x
    and box.x + box.width <= F64(@width)
    and 0.0 <= box.y
    and box.y + box.height <= F64(@height)
}

fn expect_in_view(tab: BrowserTab, window: Viewport, words: Str) {
  expect headline(tab) == words
  for box in tab.bounding_boxes(css(".notice > div, .notice p, .notice button")) {
    expect window.holds(box)
  }
}

test "a warning comes into a window that ends above its line, and the sheet stays put" {
  set_time_limit(120s)
  window = each(Viewport { width: 960, height: 700 }, Viewport { width: 844, height: 390 })
  tab = open_in(window)
  tab.hover("Crossing 1")
  sheet = tab.bounding_box(css("#sheet"))
  tab.click("Crossing 1")
  expect_in_view(tab, window, no_longer_colorable)
  expect tab.is_visible("Undo that") and tab.bounding_box(css("#sheet")) == sheet
  tab.click("Undo")
  expect_in_view(tab, window, now_colorable)
}

test "on a phone, a flip at the end of the list is warned of there" {
  set_time_limit(120s)
  window = Viewport { width: 390, height: 664 }
  tab = open_in(window, is_phone: true)
  tab.tap("Endless knot")
  tab.scroll_by(css("h1"), 0.0, 5000.0)
  tab.tap("Flip 6")
  expect_in_view(tab, window, no_longer_colorable)
  for button in ["Flip 6", "Flip 7"] {
    box = tab.bounding_box(button)
    expect window.holds(box) and not box.overlaps(tab.bounding_box(css(".notice")))
  }
}

// The smallest, a phone both ways up, each side of the change of layout, and wide ones.
const windows: List<(Int, Int)> = [
  (320, 360), (390, 664), (844, 390), (991, 700), (992, 360), (1280, 800), (1920, 360),
]

fn scroll(tab: BrowserTab, distance: F64) { tab.scroll_by(css("body"), 0.0, distance) }

fn top_of(tab: BrowserTab, selector: Str) -> F64 { tab.bounding_box(css(selector)).y }

test "in any window, however it's scrolled, a warning is in view, uncovered, and moves nothing" {
  set_time_limit(300s)
  (width, height) = each(windows)
  window = Viewport { width, height }
  tab = open_in(window)

  // This leaves a message in the corner, which mustn't cover the warning or be pushed out of view.
  tab.visit("/#damaged")
  tab.focus("Crossing 1")
  scroll(tab, -5000.0)
  for _ in 0..7 {
    for words in [no_longer_colorable, now_colorable] {
      (sheet, colors) = (top_of(tab, "#sheet"), top_of(tab, ".color-fields"))
      tab.press("enter")
      expect_in_view(tab, window, words)

      // The knot's name can gain a line, and the browser then holds still whichever side is in
      // view.
      is_above = sheet + tab.bounding_box(css("#sheet")).height < 0.0
      expect top_of(tab, "#sheet") == sheet
        or (is_above and (top_of(tab, ".color-fields") - colors).abs() < 1.0)
      toast = tab.bounding_box(css(".toast"))
      expect window.holds(toast) and not toast.overlaps(tab.bounding_box(css(".notice")))
    }

    scroll(tab, 230.0)
  }

  expect tab.bounding_box(css("main")).height + top_of(tab, "main") <= F64(height)
}

test "in any window, a cut is in view from the middle of its drag on, and the drag goes on" {
  set_time_limit(300s)
  (width, height) = each(windows)
  window = Viewport { width, height }
  tab = open_in(window)
  tab.click("Figure-eight")
  tab.hover("Point 6")
  pull(tab, [(450, 195), (450, 180)])
  sheet = tab.bounding_box(css("#sheet"))
  move_to(tab, 450, 24)
  expect_in_view(tab, window, rope_was_cut)
  move_to(tab, 460, 24)
  tab.pointer_up()
  expect point(tab, 6) == "460,24" and tab.bounding_box(css("#sheet")) == sheet
  for distance in [-5000.0, 5000.0] {
    scroll(tab, distance)
    expect_in_view(tab, window, rope_was_cut)
  }
}

test "however many toasts there are, they leave a warning in the middle of a small window clear" {
  set_time_limit(120s)
  tab = open_in(Viewport { width: 320, height: 360 })
  tab.visit("/#damaged")
  tab.store(:local, "colors", "damaged")
  tab.press_in("Crossing 1", "enter")
  scroll(tab, top_of(tab, ".readout") - each(210.0, 240.0))
  expect tab.count(css(".toast")) == 2
  expect not tab.bounding_box(css(".toasts")).overlaps(tab.bounding_box(css(".notice")))
}

test "a drag can begin beneath a warning" {
  set_time_limit(120s)
  tab = open_in(Viewport { width: 960, height: 740 })
  tab.click("Crossing 1")
  expect tab.bounding_box("Point 3").overlaps(tab.bounding_box(css(".notice p")))
  drag(tab, [(284, 596), (260, 560)])
  expect point(tab, 3) == "260,560"
}

test "a tap doesn't go on to the button that its warning puts under the finger" {
  set_time_limit(120s)
  tab = open_in(Viewport { width: 320, height: 360 }, is_phone: true)
  tab.visit("/#77~796.364_791.491_684.559_638.479_750.420_862.479_816.559_709.491_704.364~1_2_3")
  tab.finger_down(css("#sheet"), 750.0, 545.0)
  top = top_of(tab, "#sheet")
  tab.finger_up()
  expect headline(tab) == no_longer_colorable and top_of(tab, "#sheet") == top
  expect tab.bounding_box("Undo that").overlaps(tab.bounding_box("Crossing 2"))
  if each(true, false) { tab.tap("Undo that") } else { tab.press_in("Undo that", "enter") }
  expect headline(tab) == now_colorable
}

test "a warning takes no more room than the hint, so the list stays under the finger" {
  set_time_limit(120s)
  tab = open_in(Viewport { width: each(320, 360, 390, 430, 844), height: 664 }, is_phone: true)
  top = top_of(tab, ".readout")
  for _ in 0..2 {
    tab.press_in("Crossing 1", "enter")
    expect top_of(tab, ".readout") == top
  }
}

test "a tap on a warning doesn't reach the list beneath it" {
  set_time_limit(120s)
  tab = open_in(Viewport { width: 390, height: 360 }, is_phone: true)
  for button in ["Endless knot", "Flip 6"] { tab.tap(button) }
  scroll(tab, tab.bounding_box("Flip 2").y - 4.0)
  (button, warning) = (tab.bounding_box("Flip 2"), tab.bounding_box(css(".notice")))
  expect button.overlaps(warning)
  tab.finger_down(css(".notice"), button.x + 10.0 - warning.x, 3.0)
  tab.finger_up()
  expect headline(tab) == no_longer_colorable
}

test "the line names a drag's moves, or says why there's no code" {
  tab = open_tab("/")
  drag(tab, [(730, 397), (150, 200)])
  expect tab.texts(css(".notice p")) == ["Reidemeister moves I, II, III. It's still the same knot."]
  tab.click("Trefoil")
  drag(tab, [(450, 250), (450, 72)])
  expect tab.texts(css(".notice p"))
    == ["Tangency. Pull the two strands apart, or push them right across each other."]
  expect tab.texts(css(".no-code h2")) == ["No code for this drawing"]
  expect tab.has_text(css(".no-code p"), "The picture can't be read at 3 circled places.")
}
