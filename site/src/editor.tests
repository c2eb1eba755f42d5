import random
import test_tabs { BrowserTab, css, open_tab, wait }
import ./drawing/picture { Picture, Spot, Stroke, spots_in }
import ./screen { code, drag, figures, headline }

with test_tabs

fn attribute(tab: BrowserTab, selector: Str, name: Str) -> Text {
  tab.attribute(css("#sheet {selector}"), name) else ""
}

fn spot_of(tab: BrowserTab, selector: Str, x: Str, y: Str) -> Spot {
  spots_in("{attribute(tab, selector, x)},{attribute(tab, selector, y)}")[0]
}

fn picture_on(tab: BrowserTab) -> Picture {
  numbers = tab.texts(css("#sheet text"))
  Picture {
    strokes: List.filled_by(tab.count(css("#sheet polyline")), index => {
      arc = "polyline:nth-of-type({index + 1})"
      Stroke { spots: spots_in(attribute(tab, arc, "points")), color: attribute(tab, arc, "class") }
    }),
    numbers: List.filled_by(numbers.size, index => {
      (numbers[index], spot_of(tab, "text:nth-of-type({index + 1})", "x", "y"))
    }),
    dots: [spot_of(tab, ".start", "cx", "cy")],
    arrow: spots_in(attribute(tab, ".arrow", "points")),
  }
}

// Returns whether the picture is colored, or none if the page gives no code.
fn expect_true_readout(tab: BrowserTab) -> Bool? {
  _ = try code(tab)
  seen = picture_on(tab).findings()
  for (notation, expected) in [("DT", seen.dowker), ("PD", seen.planar), ("Gauss", seen.gauss)] {
    tab.click(notation)
    expect code(tab) == expected
  }

  [count, writhe, answer] = figures(tab) else panic("there should be three")
  expect count == "{seen.gauss.words().list().size / 2}"
  expect writhe.replace("−", "-").to_int() == seen.writhe
  expect (answer, seen.color_count) == ("Yes", 3) or (answer, seen.color_count) == ("No", 1)
  answer == "Yes"
}

fn make_edit(tab: BrowserTab, seed: u64) {
  var generator = random.new(seed)
  point_count = tab.count(css(".handle"))
  point = "Point {1 + generator.below(point_count)}"
  numbers = tab.texts(css("#sheet text"))
  match generator.below(8) {
    0..=2 if not numbers.is_empty() =>
      tab.press_in("Crossing {numbers[generator.below(numbers.size)]}", "enter")
    3 | 4 => tab.press_in(point, ["m", "a", "r", "n", "h", "i", "left"][generator.below(7)])
    5 if point_count > 3 => tab.press_in(point, "delete")
    else => {
      from = spot_of(tab, "[aria-label='{point}']", "cx", "cy")
      drag(tab, [(Int(from.x), Int(from.y)), (generator.below(900), generator.below(660))])
      wait(1s)
    }
  }
}

test "through any edits, the readout is that of the picture, and each new answer is warned of" {
  set_time_limit(300s)
  tab = open_tab("/")
  var last_answer: Bool? = none, warnings = 0, codes = 0
  for seed in 0..90 {
    // After many wild edits, a drawing seldom has a code.
    if seed % 10 == 0 {
      tab.click(["Trefoil", "Square knot", "Figure-eight"][seed % 3])
      last_answer = expect_true_readout(tab)
    }

    make_edit(tab, u64(seed))
    answer = expect_true_readout(tab)
    if answer is not none { codes += 1 }
    if answer is some(is_colored) and answer != last_answer {
      expect headline(tab)
        == if is_colored { "Now three-colorable." } else { "No longer three-colorable." }
      (last_answer, warnings) = (answer, warnings + 1)
    } else {
      expect not headline(tab).contains("colorable")
    }
  }

  expect warnings >= 5 and 45 <= codes < 90
}
