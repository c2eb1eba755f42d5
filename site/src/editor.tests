import random
import test_tabs { BrowserTab, css, open_tab, wait }
import ./testing/ink { picture_on, spot_of }
import ./testing/links { link_with_2_hemmed_in, link_with_3_hemmed_in }
import ./testing/screen { code, drag, figures, headline, point, pull }
import ./testing/words { no_longer_colorable, now_colorable, plain_hint, rope_was_cut }

with test_tabs

// Returns whether the picture is colored, or none if the page gives no code.
fn expect_true_readout(tab: BrowserTab) -> Bool? {
  _ = try code(tab)
  seen = picture_on(tab).findings()
  for (notation, expected) in [("DT", seen.dowker), ("PD", seen.planar), ("Gauss", seen.gauss)] {
    tab.click(notation)
    expect code(tab) == expected
  }

  [count, writhe, answer] = figures(tab) else panic("there should be three")
  expect count == "{seen.gauss.words().list().size / 2}"
  expect writhe.replace("−", "-").to_int() == seen.writhe
  expect (answer, seen.color_count) == ("Yes", 3) or (answer, seen.color_count) == ("No", 1)
  answer == "Yes"
}

fn make_edit(tab: BrowserTab, seed: u64) {
  var generator = random.new(seed)
  point_count = tab.count(css(".handle"))
  point = "Point {1 + generator.below(point_count)}"
  numbers = tab.texts(css("#sheet text"))
  match generator.below(8) {
    0..=2 if not numbers.is_empty() =>
      tab.press_in("Crossing {numbers[generator.below(numbers.size)]}", "enter")
    3 | 4 => tab.press_in(point, ["m", "a", "r", "n", "h", "i", "left"][generator.below(7)])
    5 if point_count > 3 => tab.press_in(point, "delete")
    else => {
      from = spot_of(tab, "[aria-label='{point}']", "cx", "cy")
      drag(tab, [(Int(from.x), Int(from.y)), (generator.below(900), generator.below(660))])
      wait(1s)
    }
  }
}

test "through any edits, the readout is that of the picture, and each new answer is warned of" {
  set_time_limit(300s)
  tab = open_tab("/")
  var last_answer: Bool? = none, warnings = 0, codes = 0
  for seed in 0..90 {
    // After many wild edits, a drawing seldom has a code.
    if seed % 10 == 0 {
      tab.click(["Trefoil", "Square knot", "Figure-eight"][seed % 3])
      last_answer = expect_true_readout(tab)
    }

    make_edit(tab, u64(seed))
    answer = expect_true_readout(tab)
    if answer is not none { codes += 1 }
    if answer is some(is_colored) and answer != last_answer {
      expect headline(tab) == if is_colored { now_colorable } else { no_longer_colorable }
      (last_answer, warnings) = (answer, warnings + 1)
    } else {
      expect not headline(tab).contains("colorable")
    }
  }

  expect warnings >= 5 and 45 <= codes < 90
}

test "no number covers a crossing that's hemmed in" {
  (link, gauss) = each(
    (link_with_3_hemmed_in, "U1- O2+ U3+ O4- U4- O5+ U2+ O6- U6- O3+ U5+ O1-"),
    (link_with_2_hemmed_in, "O1+ U2+ O3- U4- O5- U6- O2+ U1+ O6- U5- O4- U3-"),
  )
  tab = open_tab("/#{link}")
  expect code(tab) == gauss and tab.count(css("tbody strong")) == 6
  expect tab.count(css("#sheet text")) == 6 and tab.count(css(".left-off")) == 0
  for number in 1..=6 {
    crossing = spot_of(tab, "[aria-label='Crossing {number}']", "cx", "cy")
    for (_, spot) in picture_on(tab).numbers {
      expect (spot.x - crossing.x).hypot(spot.y - crossing.y) > 12.0
    }
  }
}

// The headline, and whether it comes with "Undo that".
fn notice(tab: BrowserTab) -> (Text, Bool) { (headline(tab), tab.is_visible("Undo that")) }

fn headlines_after(tab: BrowserTab, buttons: [Str]) -> List<Text> {
  var seen = List<Text>()
  for button in buttons {
    tab.click(button)
    seen.push(headline(tab))
  }

  seen
}

test "Undo and Redo warn when they change the answer, with no button" {
  tab = open_tab("/")
  drag(tab, [(730, 397), (150, 200)])
  expect code(tab) == "O1+ U2+ U4+ O3+ O5- O4+ O6+ U1+ O2+ U6+ U3+ U5-"
  tab.click("Flip 1")
  expect notice(tab) == (no_longer_colorable, true)
  tab.click("Undo")
  expect notice(tab) == (now_colorable, false)
  tab.click("Redo")
  expect notice(tab) == (no_longer_colorable, false)

  // With nothing left to redo, the key does nothing.
  tab.press("ctrl+shift+z")
  expect notice(tab) == (no_longer_colorable, false)
  expect headlines_after(tab, ["Undo", "Undo", "Redo"]) == [now_colorable, plain_hint, plain_hint]
}

test "Undo brings back no old warning, and going to another drawing gives none" {
  tab = open_tab("/")
  drag(tab, [(450, 250), (450, 30)])
  expect headline(tab) == no_longer_colorable and code(tab) == "U2+ O2+"
  expect headlines_after(tab, ["Flip 2", "Undo", "Undo"]) == [plain_hint, plain_hint, now_colorable]
  for (button, answer) in [("Figure-eight", "No"), ("Undo", "Yes"), ("Redo", "No")] {
    tab.click(button)
    expect figures(tab)[2] == answer and headline(tab) == plain_hint
  }
}

test "Undo that goes back past a pause at a tangency" {
  tab = open_tab("/")
  drag(tab, [(450, 250), (450, 72)])
  expect headline(tab) == "Tangency."
  drag(tab, [(450, 72), (450, 30)])
  expect notice(tab) == (no_longer_colorable, true)
  tab.click("Undo that")
  expect point(tab, 5) == "450,250" and notice(tab) == (now_colorable, false)
  expect headlines_after(tab, ["Redo", "Redo"]) == ["Tangency.", no_longer_colorable]
}

test "a cut is reported when the code comes back, just if the drawing came by way of it" {
  set_time_limit(120s)
  tab = open_tab("/")
  tab.click("Figure-eight")

  // The rope has passed through itself at the first of these tangencies, and not yet at the second.
  pause = each(50, 62)
  drag(tab, [(450, 195), (450, pause)])
  expect headlines_after(tab, ["Undo", "Redo"]) == [plain_hint, "Tangency."]
  drag(tab, [(450, pause), (450, 24)])
  expect headline(tab) == rope_was_cut

  // This changes nothing, so it makes no step.
  tab.press_in("Point 6", "up")
  expect headlines_after(tab, ["Undo", "Redo", "Undo"]) == ["Tangency.", rope_was_cut, "Tangency."]
  drag(tab, [(450, pause), (450, 24)])
  expect headline(tab) == rope_was_cut
  drag(tab, [(450, 24), (450, 50)])
  expect headline(tab) == "Tangency."
  expect headlines_after(tab, ["Undo", "Undo", "Undo"]) == [plain_hint, "Tangency.", plain_hint]
}

test "taking back a drag that had changed the answer is warned of" {
  tab = open_tab("/")
  pull(tab, [(450, 250), (450, 30)])
  expect headline(tab) == no_longer_colorable
  tab.press(each("escape", "ctrl+z"))
  expect notice(tab) == (now_colorable, false)
}

test "an answer that showed in the middle of a drag is the last one that was shown" {
  tab = open_tab("/")
  drag(tab, [(450, 250), (450, 30), (450, 72)])
  expect headline(tab) == "Tangency."
  if each(true, false) {
    drag(tab, [(450, 72), (450, 30)])
    expect figures(tab)[2] == "No" and headline(tab) == rope_was_cut
  } else {
    expect headlines_after(tab, ["Undo"]) == [now_colorable]
  }
}

test "Undo that never goes back to another drawing" {
  sender = open_tab("/", browser: "colleague")
  drag(sender, [(450, 250), (450, 72)])
  tab = open_tab(sender.address())
  drag(tab, [(450, 72), (450, 250)])
  expect headlines_after(tab, ["Undo"]) == ["Tangency."]
  drag(tab, [(450, 72), (450, 30)])
  expect headline(tab) == no_longer_colorable
  tab.click("Undo that")
  expect tab.address() == sender.address()
}

// `drawing` counts the openings up to this step.
data Step { address: Text, answer: Text?, drawing: Int }

fn step_on(tab: BrowserTab, drawing: Int) -> Step {
  Step { address: tab.address(), answer: figures(tab).last(), drawing }
}

// The steps that Undo and Redo go through, and the index of the one that's open.
data Model { steps: List<Step>, at: Int = 0 }

fn Model.add(edit self, step: Step) {
  if step.address == @steps[@at].address { return }
  @steps = @steps[..=@at] + [step]
  @at += 1
}

// Returns whether that was Undo or Redo.
fn take_random_step(tab: BrowserTab, edit model: Model, seed: u64) -> Bool {
  var generator = random.new(seed), drawing = model.steps[model.at].drawing
  match generator.below(15) {
    0..=2 if tab.is_visible("Undo that") => {
      tab.click("Undo that")
      model.at = model.steps[..model.at].find_last_where(step => step.answer is not none)
        else panic("an example has a code")
      return true
    }
    0..=4 if model.at > 0 => {
      tab.click("Undo")
      model.at -= 1
      return true
    }
    0..=7 if model.at + 1 < model.steps.size => {
      tab.click("Redo")
      model.at += 1
      return true
    }
    8 | 9 => {
      tab.click(if generator.below(4) == 0 { "Figure-eight" } else { "Trefoil" })
      drawing += 1
    }
    10..=12 if tab.count(css(".crossing")) > 0 =>
      tab.press_in(css(":not(.crossing) + .crossing"), "enter")
    else => {
      // On the trefoil, these stops give each answer, a tangency and a triple crossing.
      from = spot_of(tab, "[aria-label='Point 5']", "cx", "cy")
      stops = [250, 30, 72, 562, 625].filter(y => F64(y) != from.y)
      drag(tab, [(Int(from.x), Int(from.y)), (450, stops[generator.below(stops.size)])])
    }
  }

  model.add(step_on(tab, drawing))
  false
}

test "through any edits, Undos and Redos, there's a warning just when the answer is a new one" {
  set_time_limit(300s)
  tab = open_tab("/")
  var model = Model { steps: [step_on(tab, 0)] }, last_answer: Text? = "Yes", undo_warnings = 0
  for seed in 0..120 {
    before = copy model.steps[model.at]
    is_return = take_random_step(tab, edit model, u64(seed))
    step = model.steps[model.at]
    expect step_on(tab, step.drawing) == step
    if step.drawing != before.drawing { last_answer = none }

    (line, has_button) = notice(tab)
    if step.answer is some(answer) and last_answer is some(last) and answer != last {
      expect line == (if answer == "Yes" { now_colorable } else { no_longer_colorable })
        and has_button != is_return
      if is_return { undo_warnings += 1 }
    } else if step.answer is none {
      expect ["Tangency.", "Triple crossing.", "Pinched loop.", "Unclear start."].has(line)
    } else if is_return {
      expect line == plain_hint or (line == rope_was_cut and before.answer is none)
    } else {
      expect not line.contains("colorable") and not has_button
    }

    last_answer = step.answer else last_answer
  }

  expect undo_warnings >= 8
}
