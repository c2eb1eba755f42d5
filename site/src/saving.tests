import random
import test_tabs { BrowserTab, css, open_blank_tab, open_tab, wait }
import ./testing/ink { arcs_on }
import ./testing/knots { flipped_trefoil_gauss, trefoil_gauss }
import ./testing/links { bow_tie_link, bow_tie_points, link_with_3_hemmed_in }
import ./testing/screen {
  bow_tie_stroke, choose_earlier, code, count_earlier, drag, draw_from_code, headline, point,
}
import ./testing/words { damaged_link, plain_hint }

with test_tabs

// The bow tie, with its crossing numbered 7, in a link that has no length.
const colleagues_link = "{bow_tie_points}~-7"

test "a drawing outlasts a reload, and its address shows it to someone else" {
  tab = open_tab("/")
  tab.click("Flip 2")
  tab.reload()
  expect code(tab) == flipped_trefoil_gauss and tab.is_disabled("Undo")
  expect code(open_tab("/")) == flipped_trefoil_gauss
  expect code(open_tab(tab.address(), browser: "colleague")) == flipped_trefoil_gauss
}

test "looking at a link leaves one's own drawing alone" {
  own = open_tab("/")
  own.click("Flip 2")
  linked = open_tab("/#{colleagues_link}")
  expect code(linked) == "U7- O7-" and code(open_tab("/")) == flipped_trefoil_gauss
  linked.click("Flip 7")
  own.reload()
  expect code(own) == flipped_trefoil_gauss and code(linked) == "O7+ U7+"
}

test "a link that's pasted over a drawing can be undone" {
  tab = open_tab("/")
  tab.visit("/#{colleagues_link}")
  expect code(tab) == "U7- O7-" and headline(tab) == plain_hint
  tab.click("Undo")
  tab.reload()
  expect code(tab) == trefoil_gauss
}

test "a damaged link is owned up to" {
  tab = open_tab("/#{bow_tie_points}")
  expect tab.is_visible(damaged_link)
}

test "a link that a mail program cut short isn't taken for an unknot" {
  four_points = open_tab("/").address().cut_text("_450.250").0
  tab = open_tab(four_points, browser: "colleague")
  expect tab.is_visible(damaged_link)
}

test "the page works if its storage is damaged or full" {
  tab = open_blank_tab()
  tab.store(:local, "drawing", "nonsense")
  tab.visit("/")
  tab.set_storage_full(true)
  tab.click("Flip 2")
  tab.reload()
  expect code(tab) == flipped_trefoil_gauss
}

test "a drawing that an example replaced can be opened after a reload" {
  tab = open_tab("/")
  for button in ["Flip 2", "Cinquefoil", "Figure-eight"] { tab.click(button) }
  tab.reload()
  expect count_earlier(tab) == 1
  choose_earlier(tab, 1)
  expect code(tab) == flipped_trefoil_gauss and headline(tab) == plain_hint
  tab.click("Unknot")
  expect count_earlier(tab) == 1
}

test "editing a link keeps the drawing that it replaces, and looking at one doesn't" {
  own = open_tab("/")
  own.click("Flip 2")
  linked = open_tab("/#{link_with_3_hemmed_in}")
  expect count_earlier(linked) == 0
  for button in ["Flip 1", "Flip 6"] { linked.click(button) }
  edited = linked.address()
  for closing in [own, linked] { closing.close() }

  tab = open_tab("/")
  expect tab.address() == edited and count_earlier(tab) == 1
  choose_earlier(tab, 1)
  expect code(tab) == flipped_trefoil_gauss
}

test "the last ten drawings are kept, newest first" {
  set_time_limit(120s)
  tab = open_tab("/")
  for round in 1..=11 {
    tab.click("Trefoil")
    drag(tab, [(170, 397), (170 - 10 * round, 397)])
  }

  tab.click("Unknot")
  tab.reload()
  expect count_earlier(tab) == 10
  choose_earlier(tab, 10)
  expect point(tab, 4) == "150,397"
  choose_earlier(tab, 1)
  expect point(tab, 4) == "60,397"
}

test "a drawing with no code is kept, with its start, numbers and upper strands" {
  tab = open_tab("/")
  tab.click("Flip 1")
  tab.press_in("Point 4", "h")
  drag(tab, [(450, 250), (450, 562)])
  expect headline(tab) == "Triple crossing."
  before = (tab.address(), arcs_on(tab))
  tab.click("Unknot")
  tab.reload()
  tab.click("Draw")
  choose_earlier(tab, 1)
  expect (tab.address(), arcs_on(tab)) == before and headline(tab) == "Triple crossing."
  tab.click("Undo")
  expect code(tab) is not none and tab.count(css(".crossing")) == 0
}

test "the list says when it's empty, and shows a picture of what another tab replaces" {
  (tab, other) = (open_tab("/"), open_tab("/"))
  tab.click("Earlier drawings")
  expect tab.has_text(css(".earlier"), "There are none yet.")
  for button in ["Flip 2", "Unknot"] { other.click(button) }
  expect tab.texts(css(".earlier li")) == ["Drawing 1, 3 crossings"]
  expect tab.count(css(".earlier polyline")) == 3
  expect not tab.has_text(css(".earlier"), "There are none yet.")
}

test "a damaged list is passed over, and drawings are still kept" {
  tab = open_blank_tab()
  tab.store(:local, "earlier", "nonsense\n\{\n34~250.430")
  tab.visit("/")
  expect count_earlier(tab) == 0
  for button in ["Flip 2", "Unknot"] { tab.click(button) }
  expect count_earlier(tab) == 1
  choose_earlier(tab, 1)
  expect code(tab) == flipped_trefoil_gauss
}

test "while storage is full the saved drawing stays, and it's kept once there's room" {
  tab = open_tab("/")
  tab.click("Flip 2")
  tab.set_storage_full(true)
  tab.click("Cinquefoil")
  expect count_earlier(tab) == 0 and tab.count(css(".crossing")) == 5
  expect code(open_tab("/")) == flipped_trefoil_gauss
  tab.set_storage_full(false)
  tab.click("Flip 1")
  choose_earlier(tab, 1)
  expect code(tab) == flipped_trefoil_gauss
}

// What the browser should hold, with each drawing as its address.
data Model { examples: List<Text>, saved: Text, earlier: List<Text> = [] }

type Change = edit_of_it | other_drawing

// Notes that a tab has gone from `before` to what it now shows.
fn Model.follow(edit self, tab: BrowserTab, before: Str, change: Change) {
  if tab.address() == before or tab.address() == @saved { return }
  replaced = replace(edit @saved, tab.address())
  if @examples.has(replaced) or (change is :edit_of_it and before == replaced) { return }
  @earlier.retain(other => other != replaced)
  @earlier.insert(0, replaced)
  @earlier.truncate(10)
}

fn take_random_step(tab: BrowserTab, edit model: Model, seed: u64) {
  var generator = random.new(seed), change = Change.other_drawing
  before = tab.address()
  match generator.below(9) {
    0 => tab.click(["Trefoil", "Cinquefoil"][generator.below(2)])
    1 => {
      tab.click("Draw")
      drag(tab, bow_tie_stroke[..3] + [(100 + generator.below(200), 230)])
    }
    2 if not model.earlier.is_empty() => {
      index = generator.below(model.earlier.size)
      choose_earlier(tab, index + 1)
      expect tab.address() == model.earlier[index]
    }
    3 => return tab.visit(
      ["/#34~{colleagues_link}", "/#{link_with_3_hemmed_in}"][generator.below(2)]
    )
    4 => return tab.reload()
    else => {
      tab.press_in("Point 2", ["m", "r", "left", "up"][generator.below(4)])
      change = :edit_of_it
    }
  }

  model.follow(tab, before, change)
  if tab.address() == before { return }
  for button in ["Undo", "Redo"][..[0, 0, 1, 2][generator.below(4)]] {
    shown = tab.address()
    tab.click(button)
    model.follow(tab, shown, change)
  }
}

test "whatever two tabs do by turns, the drawings that are kept are those that were replaced" {
  set_time_limit(300s)
  tabs = [open_tab("/"), open_tab("/")]
  tabs[0].click("Cinquefoil")
  var model = Model { examples: tabs.map(tab => tab.address()), saved: tabs[0].address() }
  for seed in 0..70 {
    tab = tabs[seed / 5 % 2]
    take_random_step(tab, edit model, u64(seed))
    expect tab.stored(:local, "drawing") == model.saved.cut('#').1
    expect (tab.stored(:local, "earlier") else "").lines().map(text => "/#{text}") == model.earlier
  }

  expect count_earlier(open_tab("/")) == 10
}

const short_link = "/#34~250.430_650.230_650.430"
const whole_link = "/#{bow_tie_link}"

test "the message about a damaged link goes when the whole link, or an example, is opened" {
  tab = open_tab(short_link)
  expect tab.is_visible(damaged_link)
  tab.visit(whole_link)
  expect code(tab) == "U1- O1-" and not tab.is_visible(damaged_link)
  tab.visit(short_link)
  expect tab.is_visible(damaged_link)
  tab.click("Figure-eight")
  expect not tab.is_visible(damaged_link)
}

test "that message lasts through edits, and goes with every way to another drawing" {
  set_time_limit(300s)
  tab = open_tab("/")
  for way in [
    "link", "same link", "Back", "example", "same example", "earlier", "loop", "code", "Undo",
    "Redo",
  ] {
    for button in ["Cinquefoil", "Flip 1", "Trefoil", "Figure-eight", "Undo"] { tab.click(button) }
    own = tab.address()
    for link in ["/#nonsense", short_link] { tab.visit(link) }
    if way != "Redo" {
      for button in ["Flip 1", "Undo", "Redo", "Undo"] { tab.click(button) }
    }

    wait(1m)
    expect tab.count(css(".toast", showing: damaged_link)) == 1
    match way {
      "link" => tab.visit(whole_link)
      "same link" => tab.visit(own)
      "Back" => for _ in 0..2 { tab.back() }
      "example" => tab.click("Unknot")
      "same example" => tab.click("Trefoil")
      "earlier" => choose_earlier(tab, 1)
      "loop" => {
        tab.click("Draw")
        drag(tab, bow_tie_stroke)
      }
      "code" => {
        tab.click("From a code")
        draw_from_code(tab, "4 6 8 2")
      }
      else => tab.click(way)
    }

    expect (way, tab.is_visible(damaged_link)) == (way, false)
  }
}

test "the message goes with the whole link, even if that drawing was already open in its place" {
  tab = open_tab(short_link)
  expect tab.is_visible(damaged_link)
  tab.visit(tab.address())
  expect code(tab) == trefoil_gauss and not tab.is_visible(damaged_link)
}
