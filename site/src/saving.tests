import test_tabs { open_blank_tab, open_tab }
import ./screen { choose_earlier, code, count_earlier, drag, headline, link_a, plain_hint, point }

with test_tabs

const bow_tie = "/#250.430_650.230_650.430_250.230~-7"
const trefoil = "O1+ U2+ O3+ U1+ O2+ U3+"
const flipped = "O1+ O2- O3+ U1+ U2- U3+"

test "a drawing outlasts a reload, and its address shows it to someone else" {
  tab = open_tab("/")
  tab.click("Flip 2")
  tab.reload()
  expect code(tab) == flipped and tab.is_disabled("Undo")
  expect code(open_tab("/")) == flipped
  expect code(open_tab(tab.address(), browser: "colleague")) == flipped
}

test "looking at a link leaves one's own drawing alone" {
  own = open_tab("/")
  own.click("Flip 2")
  linked = open_tab(bow_tie)
  expect code(linked) == "U7- O7-" and code(open_tab("/")) == flipped
  linked.click("Flip 7")
  own.reload()
  expect code(own) == flipped and code(linked) == "O7+ U7+"
}

test "a link that's pasted over a drawing can be undone" {
  tab = open_tab("/")
  tab.visit(bow_tie)
  expect code(tab) == "U7- O7-" and headline(tab) == plain_hint
  tab.click("Undo")
  tab.reload()
  expect code(tab) == trefoil
}

test "a damaged link is owned up to" {
  tab = open_tab("/#250.430_650.230_650.430_250.230")
  expect tab.is_visible("That link is damaged, so this isn't the drawing that was in it.")
}

test "a link that a mail program cut short isn't taken for an unknot" {
  four_points = open_tab("/").address().cut_text("_450.250").0
  tab = open_tab(four_points, browser: "colleague")
  expect tab.is_visible("That link is damaged, so this isn't the drawing that was in it.")
}

test "the page works if its storage is damaged or full" {
  tab = open_blank_tab()
  tab.store(:local, "drawing", "nonsense")
  tab.visit("/")
  tab.set_storage_full(true)
  tab.click("Flip 2")
  tab.reload()
  expect code(tab) == flipped
}

test "a drawing that an example replaced can be opened after a reload" {
  tab = open_tab("/")
  for button in ["Flip 2", "Cinquefoil", "Figure-eight"] { tab.click(button) }
  tab.reload()
  expect count_earlier(tab) == 1
  choose_earlier(tab, 1)
  expect code(tab) == flipped and headline(tab) == plain_hint
  tab.click("Unknot")
  expect count_earlier(tab) == 1
}

test "editing a link keeps the drawing that it replaces, and looking at one doesn't" {
  own = open_tab("/")
  own.click("Flip 2")
  linked = open_tab("/#{link_a}")
  expect count_earlier(linked) == 0
  for button in ["Flip 1", "Flip 6"] { linked.click(button) }
  edited = linked.address()
  for closing in [own, linked] { closing.close() }

  tab = open_tab("/")
  expect tab.address() == edited and count_earlier(tab) == 1
  choose_earlier(tab, 1)
  expect code(tab) == flipped
}

test "the last ten drawings are kept, newest first" {
  set_time_limit(120s)
  tab = open_tab("/")
  for round in 1..=11 {
    tab.click("Trefoil")
    drag(tab, [(170, 397), (170 - 10 * round, 397)])
  }

  tab.click("Unknot")
  tab.reload()
  expect count_earlier(tab) == 10
  choose_earlier(tab, 10)
  expect point(tab, 4) == "150,397"
  choose_earlier(tab, 1)
  expect point(tab, 4) == "60,397"
}
