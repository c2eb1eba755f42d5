import test_tabs { BrowserTab, css, open_blank_tab, open_tab }
import ./testing/ink {
  arcs_on, exported_files, fingerprint, outlines_on, picture_on, standard_trefoil_files,
}
import ./testing/knots { trefoil_gauss }
import ./testing/palette {
  choose_my_colors, color_labels, enter, expect_my_arcs, field_values, my_colors, paint_for, paints,
  refusal, spoken, standard_colors, standard_dark_colors,
}
import ./testing/screen { code, figures, headline }
import ./testing/words { now_colorable }

with test_tabs

test "my scheme is on the square knot, in its list and in its files" {
  set_time_limit(120s)
  tab = open_tab("/")
  choose_my_colors(tab)
  tab.click("Square knot")
  expect_my_arcs(tab, [4, 1, 1])
  for row in 1..=6 {
    dots = [1, 2, 3].map(dot => {
      tab.attribute(css("tbody tr:nth-of-type({row}) .swatches :nth-child({dot})"), "class") else ""
    })

    expect spoken(tab, row) == dots.map(class => "#{paint_for(tab, class)}").join(", ")
  }
}

test "my scheme outlasts a reload, and a link doesn't carry it" {
  set_time_limit(120s)
  (tab, fresh) = (open_tab("/"), open_tab("/", browser: "fresh"))
  choose_my_colors(tab)
  tab.reload()
  for opening in [tab, fresh] {
    for step in ["Endless knot", "Share", "Copy a link"] { opening.click(step) }
  }

  // The test gives each browser its own host.
  for opening in [tab, fresh] {
    expect opening.copied()?.ends_with(".test{fresh.address()}") == true
  }

  expect_my_arcs(tab, [3, 2, 2])
  expect field_values(tab) == my_colors
    and paints(open_tab(tab.address(), browser: "colleague")) == standard_colors
}

test "choosing colors clears no warning, and is no step for Undo" {
  set_time_limit(120s)
  tab = open_tab("/")
  for step in ["Cinquefoil", "Flip 1"] { tab.click(step) }
  before = (tab.address(), code(tab), figures(tab), tab.texts(css(".facts dd")))
  choose_my_colors(tab)
  expect (tab.address(), code(tab), figures(tab), tab.texts(css(".facts dd"))) == before
  expect headline(tab) == now_colorable
  expect_my_arcs(tab, [2, 2, 1])
  tab.click("Undo")
  expect figures(tab)[2] == "No" and field_values(tab) == my_colors
  tab.click("Redo")
  expect_my_arcs(tab, [2, 2, 1])
}

// The fingerprints are of the files that the page wrote before colors could be chosen.
test "a drawing with no coloring, or a file without it, has none of my colors" {
  tab = open_tab("/")
  choose_my_colors(tab)
  tab.click("Figure-eight")
  expect screen.colors(tab) == [0, 0, 0] and tab.count(css(".rope polyline")) == 4
  expect exported_files(tab).map(file => fingerprint(file))
    == ["bb2bbff4f0c9dfce", "27c86645619700dd"]
  for step in ["Trefoil", "Share", "Export the coloring"] { tab.click(step) }
  tab.press("escape")
  expect exported_files(tab).map(file => fingerprint(file))
    == ["b8affbf32d972321", "6bba8044f1e62e34"]
}

// How many arcs, and how many of the list's dots, have an outline.
fn count_outlines(tab: BrowserTab) -> (Int, Int) {
  (tab.count(css("#sheet .outline")), tab.count(css(".swatches .outlined")))
}

test "a value that looks like the paper is taken, and is outlined in that theme but not in a file" {
  set_time_limit(120s)
  (value, is_dark) = each(("FFFDF8", false), ("211F1C", true))
  tab = open_tab("/")
  tab.set_dark_mode(is_dark)
  usual = exported_files(tab)
  enter(tab, "First color", "#{value}")
  expect paints(tab)[0] == "#{value}" and count_outlines(tab) == (1, 3)
  expect picture_on(tab).findings().gauss == trefoil_gauss
  expect exported_files(tab) == usual.map(file => file.replace("2470B8", value))
  tab.set_dark_mode(not is_dark)
  expect count_outlines(tab) == (0, 0)
  tab.set_dark_mode(is_dark)
  choose_my_colors(tab)
  expect count_outlines(tab) == (0, 0)
}

// Whether the theme is dark, a value near its paper, and whether all three levels are within 31.
const near_paper: List<(Bool, Text, Bool)> = [
  (false, "E0DED9", true), (false, "FFFFFF", true), (false, "FFFDD8", false),
  (true, "403E3B", true), (true, "020000", true), (true, "213F1C", false),
]

test "whichever color looks like the paper, just its arcs and dots are outlined, and no gap is" {
  set_time_limit(300s)
  which = each(0..3)
  (tab, class) = (open_tab("/"), ["blue", "red", "gold"][which])
  tab.click("Endless knot")
  for (is_dark, value, is_faint) in near_paper {
    tab.set_dark_mode(is_dark)
    enter(tab, color_labels[which], value)
    expect paint_for(tab, class) == value
    expect outlines_on(tab)
      == arcs_on(tab).filter(arc => is_faint and arc.color == class).map(arc => arc.spots)
    expect tab.count(css(".swatches .outlined"))
      == if is_faint { tab.count(css(".swatches .{class}")) } else { 0 }
    expect tab.count(css(".swatches .outlined:not(.{class})")) == 0
    expect tab.count(css(".sample.outlined.{class}, .tricolor.outlined"))
      == if is_faint { 2 } else { 0 }
  }
}

fn open_with_saved(text: Str) -> BrowserTab {
  tab = open_blank_tab()
  tab.store(:local, "colors", text)
  tab.visit("/")
  tab
}

test "saved colors are on the page in both themes, in the files, and in what's spoken" {
  tab = open_with_saved(`{"chosen":["7B3294","008837","E66101"]}`)
  expect paints(tab) == my_colors and paints(tab, theme: "dark") == my_colors
  expect spoken(tab, 2) == "#E66101, #7B3294, #008837"
  expect_my_arcs(tab, [1, 1, 1])
}

test "saved colors that are damaged, or have one value twice, give way to blue, red and gold" {
  tab = open_with_saved(each("nonsense", `{"chosen":["CF4436",null,null]}`))
  expect paints(tab) == standard_colors and paints(tab, theme: "dark") == standard_dark_colors
  expect spoken(tab, 1) == "blue, red, gold"
}

const looked_alike = "Two of the saved colors look alike, so blue, red and gold are used instead."

test "saved colors that look alike give way to blue, red and gold, and the page says why" {
  tab = open_with_saved(`{"chosen":["CF4437",null,"CF4435"]}`)
  expect paints(tab) == standard_colors
    and field_values(tab) == standard_colors
    and tab.is_visible(looked_alike)
  expect exported_files(tab).map(file => fingerprint(file)) == standard_trefoil_files
  enter(tab, "First color", "7b3294")
  expect paints(tab) == ["#7B3294", "#CF4436", "#DFA012"] and not tab.is_visible(looked_alike)
}

test "two tabs share the colors, and neither undoes or repeats the other's choice" {
  (tab, other) = (open_tab("/"), open_tab("/"))
  tab.type("First color", "7b3294")
  enter(other, "Second color", "008837")
  expect field_values(tab) == ["7b3294", "#008837", "#DFA012"]
  tab.press("enter")
  expect paints(other) == ["#7B3294", "#008837", "#DFA012"]

  tab.store(:local, "colors", `{"chosen":["7B3294","008837","E66101"]}`, is_heard: false)
  enter(tab, "First color", "e66101")
  expect refusal(tab).contains("That looks like the third color") and paints(tab) == my_colors
  other.click("Reset colors")
  expect field_values(other) == standard_colors and paints(tab) == standard_colors
}

test "while storage is full the colors are still used, and the page says that they weren't saved" {
  tab = open_tab("/")
  tab.set_storage_full(true)
  choose_my_colors(tab)
  expect paints(tab) == my_colors and tab.has_text(css(".toasts"), "wouldn't save the colors")
  tab.set_storage_full(false)
  enter(tab, "Third color", "e66101")
  tab.reload()
  expect paints(tab) == my_colors
}

test "whatever happens to what's saved, the colors stay or the page says why" {
  (stored, reason) = each(
    (none, ""),
    (some("nonsense"), "The saved colors are damaged, so blue, red and gold are used instead."),
    (some(`{"chosen":["CF4437",null,null]}`), looked_alike),
  )
  tab = open_tab("/")
  choose_my_colors(tab)
  tab.store(:local, "colors", stored)
  expect paints(tab) == if reason == "" { my_colors } else { standard_colors }
  expect if reason == "" { tab.count(css(".toast")) == 0 } else { tab.is_visible(reason) }
}

test "colors that couldn't be saved give way to another tab's, and the page says why" {
  (tab, other) = (open_tab("/"), open_tab("/"))
  tab.set_storage_full(true)
  enter(tab, "First color", "7b3294")
  tab.set_storage_full(false)
  enter(other, "Second color", "008837")
  expect paints(tab) == ["#2470B8", "#008837", "#DFA012"]
  expect tab.is_visible(
    "Another tab saved its colors, so they replace those that weren't saved here."
  )
}

test "a color that's chosen here keeps the unsaved ones, over a save that this tab hasn't heard of" {
  tab = open_tab("/")
  tab.set_storage_full(true)
  enter(tab, "First color", "7b3294")
  tab.set_storage_full(false)
  tab.store(:local, "colors", `{"chosen":[null,"008837",null]}`, is_heard: false)
  enter(tab, "Third color", "e66101")
  tab.reload()
  expect paints(tab) == ["#7B3294", "#CF4436", "#E66101"]
}
