// This browser's colors. They're apart from the drawing, so no link or Undo step has them.
import browser
import colors
import json
import storage
import widgets/toasts
import ./drawing/scheme { Hex, Saved, Scheme, Theme }
import ./knot/coloring { Color }

const storage_key = "colors"
const dark_query = "(prefers-color-scheme: dark)"

// This is none if the saved colors look alike.
var chosen = saved()
var is_saved = true
var is_theme_dark = Window.matches_media(dark_query)

pub live scheme = @chosen else Scheme()
live other_tabs = storage.watch(storage_key, on.outside_change: @chosen = saved())

fn saved() -> Scheme? {
  found = json.try_decode<Saved>(Storage.get(:local, storage_key) else "") else return Scheme()
  found.scheme()
}

task say_why {
  run while @chosen is none

  _ = await toasts.show_with_button(
    "Two of the saved colors look alike, so blue, red and gold are used instead.",
    "OK",
    kind: :warning,
    duration: 0s,
  )
}

task follow_theme {
  query = window.match_media(dark_query)
  loop { @is_theme_dark = (await query.next_change()).matches }
}

pub fn paint(color: Color, theme: Theme) -> colors.Color { css_color(@scheme.hex(color, theme)) }

pub fn paper(theme: Theme) -> colors.Color { css_color(scheme.paper(theme)) }

fn css_color(hex: Hex) -> colors.Color {
  colors.parse("#{hex}") else panic("six hex digits are a color")
}

pub fn is_faint(color: Color) -> Bool {
  @scheme.is_faint(color, if @is_theme_dark { :dark } else { :light })
}

// Fails with a Refusal, which changes nothing.
pub fn choose(color: Color, hex: Hex) {
  // This tab may not have heard yet of another's choice.
  if @is_saved { @chosen = saved() }
  var changed = @scheme
  changed.choose(color, hex)
  @chosen = changed
  store()
}

pub fn reset() {
  @chosen = Scheme()
  store()
}

// A storage.slot would do, but couldn't be proved to leave the drawings alone.
pub fn store() {
  claim before Storage.set(_, key, _) { key != "drawing" and key != "earlier" }

  @is_saved = Storage.set(:local, storage_key, json.encode(@scheme.saved()))
  if not @is_saved {
    toasts.show(
      "This browser wouldn't save the colors, so they won't outlast a reload.",
      kind: :error,
    )
  }
}
