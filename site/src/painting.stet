// This browser's colors. They're apart from the drawing, so no link or Undo step has them.
import browser
import colors
import json
import storage
import widgets/toasts
import ./drawing/scheme { Hex, Saved, Scheme, Theme }
import ./knot/coloring { Color }

const storage_key = "colors"
const dark_query = "(prefers-color-scheme: dark)"

// Why colors that were chosen aren't the ones in use.
table Loss     | message: Str {
  damaged      | "The saved colors are damaged, so blue, red and gold are used instead."
  looked_alike | "Two of the saved colors look alike, so blue, red and gold are used instead."
  replaced     | "Another tab saved its colors, so they replace those that weren't saved here."
}

// `stored` is what this tab last found in storage, or put there.
data Held { scheme: Scheme = Scheme(), stored: Text?, is_saved: Bool = true, loss: Loss? = none }

var held = read(Storage.get(:local, storage_key))
var is_theme_dark = Window.matches_media(dark_query)

pub live scheme = @held.scheme
live other_tabs = storage.watch(storage_key, on.outside_change: catch_up())

fn read(stored: Text?) -> Held {
  text = stored else return Held { stored }
  saved = json.try_decode<Saved>(text) else return Held { stored, loss: :damaged }
  Held { stored, scheme: saved.scheme() else return Held { stored, loss: :looked_alike } }
}

// Takes up what another tab has saved. If storage was only cleared, the colors stay.
fn catch_up() {
  stored = Storage.get(:local, storage_key)
  if stored is none or stored == @held.stored { return }
  var found = read(stored)
  if not @held.is_saved and found.loss is none { found.loss = :replaced }
  @held = found
}

task say_why {
  restart on @held.loss

  loss = @held.loss else return
  _ = await toasts.show_with_button(loss.message, "OK", kind: :warning, duration: 0s)
}

task follow_theme {
  query = window.match_media(dark_query)
  loop { @is_theme_dark = (await query.next_change()).matches }
}

pub fn paint(color: Color, theme: Theme) -> colors.Color { css_color(@scheme.hex(color, theme)) }

pub fn paper(theme: Theme) -> colors.Color { css_color(scheme.paper(theme)) }

fn css_color(hex: Hex) -> colors.Color {
  colors.parse("#{hex}") else panic("six hex digits are a color")
}

pub fn is_faint(color: Color) -> Bool {
  @scheme.is_faint(color, if @is_theme_dark { :dark } else { :light })
}

// Fails with a Refusal, which changes nothing.
pub fn choose(color: Color, hex: Hex) {
  // This tab may not have heard yet of another's choice.
  if @held.is_saved { catch_up() }
  @held.scheme.choose(color, hex)
  store()
}

pub fn reset() {
  @held.scheme = Scheme()
  store()
}

// A storage.slot would do, but couldn't be proved to leave the drawings alone.
pub fn store() {
  claim before Storage.set(_, key, _) { key != "drawing" and key != "earlier" }

  is_saved = Storage.set(:local, storage_key, json.encode(@scheme.saved()))
  @held = Held { scheme: @scheme, stored: Storage.get(:local, storage_key), is_saved }
  if not is_saved {
    toasts.show(
      "This browser wouldn't save the colors, so they won't outlast a reload.",
      kind: :error,
    )
  }
}
