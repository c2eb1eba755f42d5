// This browser's colors. They're apart from the drawing, so no link or Undo step has them.
import browser
import colors
import json
import storage
import widgets/toasts
import ./drawing/scheme { Hex, Saved, Scheme, Theme }
import ./knot/coloring { Color }

const storage_key = "colors"
const dark_query = "(prefers-color-scheme: dark)"

// Why colors that were chosen aren't the ones in use.
table Loss     | message: Str {
  damaged      | "The saved colors are damaged, so blue, red and gold are used instead."
  looked_alike | "Two of the saved colors look alike, so blue, red and gold are used instead."
  replaced     | "Another tab saved its colors, so they replace those that weren't saved here."
}

data InUse { scheme: Scheme = Scheme(), loss: Loss? = none }

// Storage as this tab last read or wrote it. `is_saved` is false if it refused the colors in use.
data LastSeen { text: Text?, is_saved: Bool = true }

var last_seen = LastSeen { text: stored() }
var in_use = read(@last_seen.text)
var is_theme_dark = Window.matches_media(dark_query)

pub live scheme = @in_use.scheme
live other_tabs = storage.watch(storage_key, on.outside_change: catch_up(:on_hearing))

fn stored() -> Text? { Storage.get(:local, storage_key) }

fn read(text: Text?) -> InUse {
  saved = json.try_decode<Saved>(text else return InUse {}) else return InUse { loss: :damaged }
  InUse { scheme: saved.scheme() else return InUse { loss: :looked_alike } }
}

// This tab looks for another's colors when it hears of a change, and again before a color is chosen
// here, in case it hasn't heard yet.
type Occasion = on_hearing | before_choosing

type Winner = this_tab | other_tab(loss: Loss?)

// Whose colors are used once another tab has saved its own. That tab wins, unless the colors here
// are unsaved and someone is adding to them. Unsaved colors never give way without a message.
table winner(is_saved_here: Bool, occasion: Occasion) -> Winner {
  true  | _                => :other_tab(none)
  false | :on_hearing      => :other_tab(:replaced)
  false | :before_choosing => :this_tab
}

fn catch_up(occasion: Occasion) {
  // If storage was only cleared, no other tab has saved anything.
  text = stored()
  if text is none or text == @last_seen.text { return }
  :other_tab(loss) = winner(@last_seen.is_saved, occasion) else return
  theirs = read(text)
  @in_use = InUse { ..theirs, loss: theirs.loss else loss }
  @last_seen = LastSeen { text }
}

task say_why {
  restart on @in_use.loss

  loss = @in_use.loss else return
  _ = await toasts.show_with_button(loss.message, "OK", kind: :warning, duration: 0s)
}

task follow_theme {
  query = window.match_media(dark_query)
  loop { @is_theme_dark = (await query.next_change()).matches }
}

pub fn paint(color: Color, theme: Theme) -> colors.Color { css_color(@scheme.hex(color, theme)) }

pub fn paper(theme: Theme) -> colors.Color { css_color(scheme.paper(theme)) }

fn css_color(hex: Hex) -> colors.Color {
  colors.parse("#{hex}") else panic("six hex digits are a color")
}

pub fn is_faint(color: Color) -> Bool {
  @scheme.is_faint(color, if @is_theme_dark { :dark } else { :light })
}

// Fails with a Refusal, which changes nothing.
pub fn choose(color: Color, hex: Hex) {
  catch_up(:before_choosing)
  var chosen = @scheme
  chosen.choose(color, hex)
  store(chosen)
}

pub fn reset() { store(Scheme()) }

// Puts the colors in use, even if storage refuses them. A storage.slot would do, but couldn't be
// proved to leave the drawings alone.
pub fn store(take chosen: Scheme) {
  claim before Storage.set(_, key, _) { key != "drawing" and key != "earlier" }

  is_saved = Storage.set(:local, storage_key, json.encode(chosen.saved()))
  @in_use = InUse { scheme: chosen }
  @last_seen = LastSeen { text: stored(), is_saved }
  if not is_saved {
    toasts.show(
      "This browser wouldn't save the colors, so they won't outlast a reload.",
      kind: :error,
    )
  }
}
