// This browser's colors. They're apart from the drawing, so no link or Undo step has them.
import colors
import json
import storage
import widgets/toasts
import ./drawing/scheme { Hex, Scheme, Theme }
import ./knot/coloring { Color }

const storage_key = "colors"

pub var scheme = saved()
var is_saved = true
live other_tabs = storage.watch(storage_key, on.outside_change: @scheme = saved())

fn saved() -> Scheme {
  json.try_decode<Scheme>(Storage.get(:local, storage_key) else "") else Scheme()
}

pub fn paint(color: Color, theme: Theme) -> colors.Color {
  colors.parse("#{@scheme.hex(color, theme)}") else panic("six hex digits are a color")
}

// Fails with a Refusal, which changes nothing.
pub fn choose(color: Color, hex: Hex) {
  // This tab may not have heard yet of another's choice.
  if @is_saved { @scheme = saved() }
  @scheme.choose(color, hex)
  store()
}

pub fn reset() {
  @scheme = Scheme()
  store()
}

// A storage.slot would do, but couldn't be proved to leave the drawings alone.
pub fn store() {
  claim before Storage.set(_, key, _) { key != "drawing" and key != "earlier" }

  @is_saved = Storage.set(:local, storage_key, json.encode(@scheme))
  if not @is_saved {
    toasts.show(
      "This browser wouldn't save the colors, so they won't outlast a reload.",
      kind: :error,
    )
  }
}
