// The drawing is kept in the address, so each tab has its own, and the address is a link to share.
// The browser also keeps the one that was changed last, for a visit to the bare address, and
// those that it replaced.
import router
import widgets/toasts
import ./drawing/diagram { Diagram }
import ./drawing/draft { DrawingId }
import ./drawing/earlier { Earlier, to_keep }
import ./drawing/examples { Example }
import ./drawing/link
import ./editor
import ./opening

const storage_key = "drawing"
pub const earlier_key = "earlier"

data Snapshot { drawing: DrawingId, link: Text }

// What the address was last brought up to date with.
var in_address: Snapshot? = none

pub fn last_drawing() -> Diagram {
  link.parse(Storage.get(:local, storage_key) else "") else Example.trefoil.diagram()
}

pub fn earlier() -> Earlier { Earlier(Storage.get(:local, earlier_key) else "") }

// A link is opened on top of the last drawing, so that Undo leads back to that.
task read_address {
  // A link that's pasted in may be the very address that the page wrote.
  restart on router.url, router.arrival

  text = router.fragment()
  if text.is_empty() or router.arrival is :replaced { return }
  if link.parse(text) is some(linked) { opening.open_linked(linked) } else { report_damage() }
}

// The message is about the drawing that's open, so it goes with that. Only a toast that has a
// button can be taken back.
action report_damage() {
  restart if running

  stay = opening.stay
  message = "That link is damaged, so this isn't the drawing that was in it."
  await race(
    () => {
      _ = await toasts.show_with_button(message, "OK", kind: :error, duration: 0s)
    },
    () => { await until opening.stay != stay },
  )
}

task save {
  run while not editor.is_dragging
  restart on editor.diagram

  text = link.write(editor.diagram)
  edited = match @in_address {
    some(before) if before.drawing == editor.draft.drawing => some(before.link)
    else => none
  }

  @in_address = Snapshot { drawing: editor.draft.drawing, link: text }

  // Just looking at someone's link doesn't replace the saved drawing, however it's spelled.
  if link.parse(router.fragment()).map(link.write) == text { return }
  router.replace("#{text}")
  store(text, edited)
}

// If storage is full, the saved drawing stays, and the address still has the new one.
pub fn store(text: Str, edited: Text?) {
  // A drawing that has to be kept is never overwritten until it has been.
  claim before Storage.set(_, key, _) {
    if key == storage_key { to_keep returned none or keep returned true }
  }

  replaced = to_keep(Storage.get(:local, storage_key) else "", text, edited)
  if replaced is some(saved) and not keep(saved) { return }
  _ = Storage.set(:local, storage_key, text)
}

// Returns false if storage is full.
fn keep(replaced: Str) -> Bool {
  claim if result { Storage.set(_, "earlier", _) returned true }

  var kept = earlier()
  kept.keep(replaced)
  Storage.set(:local, earlier_key, kept.text())
}
