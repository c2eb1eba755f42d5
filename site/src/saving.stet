// The drawing is kept in the address, so each tab has its own, and the address is a link to share.
// The browser also keeps the one that was changed last, for a visit to the bare address.
import router
import widgets/toasts
import ./drawing/diagram { Diagram }
import ./drawing/examples { Example }
import ./drawing/link
import ./editor

const storage_key = "drawing"

pub fn last_drawing() -> Diagram {
  link.parse(Storage.get(:local, storage_key) else "") else Example.trefoil.diagram()
}

// A link is opened on top of the last drawing, so that Undo leads back to that.
task read_address {
  restart on router.url

  text = router.fragment()
  if text.is_empty() or router.arrival is :replaced { return }
  if link.parse(text) is some(linked) {
    editor.open(linked)
  } else {
    toasts.show(
      "That link is damaged, so this isn't the drawing that was in it.",
      kind: :error,
      duration: 0s,
    )
  }
}

task save {
  run while not editor.is_dragging
  restart on editor.diagram

  // Just looking at someone's link doesn't replace the saved drawing, however it's spelled.
  text = link.write(editor.diagram)
  if link.parse(router.fragment()).map(link.write) == text { return }
  router.replace("#{text}")

  // If storage is full, the address still has the drawing.
  _ = Storage.set(:local, storage_key, text)
}
