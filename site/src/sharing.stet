// The ways that a drawing and its codes leave the page.
import widgets/toasts

pub action copy_text(text: Text, what: Text) {
  queue if running

  if await Clipboard.write(text) {
    toasts.show("Copied the {what}.", kind: :success, duration: 3s)
  } else {
    toasts.show("This browser wouldn't copy the {what}.", kind: :error)
  }
}
