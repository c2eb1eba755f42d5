// The ways that a drawing and its codes leave the page.
import browser
import widgets/toasts
import ./drawing/export { Style }
import ./drawing/link
import ./editor
import ./painting

pub action copy_text(text: Text, what: Text) {
  queue if running

  if await Clipboard.write(text) {
    toasts.show("Copied the {what}.", kind: :success, duration: 3s)
  } else {
    toasts.show("This browser wouldn't copy the {what}.", kind: :error)
  }
}

pub fn copy_link() {
  address = Window.address()
  copy_text("{window.origin}{address.cut('#').0}#{link.write(editor.diagram)}", "link")
}

pub fn copy_tikz(style: Style) {
  copy_text(export.tikz(editor.diagram, style, painting.scheme), "TikZ picture")
}

pub fn download_svg(style: Style) {
  Files.download(
    Files.from_bytes(
      "knot.svg",
      "image/svg+xml",
      export.svg(editor.diagram, style, painting.scheme),
    )
  )
}
