// Drawing a new knot by hand.
import widgets/toasts
import ./drawing/freehand { Refusal }
import ./editor
import ./geometry/vector { Vector }
import ./opening

pub var is_out = false
pub var line: List<Vector> = []

pub fn take_out() {
  editor.end_drag()
  editor.select(none)
  @is_out = true
}

pub fn put_away() {
  @is_out = false
  erase()
}

pub fn erase() { @line = [] }

pub fn start(spot: Vector) { @line = [spot] }

pub fn extend(spot: Vector) {
  if not @line.is_empty() { @line.push(spot) }
}

pub fn lift() {
  if @line.is_empty() { return }
  drawn = freehand.diagram_for(@line) catch refusal {
    toasts.show(advice(refusal))
    erase()
    return
  }

  opening.open_chosen(drawn)
}

table advice(refusal: Refusal) -> Str {
  :too_small     => "That's too small to make a loop. Try a larger one."
  :too_intricate => "That's too intricate. Try a simpler loop."
}
