// Turns what a mouse, a pen or a finger does on the paper into edits.
import extra/gestures
import ./drawing/picking
import ./editor
import ./geometry/sheet
import ./geometry/vector { Vector }

var pointers = gestures.Pointers.new()
var taps = gestures.Taps.new()
var pressed_at = Vector(0.0, 0.0)
var has_moved = false

pub fn press(event: PointerEvent) {
  if event.button != 0 { return }
  @pointers.press(event)
  @pressed_at = spot_of(event)

  // A second finger means a pinch, which is the browser's to handle.
  @has_moved = @pointers.count() > 1
  if @has_moved { editor.cancel_drag() } else { editor.end_drag() }
}

pub fn move(event: PointerEvent) {
  if @pointers.move(event) is none { return }
  if not @has_moved {
    editor.grab(picking.to_drag(editor.diagram, @pressed_at, reach_of(event)))
  }

  @has_moved = true
  editor.drag_by(spot_of(event).minus(@pressed_at))
}

pub fn lift(event: PointerEvent) {
  if @pointers.lift(event) { click(event) } else { editor.end_drag() }
}

pub fn cancel(event: PointerEvent) {
  @pointers.cancel(event)
  editor.cancel_drag()
}

fn click(event: PointerEvent) {
  is_double = @taps.is_double(event)
  match picking.to_click(editor.diagram, spot_of(event), reach_of(event)) {
    :crossing(number) => editor.flip(number)
    :point(index) if is_double => editor.remove_point(index)
    :point(index) => editor.select(index)
    :rope(place) if is_double => editor.add_point(place)
    :rope(_) | :nothing => editor.select(none)
  }
}

fn spot_of(event: PointerEvent) -> Vector {
  Vector(event.x, event.y).times(units_in_a_pixel(event))
}

// Targets stay large enough for a finger, however small the paper is.
fn reach_of(event: PointerEvent) -> F64 {
  max(18.0, units_in_a_pixel(event) * if event.touch { 22.0 } else { 10.0 })
}

fn units_in_a_pixel(event: PointerEvent) -> F64 { F64(sheet.width) / max(event.width, 1.0) }
