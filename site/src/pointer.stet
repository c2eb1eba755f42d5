// Turns what a mouse, a pen or a finger does on the paper into edits.
import extra/gestures
import ./pen
import ./drawing/picking
import ./editor
import ./geometry/sheet
import ./geometry/vector { Vector }

var pointers = gestures.Pointers.new()
var taps = gestures.Taps.new()
var pressed_at = Vector(0.0, 0.0)
var has_moved = false

pub fn press(event: PointerEvent) {
  if event.button != 0 { return }
  @pointers.press(event)
  @pressed_at = spot_of(event)

  // A second finger means a pinch, which is the browser's to handle.
  @has_moved = @pointers.count() > 1
  if @has_moved { abandon() } else { editor.end_drag() }
}

pub fn move(event: PointerEvent) {
  if @pointers.move(event) is none { return }
  if not @has_moved { begin(reach_of(event)) }
  if pen.is_out {
    pen.extend(spot_of(event))
  } else {
    editor.drag_by(spot_of(event).minus(@pressed_at))
  }
}

pub fn lift(event: PointerEvent) {
  is_click = @pointers.lift(event)
  if pen.is_out { pen.lift() } else if is_click { click(event) } else { editor.end_drag() }
}

pub fn cancel(event: PointerEvent) {
  @pointers.cancel(event)
  abandon()
}

fn begin(reach: F64) {
  @has_moved = true
  if pen.is_out {
    pen.start(@pressed_at)
  } else {
    editor.grab(picking.to_drag(editor.diagram, @pressed_at, reach))
  }
}

fn abandon() {
  editor.cancel_drag()
  pen.erase()
}

fn click(event: PointerEvent) {
  is_double = @taps.is_double(event)
  match picking.to_click(editor.diagram, spot_of(event), reach_of(event)) {
    :crossing(number) => editor.flip(number)
    :point(index) if is_double => editor.remove_point(index)
    :point(index) => editor.select(index)
    :rope(place) if is_double => editor.add_point(place)
    :rope(_) | :nothing => editor.select(none)
  }
}

fn spot_of(event: PointerEvent) -> Vector {
  Vector(event.x, event.y).times(units_in_a_pixel(event))
}

// Targets stay large enough for a finger, however small the paper is.
fn reach_of(event: PointerEvent) -> F64 {
  max(18.0, units_in_a_pixel(event) * if event.touch { 22.0 } else { 10.0 })
}

fn units_in_a_pixel(event: PointerEvent) -> F64 { F64(sheet.width) / max(event.width, 1.0) }
