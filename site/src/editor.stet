// The drawing that's open, and every way to change it.
import extra/undo { History }
import widgets/toasts
import ./saving
import ./drawing/diagram { Diagram, fewest_points, most_points }
import ./drawing/draft { Draft, DrawingId }
import ./drawing/figure { Figure }
import ./drawing/picking { Part }
import ./drawing/reshape { Outcome, Rope }
import ./geometry/curve { Place }
import ./geometry/sheet { Point }
import ./geometry/vector { Vector }

// `origin` is where the point was when it was picked up.
data Drag { index: Int, origin: Vector, before: Draft }

pub var draft = Draft(saving.last_drawing())
pub var history = History<Draft>.new(max_steps: 200)
pub var rope = Rope {}
pub var selected: Int? = none
var drag: Drag? = none

// Where the arrow keys left the drawing, if they've made a step for Undo that a repeat can add to.
var nudged: Diagram? = none

// The crossing that's being pointed at, in the picture, the code or the list.
pub var highlighted: Int? = none

pub live diagram = @draft.diagram
pub live reading = @draft.reading
pub live figure = Figure(@diagram, @reading.coloring)
pub live is_dragging = @drag is not none

// Makes an edit as one step for Undo. A key can cause one in the middle of a drag, which ends that.
fn apply(take outcome: Outcome) {
  end_drag()
  if outcome.diagram != @diagram { @history.record(@draft) }
  @draft = @draft.edited(outcome)
}

// This is the editor's part in an opening, and the rest is in opening.stet. Another drawing isn't
// an edit of this one, so it brings no warning, though Undo goes back. The same one keeps its id.
pub fn switch_to(take other: Diagram, new_id: DrawingId) {
  end_drag()
  is_another = other != @diagram
  if is_another { @history.record(@draft) }
  @draft = Draft(other, drawing: if is_another { new_id } else { @draft.drawing })
  @selected = none
}

pub fn change_to(take changed: Diagram) {
  apply(Outcome { diagram: changed })
  @selected = none
}

pub fn flip(number: Int) { change_to(@diagram.flipped([number])) }

pub fn set_rope(chosen: Rope) { @rope = chosen }

pub fn select(index: Int?) { @selected = index }

pub fn highlight(number: Int?) { @highlighted = number }

pub fn add_point(place: Place) {
  index = reshape.index_for(@diagram, place)
  apply(with_point_at(place) else return)
  if not @draft.is_blocked { @selected = index }
}

// If there can't be a point there, this says why.
fn with_point_at(place: Place) -> Outcome? {
  reshape.insert_point(@diagram, place, @rope) catch refusal {
    toasts.show(match refusal {
      :too_many => "A curve can't have more than {most_points} points."
      :crowded =>
        "No point was added, since it would lie within {reshape.too_close} units of its neighbor."
    })

    return none
  }
}

pub fn remove_point(index: Int) {
  if @diagram.points.size == fewest_points {
    toasts.show("A curve needs at least {fewest_points} points.")
    return
  }

  apply(reshape.remove_point(@diagram, index, @rope))
  if not @draft.is_blocked { @selected = none }
}

// Moves the selected point for an arrow key. Its repeats add to one edit, as held_keys.stet asks.
pub fn nudge(step: Vector, is_repeat: Bool) {
  index = @selected else return
  target = Point.nearest(@diagram.points[index].spot().plus(step))
  outcome = reshape.move_point(@diagram, index, target, @rope)

  // The key may have gone down before this point was chosen, or before some other edit.
  is_same_edit = is_repeat and @nudged == @diagram
  @nudged = if is_same_edit or outcome.diagram != @diagram { outcome.diagram } else { none }
  if is_same_edit { @draft = @draft.continued(outcome) } else { apply(outcome) }
}

// Begins a drag. Taking hold of the rope between two points adds one there.
pub fn grab(part: Part) {
  match part {
    :point(index) => hold(index, Outcome { diagram: @diagram })
    :rope(place) => hold(reshape.index_for(@diagram, place), with_point_at(place) else return)
    else => {}
  }
}

fn hold(index: Int, take outcome: Outcome) {
  if not outcome.is_blocked {
    @drag = Drag { index, origin: outcome.diagram.points[index].spot(), before: @draft }
    @selected = index
  }

  @draft = @draft.edited(outcome)
}

// `offset` is the whole distance since the drag began.
pub fn drag_by(offset: Vector) {
  held = @drag else return
  target = Point.nearest(held.origin.plus(offset))
  @draft = @draft.continued(reshape.move_point(@diagram, held.index, target, @rope))
}

pub fn end_drag() {
  held = @drag.take() else return
  if held.before.diagram != @diagram { @history.record(held.before) }
}

pub fn cancel_drag() {
  held = @drag.take() else return
  @draft = @draft.canceled(held.before)
  @selected = none
}

pub fn undo() {
  end_drag()
  var step = @draft
  if @history.undo(edit step) { @draft = @draft.revisiting(step, :back) }
  @selected = none
}

pub fn redo() {
  end_drag()
  var step = @draft
  if @history.redo(edit step) { @draft = @draft.revisiting(step, :forward) }
  @selected = none
}

// Goes back to the last step that had a code. If this drawing has none, it stops at its first.
pub fn undo_to_code() {
  end_drag()
  var step = @draft
  while @history.undo(edit step) {
    if step.drawing != @draft.drawing {
      @history.redo(edit step)
      break
    }

    if step.reading.code is not none { break }
  }

  @draft = @draft.revisiting(step, :back)
  @selected = none
}
