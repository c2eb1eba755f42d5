// Going to another drawing: every way to open one, what that does to the pen, and how to tell that
// it has happened. Undo and Redo can also lead to another, by going back over an opening.
import ./drawing/diagram { Diagram }
import ./drawing/draft { DrawingId }
import ./editor
import ./pen

// How many times a drawing has been opened, counting those that were open already.
var count = 0

// The time that's spent with one drawing. A stay lasts through edits. It ends when any drawing is
// opened, even the same one, or when Undo or Redo goes to another.
pub data Stay { drawing: DrawingId, openings: Int }

pub live stay = Stay { drawing: editor.draft.drawing, openings: @count }

// Opens an example, an earlier drawing, one that was found for a code, or a loop that was drawn.
// Whoever asked for it is done with the pen, even if this very drawing is open already.
pub fn open_chosen(take chosen: Diagram) {
  pen.put_away()
  open(chosen)
}

// Opens the drawing in the address. A link to the one that's open already leaves the pen out.
pub fn open_linked(take linked: Diagram) { open(linked) }

fn open(take other: Diagram) {
  @count += 1
  editor.switch_to(other, DrawingId { opening: @count })
}

// The pen hides the drawing, so it's put away whenever that changes, as by a link, Undo or a key.
// This can't stand in for `open_chosen`, since choosing the open drawing changes nothing.
task uncover_changes {
  restart on editor.diagram

  pen.put_away()
}
