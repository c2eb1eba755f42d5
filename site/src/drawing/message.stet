// Which message the line below the drawing has. views/notice.stet has their words.
import ../geometry/flaws { Flaw }
import ./draft { Draft }
import ./reshape { Rope }

pub type Message = pen_hint | changed_answer | caught | unreadable(Flaw) | cut | same_knot | hint

// The line has room for one, so the first that applies is shown.
pub fn most_pressing(draft: Draft, rope: Rope, is_pen_out: Bool) -> Message {
  if is_pen_out { return :pen_hint }
  if draft.has_changed_answer() { return :changed_answer }
  if draft.is_blocked and rope.is_solid { return :caught }
  if draft.reading.flaws.first() is some(flaw) { return :unreadable(flaw) }
  if draft.events.has_cut { return :cut }
  if not draft.events.moves.is_empty() { return :same_knot }
  :hint
}
