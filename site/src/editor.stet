// The drawing that's open, and every way to change it.
import extra/undo { History }
import ./drawing/draft { Draft }
import ./drawing/figure { Figure }
import ./drawing/link
import ./drawing/reshape { Outcome }

const trefoil = "450.75_532.412_199.510_450.270_701.510_368.413~1_2_3"

pub var draft = Draft(link.parse(trefoil) else panic("the trefoil is a good link"))
pub var history = History<Draft>.new(max_steps: 200)

pub live diagram = @draft.diagram
pub live reading = @draft.reading
pub live figure = Figure(@diagram, @reading.coloring)

// Makes an edit as one step for Undo.
fn apply(take outcome: Outcome) {
  if outcome.diagram != @diagram { @history.record(@draft) }
  @draft = @draft.edited(outcome)
}

pub fn flip(number: Int) { apply(Outcome { diagram: @diagram.flipped([number]) }) }

pub fn undo() { @history.undo(edit @draft) }
