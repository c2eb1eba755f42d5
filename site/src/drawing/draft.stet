// A diagram, and what the latest edit did to it.
import ./diagram { Diagram }
import ./reading { Reading }
import ./reshape { Outcome }
import ./tracking { Events }

// Tells going to another drawing from editing this one, which a diagram alone can't. `opening` says
// which of the page's openings brought the drawing, and is 0 for the one that the page began with.
pub data DrawingId { opening: Int = 0 }

pub type Draft {
  pub readonly diagram: Diagram,
  pub readonly reading: Reading,

  // All the drafts of one drawing share this, from its opening on.
  pub readonly drawing: DrawingId,

  // The last answer to "Is it three-colorable?" that the page has shown since it came to this
  // drawing, and what that was when the latest edit began.
  pub readonly last_answer: Bool?,
  pub readonly earlier_answer: Bool? = none,

  // Those of the latest edit, and any cut since the drawing last had a code.
  pub readonly events: Events = Events {},
  pub readonly is_blocked: Bool = false,

  // There was a cut between this step and the last one before it that had a code. Unlike `events`,
  // this outlasts Undo and Redo.
  pub readonly came_by_cut: Bool = false,

  // The latest edit only went back or forward to a step that had been made before.
  pub readonly is_revisited: Bool = false,
}
  // The code that's shown is never that of an older drawing.
  claim identical(@reading, Reading(@diagram))
  claim if @reading.code is not none { @last_answer == @reading.is_colorable() }

pub type Way = back | forward

pub fn Draft.new(take diagram: Diagram, drawing: DrawingId = DrawingId {}) -> Draft {
  claim not result.has_changed_answer()
  claim result.last_answer == result.reading.is_colorable()

  reading = Reading(diagram)
  Draft { last_answer: reading.is_colorable(), reading, diagram, drawing }
}

// `after` warns just if its answer isn't the last that was shown. If it has none, it remembers that
// one, so a change can't slip by unnoticed through drawings that have no code.
spec fn is_compared(before: Draft, after: Draft) -> Bool {
  after.earlier_answer == before.last_answer and match after.reading.is_colorable() {
    some(now) => after.has_changed_answer() == (before.last_answer == some(not now))
    none => not after.has_changed_answer() and after.last_answer == before.last_answer
  }
}

// The draft after a new edit.
pub fn Draft.edited(self, take outcome: Outcome) -> Draft {
  claim identical(result.diagram, outcome.diagram) and result.drawing == @drawing
  claim is_compared(self, result) and not result.is_revisited
  claim if @reading.is_colorable() is some(before)
      and result.reading.is_colorable() is some(after) {
    result.has_changed_answer() == (before != after)
  }

  // A cut always happens in a drawing that has no code, and can't slip by either. None is made up.
  claim result.events.has_cut
    == (outcome.events.has_cut or (@reading.code is none and @events.has_cut))
  claim if result.events.has_cut { result.came_by_cut }

  if @reading.code is none and @events.has_cut { outcome.events.has_cut = true }
  reading = Reading(outcome.diagram)
  Draft {
    last_answer: reading.is_colorable() else @last_answer,
    earlier_answer: @last_answer,

    // An edit that changes nothing makes no new step.
    came_by_cut: outcome.events.has_cut or (@came_by_cut and outcome.diagram == @diagram),
    reading,
    diagram: outcome.diagram,
    drawing: @drawing,
    events: outcome.events,
    is_blocked: outcome.is_blocked,
  }
}

// The draft after more of the same edit, such as the next motion of a drag. If the edit began with
// no answer to compare with, the first that it shows will serve.
pub fn Draft.continued(self, take outcome: Outcome) -> Draft {
  claim identical(result.diagram, outcome.diagram) and result.drawing == @drawing
  claim result.earlier_answer
    == if @earlier_answer is none { @last_answer } else { @earlier_answer }
  claim if result.reading.code is none { result.last_answer == @last_answer }
  claim result.events.has_cut == (outcome.events.has_cut or @events.has_cut)

  outcome.events.add(@events)
  Draft { ..@edited(outcome), earlier_answer: @earlier_answer else @last_answer }
}

// The draft after Undo or Redo has led to `step`.
pub fn Draft.revisiting(self, take step: Draft, way: Way) -> Draft {
  claim identical(result.diagram, step.diagram) and result.drawing == step.drawing
  claim result.is_revisited and result.came_by_cut == step.came_by_cut
  claim if step.drawing == @drawing {
    is_compared(self, result)
  } else {
    not result.has_changed_answer() and result.last_answer == result.reading.is_colorable()
  }

  // No old message comes back. A cut waits for the code, and only Redo can come by way of one.
  claim result.events.moves.is_empty() and not result.is_blocked
  claim if result.reading.code is none {
    result.events.has_cut == step.came_by_cut
  } else {
    result.events.has_cut == (step.came_by_cut and way is :forward and @reading.code is none)
  }

  earlier_answer = if step.drawing == @drawing { @last_answer } else { none }
  is_cut_due = step.reading.code is none or (way is :forward and @reading.code is none)
  Draft {
    ..step,
    last_answer: step.reading.is_colorable() else earlier_answer,
    earlier_answer,
    events: Events { has_cut: step.came_by_cut and is_cut_due },
    is_blocked: false,
    is_revisited: true,
  }
}

// The draft after a drag that began at `before` is canceled. It's as if there had been none, unless
// the drag has shown another answer.
pub fn Draft.canceled(self, take before: Draft) -> Draft {
  claim identical(result.diagram, before.diagram)
  claim if before.last_answer == @last_answer {
    identical(result, before)
  } else if before.drawing == @drawing {
    is_compared(self, result)
  }

  if before.last_answer == @last_answer { before } else { @revisiting(before, :back) }
}

pub fn Draft.has_changed_answer(self) -> Bool {
  claim result == (@earlier_answer is some(before) and @reading.is_colorable() == some(not before))

  @earlier_answer is some(before) and @reading.is_colorable() is some(now) and before != now
}
