// A diagram, and what the latest edit did to it.
import ./diagram { Diagram }
import ./reading { Reading }
import ./reshape { Outcome }
import ./tracking { Events }

// `earlier_answer` is whether the drawing was three-colorable when it last had a code, before the
// latest edit began. `events` are those of the latest edit, and any cut since that last code.
// `drawing` is a number that all the drafts of one drawing share, from its opening on.
pub type Draft {
  pub readonly diagram: Diagram,
  pub readonly reading: Reading,
  pub readonly drawing: Int,
  pub readonly earlier_answer: Bool? = none,
  pub readonly events: Events = Events {},
  pub readonly is_blocked: Bool = false,
}
  // The code that's shown is never that of an older drawing.
  claim identical(@reading, Reading(@diagram))

pub fn Draft.new(take diagram: Diagram, drawing: Int = 0) -> Draft {
  claim not result.has_changed_answer()

  Draft { reading: Reading(diagram), diagram, drawing }
}

// The draft after a new edit.
pub fn Draft.edited(self, take outcome: Outcome) -> Draft {
  claim identical(result.diagram, outcome.diagram)
  claim if @reading.is_colorable() is some(before)
      and result.reading.is_colorable() is some(after) {
    result.has_changed_answer() == (before != after)
  }

  // A change can't slip by unnoticed through drawings that have no code.
  claim result.earlier_answer
    == if @reading.code is none { @earlier_answer } else { @reading.is_colorable() }

  // Nor can a cut, which always happens in such a drawing. No cut is made up, either.
  claim result.events.has_cut
    == (outcome.events.has_cut or (@reading.code is none and @events.has_cut))

  if @reading.code is none and @events.has_cut { outcome.events.has_cut = true }
  Draft {
    reading: Reading(outcome.diagram),
    diagram: outcome.diagram,
    drawing: @drawing,
    earlier_answer: @reading.is_colorable() else @earlier_answer,
    events: outcome.events,
    is_blocked: outcome.is_blocked,
  }
}

// The draft after more of the same edit, such as the next motion of a drag.
pub fn Draft.continued(self, take outcome: Outcome) -> Draft {
  claim identical(result.diagram, outcome.diagram)
  claim result.earlier_answer == @earlier_answer
  claim result.events.has_cut == (outcome.events.has_cut or @events.has_cut)

  outcome.events.add(@events)
  Draft { ..@edited(outcome), earlier_answer: @earlier_answer }
}

pub fn Draft.has_changed_answer(self) -> Bool {
  claim result == (@earlier_answer is some(before) and @reading.is_colorable() == some(not before))

  @earlier_answer is some(before) and @reading.is_colorable() is some(now) and before != now
}
