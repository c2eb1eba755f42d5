// The box for a code, and what its buttons do.
import worker
import ./drawing/diagram { Diagram }
import ./editor
import ./knot/comparison { Verdict }
import ./knot/given { Given, Refusal }
import ./knot/written { Written }
import ./layout/search
import ./notation { Notation }
import ./opening

// A large code gets this long, which leaves time to show the result within five seconds.
const patience = 4.5s

pub type Answer =
  | refused(Refusal)
  | compared(verdict: Verdict, is_dowker: Bool)
  | no_code
  | searching
  | drawn(chose_handedness: Bool)
  | no_layout
  | no_worker

// An answer, with the text and the drawing that it's about.
data Reply { answer: Answer, text: Text, diagram: Diagram }

pub var text = ""
var reply: Reply? = none

pub live answer: Answer? = match @reply {
  some(last) if last.text == @text and last.diagram == editor.diagram => some(last.answer)
  else => none
}

// An answer that has gone stays gone, even if Undo brings its drawing back. A search goes with it.
task forget_answer {
  run while @answer is none and @reply is not none

  @reply = none
  draw.stop()
}

pub fn set_text(typed: Str) { @text = typed }

pub action draw() {
  restart if running

  code = read_box() else return
  say(:searching)
  outcome =
    await race(() => await worker.run(() => search.diagram_for(code)), () => await give_up(code))
  found = outcome else return say(:no_worker)
  drawn = found else return say(:no_layout)
  opening.open_chosen(drawn)
  notation.choose(notation_of(code.written))
  say(:drawn(code.written is :dowker(evens) and not evens.is_empty()))
}

// Running out of time gives no drawing, and not the best so far, which would vary with the machine.
fn give_up(code: Given) -> Diagram?? {
  await sleep(if code.route.crossing_count() <= search.always_drawn { forever } else { patience })
  some(none)
}

table notation_of(code: Written) -> Notation {
  :gauss(_)  => :gauss
  :dowker(_) => :dowker
  :planar(_) => :planar
}

pub fn compare() {
  draw.stop()
  code = read_box() else return
  own = editor.reading.code else return say(:no_code)
  say(:compared(comparison.compare(code, own), code.written is :dowker(_)))
}

fn read_box() -> Given? {
  given.read(@text) catch refusal {
    say(:refused(refusal))
    return none
  }
}

fn say(take said: Answer) {
  @reply = Reply { answer: said, text: @text, diagram: editor.diagram }
}
