// The box for a code, and what its buttons do.
import ./drawing/diagram { Diagram }
import ./editor
import ./knot/comparison { Verdict }
import ./knot/given { Given, Refusal }

pub type Answer = refused(Refusal) | compared(verdict: Verdict, is_dowker: Bool) | no_code

// An answer, with the text and the drawing that it's about.
data Reply { answer: Answer, text: Text, diagram: Diagram }

pub var text = ""
var reply: Reply? = none

pub live answer: Answer? = match @reply {
  some(last) if last.text == @text and last.diagram == editor.diagram => some(last.answer)
  else => none
}

// An answer that has gone stays gone, even if Undo brings its drawing back.
task forget_answer {
  run while @answer is none and @reply is not none

  @reply = none
}

pub fn set_text(typed: Str) { @text = typed }

pub fn compare() {
  code = read_box() else return
  own = editor.reading.code else return say(:no_code)
  say(:compared(comparison.compare(code, own), code.written is :dowker(_)))
}

fn read_box() -> Given? {
  given.read(@text) catch refusal {
    say(:refused(refusal))
    return none
  }
}

fn say(take said: Answer) {
  @reply = Reply { answer: said, text: @text, diagram: editor.diagram }
}
