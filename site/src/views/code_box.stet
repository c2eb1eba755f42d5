import ../from_code { Answer }
import ../knot/comparison { Verdict }
import ./own_undo { OwnUndo }
import ./refusals

pub view CodeBox() {
  var is_open = false

  <section class="code-box">
    <details on.toggle={@is_open = not @is_open}>
      <summary><h2>"From a code"</h2></summary>
      <OwnUndo id="code-text" text={from_code.text} on.restore={from_code.set_text(value)}>
        <textarea
          id="code-text"
          aria-label="Gauss, DT or PD code"
          placeholder="A Gauss, DT or PD code, such as DT[4, 6, 2]"
          spellcheck="false"
          autocapitalize="off"
          autofocus={@is_open}
          value={from_code.text}
          on.input={from_code.set_text(value)}
        ></textarea>
      </OwnUndo>
      <div class="row">
        <button class="small" on.click={from_code.draw()}>"Draw it"</button>
        <button class="small" on.click={from_code.compare()}>"Compare"</button>
      </div>
      <div role="status">
        if from_code.answer is some(answer) {
          (headline, detail) = wording(answer)
          <p class="answer" class.refused={answer is :refused(_)}>
            <strong>"{headline} "</strong>{detail}
          </p>
        }
      </div>
    </details>
  </section>
}

fn wording(answer: Answer) -> (Text, Text) {
  match answer {
    :refused(refusal) => refusals.wording(refusal)
    :no_code => ("The drawing has no code.", "Make room at the circled places, and compare again.")
    :searching => ("Drawing…", "This can take a few seconds.")
    :drawn(false) => ("Drawn.", "The picture has exactly this code.")
    :drawn(true) => (
      "Drawn, and the handedness was a choice.",
      "A DT code can't tell a knot, or one part of a sum, from its mirror image. Crossing 1 was made positive.",
    )
    :no_layout => (
      "Found no clear layout.",
      "A curve does have this code, so you can still draw it by hand and compare.",
    )
    :no_worker => (
      "Couldn't start drawing.",
      "Part of the page didn't load. Check your connection, and try again.",
    )
    :compared(verdict, is_dowker) => {
      (headline, detail) = verdict_wording(verdict)
      caveat = if is_dowker { " With a DT code, mirror images can't be told apart." } else { "" }
      (headline, "{detail}{caveat}")
    }
  }
}

table verdict_wording(verdict: Verdict) -> (Text, Text) {
  :matches      => ("Matches.", "The drawing has this code.")
  :same_diagram => ("Same diagram, written differently.", "Only the start, direction or numbering differs.")
  :different    => ("A different diagram.", "It may still be the same knot.")
}
