import ../from_code { Answer }
import ../knot/comparison { Verdict }
import ./refusals

pub view CodeBox() {
  var is_open = false

  <section class="code-box">
    <details on.toggle={@is_open = not @is_open}>
      <summary><h2>"From a code"</h2></summary>
      <textarea
        aria-label="Gauss, DT or PD code"
        placeholder="A Gauss, DT or PD code, such as DT[4, 6, 2]"
        spellcheck="false"
        autocapitalize="off"
        autofocus={@is_open}
        value={from_code.text}
        on.input={from_code.set_text(value)}
      ></textarea>
      <div class="row">
        <button class="small" on.click={from_code.compare()}>"Compare"</button>
      </div>
      <div role="status">
        if from_code.answer is some(answer) {
          (headline, detail) = wording(answer)
          <p class="answer" class.refused={answer is :refused(_)}>
            <strong>"{headline} "</strong>{detail}
          </p>
        }
      </div>
    </details>
  </section>
}

fn wording(answer: Answer) -> (Text, Text) {
  match answer {
    :refused(refusal) => refusals.wording(refusal)
    :no_code => ("The drawing has no code.", "Make room at the circled places, and compare again.")
    :compared(verdict, is_dowker) => {
      (headline, detail) = verdict_wording(verdict)
      caveat = if is_dowker { " With a DT code, mirror images can't be told apart." } else { "" }
      (headline, "{detail}{caveat}")
    }
  }
}

table verdict_wording(verdict: Verdict) -> (Text, Text) {
  :matches => ("Matches.", "The drawing has this code.")
  :same_diagram => ("Same diagram, written differently.", "Only the start, direction or numbering differs.")
  :different => ("A different diagram.", "It may still be the same knot.")
}
