// What the page has worked out about the drawing.
import ../editor
import ../knot/catalog
import ../knot/coloring { Color }
import ../knot/gauss { Code }
import ../knot/jones
import ../painting
import ./code_box { CodeBox }
import ./codes { Codes }
import ./color_fields { ColorFields }
import ./crossing_list { CrossingList }

pub view Readout() {
  <div class="readout">
    <CodeBox/>
    if editor.reading.code is some(code) {
      <section aria-label="Invariants"><Figures/><Jones code={code}/></section>
      <Codes code={code}/>
      <LeftOff/>
      <CrossingList code={code}/>
    } else {
      <NoCode/>
    }
    <ColorFields/>
  </div>
}

view Figures() {
  <dl class="figures">
    <div><dt>"Crossings"</dt><dd>"{editor.diagram.crossings.all.size}"</dd></div>
    <div><dt>"Writhe"</dt><dd>{signed(editor.diagram.crossings.writhe())}</dd></div>
    <div>
      <dt>"Three-colorable"</dt>
      <dd>
        if editor.reading.coloring is none {
          "No"
        } else {
          "Yes"
          <span class="tricolor" class.outlined={Color.all.any(it => painting.is_faint(it))}></span>
        }
      </dd>
    </div>
  </dl>
}

fn signed(number: Int) -> Text {
  if number > 0 { "+{number}" } else if number < 0 { "−{-number}" } else { "0" }
}

view Jones(code: Code) {
  live found = jones.of(code)

  if @found is some(polynomial) {
    <dl class="facts">
      <div><dt>"Determinant"</dt><dd>"{jones.determinant(polynomial)}"</dd></div>
      <div>
        <dt>"Jones polynomial"</dt>
        <dd class="polynomial" tabindex="0"><span>{polynomial.text()}</span></dd>
      </div>
      <div>
        <dt>"Same polynomial as"</dt>
        <dd>{catalog.name_for(polynomial) else "No knot in this page's short list"}</dd>
      </div>
    </dl>
  } else {
    <p class="muted">
      "The Jones polynomial is worked out for up to {jones.most_crossings} crossings."
    </p>
  }
}

// This is apart from the line below the drawing, so that it never takes a warning's place.
view LeftOff() {
  live numbers =
    editor.figure.labels.filter(label => label.spot is none).map(label => label.number).sorted()

  if not @numbers.is_empty() {
    listed = @numbers.map(number => "{number}").join(", ")
    (noun, pronoun) = if @numbers.size == 1 { ("number", "it") } else { ("numbers", "them") }
    <section class="left-off">
      <p>
        <strong>"No room in the picture for {noun} {listed}. "</strong>
        "Spread the strands to bring {pronoun} back."
      </p>
    </section>
  }
}

view NoCode() {
  <section class="no-code">
    <h2>"No code for this drawing"</h2>
    <p>
      "The picture can't be read at {editor.reading.flaws.size.with_noun("circled place", "circled places")}. "
      "Make room there, and the code and the invariants will come back."
    </p>
  </section>
}
