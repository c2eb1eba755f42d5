// What the page has worked out about the drawing.
import ../editor
import ../knot/gauss { Code }

pub view Readout() {
  <div class="readout">
    if editor.reading.code is some(code) {
      <Invariants code={code}/>
      <section><h2>"Gauss code"</h2><code id="code">{code.text()}</code></section>
    }
  </div>
}

view Invariants(code: Code) {
  <section aria-label="Invariants">
    <dl class="figures">
      <div><dt>"Crossings"</dt><dd id="crossing-count">"{code.passes.size / 2}"</dd></div>
      <div><dt>"Writhe"</dt><dd id="writhe">{signed(editor.diagram.crossings.writhe())}</dd></div>
      <div>
        <dt>"Three-colorable"</dt>
        <dd id="colorable">
          if editor.reading.coloring is none { "No" } else { "Yes" <span class="tricolor"></span> }
        </dd>
      </div>
    </dl>
  </section>
}

fn signed(number: Int) -> Text {
  if number > 0 { "+{number}" } else if number < 0 { "−{-number}" } else { "0" }
}
