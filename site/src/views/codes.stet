import icons { Icon }
import widgets/tabs
import ../editor
import ../knot/gauss { Code }
import ../knot/notations
import ../notation { Notation }
import ../sharing

table written(chosen: Notation, code: Code) -> Text {
  :gauss  | _ => code.text()
  :dowker | _ => notations.dowker_text(code)
  :planar | _ => notations.planar_text(code)
}

pub view Codes(code: Code) {
  live text = written(notation.chosen, code)

  <section>
    <header>
      <h2>"Code"</h2>
      <tabs.Tabs
        id="notation"
        aria-label="Notation"
        items={Notation.all}
        selected={notation.chosen}
        on.select={notation.choose(value)}
      >
        view label(choice) { {choice.label} }
      </tabs.Tabs>
      <button
        class="ghost small"
        disabled={@text.is_empty()}
        on.click={sharing.copy_text(@text, "{notation.chosen.label} code")}
      >
        <Icon name={icons.clipboard}/>"Copy"
      </button>
    </header>
    <tabs.Panel id="notation" class="panel">
      <code id="code">
        if notation.chosen is :gauss { <Passes code={code}/> } else { {@text} }
      </code>
      <p>
        if code.passes.is_empty() {
          "With no crossings, the code is empty."
        } else {
          {notation.chosen.legend}
        }
      </p>
    </tabs.Panel>
  </section>
}

view Passes(code: Code) {
  for index, pass in code.passes key index {
    <span
      class.lit={editor.highlighted == pass.number}
      on.pointerenter={editor.highlight(pass.number)}
      on.pointerleave={editor.highlight(none)}
    >
      {pass.text()}
    </span>
    " "
  }
}
