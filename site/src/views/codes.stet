import icons { Icon }
import widgets/tabs
import ../editor
import ../knot/gauss { Code }
import ../knot/notations
import ../sharing

table Notation | label: Str | legend: Str {
  gauss        | "Gauss"    | "From the solid point, along the arrow: over or under, then the crossing's number and sign."
  dowker       | "DT"       | "Passes are counted from the solid point. These are the partners of 1, 3, 5…, with a minus for an overpass."
  planar       | "PD"       | "Each crossing's edges, counterclockwise from the one that arrives below. The solid point is on edge 1."
}

table written(notation: Notation, code: Code) -> Text {
  :gauss  | _ => code.text()
  :dowker | _ => notations.dowker_text(code)
  :planar | _ => notations.planar_text(code)
}

// This is outside the view, so that the choice outlasts a moment when there's no code.
var notation = Notation.gauss

pub view Codes(code: Code) {
  live text = written(@notation, code)

  <section>
    <header>
      <h2>"Code"</h2>
      <tabs.Tabs
        id="notation"
        aria-label="Notation"
        items={Notation.all}
        selected={@notation}
        on.select={@notation = value}
      >
        view label(choice) { {choice.label} }
      </tabs.Tabs>
      <button
        class="ghost small"
        disabled={@text.is_empty()}
        on.click={sharing.copy_text(@text, "{@notation.label} code")}
      >
        <Icon name={icons.clipboard}/>"Copy"
      </button>
    </header>
    <tabs.Panel id="notation" class="panel">
      <code id="code">
        if @notation is :gauss { <Passes code={code}/> } else { {@text} }
      </code>
      <p>
        if code.passes.is_empty() {
          "With no crossings, the code is empty."
        } else {
          {@notation.legend}
        }
      </p>
    </tabs.Panel>
  </section>
}

view Passes(code: Code) {
  for index, pass in code.passes key index {
    <span
      class.lit={editor.highlighted == pass.number}
      on.pointerenter={editor.highlight(pass.number)}
      on.pointerleave={editor.highlight(none)}
    >
      {pass.text()}
    </span>
    " "
  }
}
