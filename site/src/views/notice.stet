// The line below the drawing. drawing/message.stet decides which message it has.
import browser
import icons { Icon }
import ../drawing/message
import ../editor
import ../geometry/flaws { Flaw }
import ../knot/moves { Move }
import ../pen

pub view Notice() {
  <div class="notice" role="status">
    match message.most_pressing(editor.draft, editor.rope, pen.is_out) {
      :pen_hint => <PenHint/>
      :changed_answer => <ChangedAnswer/>
      :caught => <Caught/>
      :unreadable(flaw) => <Unreadable flaw={flaw}/>
      :cut => <Cut/>
      :same_knot => <SameKnot/>
      :hint => <Hint/>
    }
  </div>
}

view PenHint() {
  <div>
    <Icon name={icons.pencil}/>
    <p>
      <strong>"Draw a loop in one stroke. "</strong>
      "It closes when you let go, and weaves over and under by turns."
    </p>
  </div>
}

view ChangedAnswer() {
  <Warning class="changed">
    <Icon name={icons.triangle_alert}/>
    <p>
      <strong>
        if editor.reading.coloring is none {
          "No longer three-colorable. "
        } else {
          "Now three-colorable. "
        }
      </strong>
      "The answer has changed, so this is a different knot."
    </p>
    if not editor.draft.is_revisited { <UndoThat/> }
  </Warning>
}

view Caught() {
  <div class="caught">
    <Icon name={icons.link}/>
    <p>
      <strong>"The rope is caught. "</strong>
      "It would have to pass through itself. Ease it back, or turn off Solid rope."
    </p>
  </div>
}

view Unreadable(flaw: Flaw) {
  <div class="unreadable">
    <Icon name={icons.circle_dashed}/>
    <p><strong>"{flaw.kind.label}. "</strong>{flaw.kind.advice}</p>
  </div>
}

view Cut() {
  <Warning>
    <Icon name={icons.scissors}/>
    <p><strong>"The rope passed through itself. "</strong>"This may be a different knot now."</p>
  </Warning>
}

view SameKnot() {
  live made = Move.all.filter(move => editor.draft.events.moves.has(move)).map(move => move.numeral)
  live noun = if @made.size == 1 { "move" } else { "moves" }

  <div class="same">
    <Icon name={icons.check}/>
    <p>
      <strong>"Reidemeister {@noun} {@made.join(", ")}. "</strong>
      if editor.diagram.crossings.all.is_empty() {
        "Untangled! No crossings are left."
      } else {
        "It's still the same knot."
      }
    </p>
  </div>
}

view Hint() {
  <div>
    <Icon name={icons.hand}/>
    <p>
      <strong>"Drag the rope, or one of its points. "</strong>
      "Click a crossing to put the other strand on top."
    </p>
  </div>
}

// A message that has to be seen, wherever the page is scrolled to. notice.css keeps it in view.
view Warning(children: view(), ...div) {
  // Most of it is in the window's lower half, so the toasts go to the top.
  var is_low = false

  fn watch(element: HTMLElement) {
    IntersectionObserver(
      entries => @is_low = (entries.last()?.intersection_ratio else 0.0) >= 0.5,
      root_margin: "-50% 0px 0px",
      threshold: 0.5,
    ).observe(element)
  }

  <div class="warning-line" class.low={@is_low} on.mount={watch(element)} ...>children()</div>
}

// A tap on a crossing can put this under the finger in time for that tap's click. So a click only
// counts if its press began here, or if it came from a key or a screen reader.
view UndoThat() {
  var was_pressed = false

  <button
    class="small"
    on.pointerdown={@was_pressed = true}
    on.click={if @was_pressed or event.click_count == 0 { editor.undo_to_code() }}
  >
    "Undo that"
  </button>
}
