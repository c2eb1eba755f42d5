import icons { Icon }
import widgets/dialog
import widgets/shortcuts
import ../commands

pub view HelpButton() {
  var is_open = false

  <button class="ghost icon" aria-label="Help" data-tip="Help" on.click={@is_open = true}>
    <Icon name={icons.circle_question_mark}/>
  </button>
  if @is_open {
    <dialog.Dialog class="help" aria-label="How it works" on.close={@is_open = false}>
      <header>
        <h2>"How it works"</h2>
        <button on.click={@is_open = false}>"Close"</button>
      </header>
      <div class="columns">
        <div><Editing/><Terms/></div>
        <div><h3>"Keys"</h3><shortcuts.Sheet commands={commands.listed_shortcuts}/></div>
      </div>
    </dialog.Dialog>
  }
}

view Editing() {
  <h3>"Editing"</h3>
  <p>
    "Drag a point, or the rope itself. Click a crossing to flip it. Double-click the rope to add a point, or a point to remove it."
  </p>
  <p>
    "Tab reaches each crossing and point. Enter flips a crossing, and the arrow keys move a point, finely with Shift."
  </p>
  <p>
    <strong>"From a code"</strong>
    " draws a Gauss, DT or PD code, or compares one with your drawing."
  </p>
  <p>
    <strong>"Colors"</strong>
    ", below the list of crossings, puts your own three on the page and in the SVG and TikZ pictures."
  </p>
}

view Terms() {
  <h3>"What it works out"</h3>
  <p>
    "A crossing's "
    <strong>"sign"</strong>
    " is +1 if, as you travel the upper strand, the lower one runs from your right to your left. "
    "The "
    <strong>"writhe"</strong>
    " is the sum of the signs. It belongs to the drawing, since a twist changes it."
  </p>
  <p>
    "A "
    <strong>"three-coloring"</strong>
    " uses more than one color, with all alike or all different at each crossing. "
    "Every drawing of a knot has one, or none does. The unknot has none, so a coloring shows that a knot can't be untied."
  </p>
  <p>
    "The "
    <strong>"Reidemeister moves"</strong>
    " are to twist a loop (I), to poke one strand across another (II), "
    "and to slide a strand past a crossing (III). They never change the knot, and a solid rope makes no others."
  </p>
  <p>
    "The "
    <strong>"Jones polynomial"</strong>
    " tells many more knots apart. Different knots can share one, so a match isn't a proof."
  </p>
}
