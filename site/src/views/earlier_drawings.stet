import icons { Icon }
import storage
import widgets/dialog
import ../drawing/diagram { Diagram }
import ../drawing/earlier { most_drawings }
import ../opening
import ../saving
import ./thumbnail { Thumbnail }

pub view EarlierButton() {
  var is_open = false

  <button class="ghost" aria-label="Earlier drawings" on.click={@is_open = true}>
    <Icon name={icons.history}/><span class="wide-only">"Earlier drawings"</span>
  </button>
  if @is_open { <EarlierDialog on.close={@is_open = false}/> }
}

view EarlierDialog(on.close) {
  var drawings = saving.earlier().drawings()
  live other_tabs =
    storage.watch(saving.earlier_key, on.outside_change: @drawings = saving.earlier().drawings())

  fn open(drawing: Diagram) {
    opening.open_chosen(drawing)
    on.close()
  }

  <dialog.Dialog class="earlier" aria-labelledby="earlier-title" on.close={on.close()}>
    <header>
      <h2 id="earlier-title">"Earlier drawings"</h2>
      <button on.click={on.close()}>"Close"</button>
    </header>
    <p class="muted">
      if @drawings.is_empty() { "There are none yet. " }
      "When another drawing takes the place of yours, this browser keeps it here. "
      "It holds the last {most_drawings}, newest first."
    </p>
    <ol>
      for index, drawing in @drawings key index {
        <li>
          <button class="plain" on.click={open(drawing)}>
            <Thumbnail diagram={drawing}/>
            <span class="sr-only">"Drawing {index + 1}, "</span>
            {drawing.crossings.all.size.with_noun("crossing", "crossings")}
          </button>
        </li>
      }
    </ol>
  </dialog.Dialog>
}
