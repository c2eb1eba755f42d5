import widgets/toasts
import ../drawing/examples { Example }
import ../drawing/reshape { Rope }
import ../editor
import ../opening
import ./thumbnail { Thumbnail }

pub view Gallery() {
  <div class="gallery" role="group" aria-label="Examples">
    for example in Example.all {
      <button class="plain" on.click={open(example)}>
        <Thumbnail diagram={example.diagram()}/>
        {example.title}
      </button>
    }
  </div>
}

fn open(example: Example) {
  opening.open_chosen(example.diagram())
  if example is :tangle {
    editor.set_rope(Rope { ..editor.rope, is_solid: true })
    toasts.show(
      "This is the unknot, and the rope is now solid. Can you drag it free?",
      duration: 8s,
    )
  }
}
