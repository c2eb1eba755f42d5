import widgets/toasts
import ../drawing/examples { Example }
import ../drawing/figure { Figure, svg_points }
import ../drawing/reshape { Rope }
import ../editor
import ../pen
import ../geometry/sheet
import ../geometry/vector { Vector }

pub view Gallery() {
  <div class="gallery" role="group" aria-label="Examples">
    for example in Example.all {
      <button class="plain" on.click={open(example)}>
        <svg viewBox="0 0 {sheet.width} {sheet.height}" aria-hidden="true">
          for index, arc in Figure(example.diagram(), none).arcs key index {
            <polyline points={svg_points(shortened(arc.spots))}/>
          }
        </svg>
        {example.title}
      </button>
    }
  </div>
}

fn open(example: Example) {
  pen.put_away()
  editor.open(example.diagram())
  if example is :tangle {
    editor.set_rope(Rope { ..editor.rope, is_solid: true })
    toasts.show(
      "This is the unknot, and the rope is now solid. Can you drag it free?",
      duration: 8s,
    )
  }
}

// At a thumbnail's size, the breaks have to be wider to be seen.
fn shortened(spots: [Vector]) -> [Vector] {
  if spots.first() == spots.last() or spots.size < 12 { spots } else { spots[5..spots.size - 5] }
}
