import ../drawing/diagram { Diagram }
import ../drawing/figure { arcs_of, svg_points }
import ../geometry/sheet
import ../geometry/vector { Vector }

pub view Thumbnail(diagram: Diagram) {
  <svg viewBox="0 0 {sheet.width} {sheet.height}" aria-hidden="true">
    for index, arc in arcs_of(diagram, none) key index {
      <polyline points={svg_points(shortened(arc.spots))}/>
    }
  </svg>
}

// At a thumbnail's size, the breaks have to be wider to be seen.
fn shortened(spots: [Vector]) -> [Vector] {
  if spots.first() == spots.last() or spots.size < 12 { spots } else { spots[5..spots.size - 5] }
}
