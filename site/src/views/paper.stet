// The drawing itself.
import ../drawing/figure { svg_points }
import ../editor
import ../geometry/sheet

pub view Paper() {
  <div class="paper">
    <svg
      id="sheet"
      viewBox="0 0 {sheet.width} {sheet.height}"
      role="group"
      aria-label="Knot diagram"
    >
      <Rope/>
      <CrossingButtons/>
    </svg>
  </div>
}

view Rope() {
  <g class="rope" stroke-width={figure.rope_width}>
    for index, arc in editor.figure.arcs key index {
      <polyline class={arc.color?.name} points={svg_points(arc.spots)}/>
    }
  </g>
  <polygon class="arrow" points={svg_points(editor.figure.arrow)}/>
  for label in editor.figure.labels {
    <text class="label" x={label.spot.x} y={label.spot.y} aria-hidden="true">"{label.number}"</text>
  }
}

view CrossingButtons() {
  for crossing in editor.diagram.crossings.all {
    <circle
      class="crossing"
      cx={crossing.meeting.spot().x}
      cy={crossing.meeting.spot().y}
      r="18"
      role="button"
      tabindex="0"
      aria-label="Crossing {crossing.number}"
      on.click={editor.flip(crossing.number)}
      on.keydown.enter={editor.flip(crossing.number)}
      on.keydown.space.prevent={editor.flip(crossing.number)}
    />
  }
}
