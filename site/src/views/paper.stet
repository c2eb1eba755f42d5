// The drawing itself.
import ../drawing/figure { Arc, svg_points }
import ../editor
import ../geometry/sheet
import ../geometry/vector { Vector }
import ../held_keys
import ../painting
import ../pen
import ../pointer

pub view Paper() {
  <div class="paper">
    <svg
      id="sheet"
      viewBox="0 0 {sheet.width} {sheet.height}"
      role="group"
      aria-label="Knot diagram"
      tabindex="-1"
      class.drawing={pen.is_out}
      class.dragging={editor.is_dragging}
      on.keydown={steer(event)}
      on.pointerdown={pointer.press(event)}
      on.pointermove={pointer.move(event)}
      on.pointerup={pointer.lift(event)}
      on.pointercancel={pointer.cancel(event)}
    >
      if pen.is_out {
        <g opacity="0.1"><Rope/></g>
        <polyline class="ink" stroke-width={figure.rope_width} points={svg_points(pen.line)}/>
      } else {
        <FlawMarks/>
        <Rope/>
        <CrossingButtons/>
        <Handles/>
      }
    </svg>
  </div>
}

fn steer(event: KeyEvent) {
  if editor.selected is none or event.alt or event.ctrl or event.meta { return }
  direction = match event.key {
    "ArrowLeft" => Vector(-1.0, 0.0)
    "ArrowRight" => Vector(1.0, 0.0)
    "ArrowUp" => Vector(0.0, -1.0)
    "ArrowDown" => Vector(0.0, 1.0)
    else => return
  }

  event.prevent_default()
  editor.nudge(direction.times(if event.shift { 1.0 } else { 10.0 }), event.repeat)
}

fn is_faint(arc: Arc) -> Bool { arc.color is some(color) and painting.is_faint(color) }

view Rope() {
  <g class="rope" stroke-width={figure.rope_width}>
    for index, arc in editor.figure.arcs key index {
      if is_faint(arc) { <polyline class="outline" points={svg_points(arc.spots)}/> }
      <polyline class={arc.color?.name} points={svg_points(arc.spots)}/>
    }
  </g>
  <polygon class="arrow" points={svg_points(editor.figure.arrow)}/>
  for label in editor.figure.labels {
    spot = label.spot else continue
    <text class="label" x={spot.x} y={spot.y} aria-hidden="true">"{label.number}"</text>
  }
}

// The paper itself handles the pointer. These are for the keyboard, and for a screen reader, whose
// clicks have a count of 0.
view CrossingButtons() {
  for crossing in editor.diagram.crossings.all.sorted_by(it => it.number) {
    <circle
      class="crossing"
      class.lit={editor.highlighted == crossing.number}
      cx={crossing.meeting.spot().x}
      cy={crossing.meeting.spot().y}
      r="18"
      role="button"
      tabindex="0"
      aria-label="Crossing {crossing.number}"
      on.click={if event.click_count == 0 { editor.flip(crossing.number) }}
      on.pointerenter={editor.highlight(crossing.number)}
      on.pointerleave={editor.highlight(none)}
      on.keydown.enter={flip_by_key(crossing.number, event)}
      on.keydown.space.prevent={flip_by_key(crossing.number, event)}
    />
  }
}

// A circle isn't a real button, so the browser makes no click of Enter or Space.
fn flip_by_key(number: Int, event: KeyEvent) {
  if held_keys.should_act(:edits, event) { editor.flip(number) }
}

view Handles() {
  for index, point in editor.diagram.points key index {
    <circle
      class="handle"
      class.covering={index > 0 and covers_crossing(point.spot())}
      class.start={index == 0}
      class.selected={editor.selected == index}
      cx={point.x}
      cy={point.y}
      r="7"
      role="button"
      tabindex="0"
      aria-label="Point {index + 1}"
      autofocus={editor.selected == index}
      on.focus={editor.select(index)}
      on.keydown={editor.select(index)}
    />
  }
}

// A solid handle there would hide which strand is on top. The start stays solid all the same, since
// the code is read from it.
fn covers_crossing(spot: Vector) -> Bool {
  editor.diagram.crossings.all.any(crossing => crossing.meeting.spot().distance(spot) < 18.0)
}

view FlawMarks() {
  for index, flaw in editor.reading.flaws key index {
    <circle class="flaw" cx={flaw.spot.x} cy={flaw.spot.y} r="36"/>
  }
}
