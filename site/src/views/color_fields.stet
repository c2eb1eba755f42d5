import ../drawing/scheme { Refusal }
import ../knot/coloring { Color }
import ../painting
import ./own_undo { OwnUndo }

// Text that has been typed in a field, and hasn't taken effect.
data Typed { color: Color, text: Text, refusal: Refusal? = none }

table ordinal(color: Color) -> Str {
  :blue => "First"
  :red  => "Second"
  :gold => "Third"
}

pub view ColorFields() {
  // Typing leaves only that field's text here. Undo adds to it, so as to leave the others alone.
  var typed: List<Typed> = []
  live refused = @typed.filter(entry => entry.refusal is not none)

  fn text_in(color: Color) -> Text {
    @typed.first_where(entry => entry.color == color)?.text else "#{painting.scheme.hex(color)}"
  }

  fn set_text(color: Color, text: Str) {
    @typed.retain(entry => entry.color != color)
    @typed.push(Typed { color, text })
  }

  fn apply(color: Color) {
    index = @typed.find_where(entry => entry.color == color) else return
    entry = @typed.remove(index)
    painting.choose(color, scheme.parse(entry.text)) catch refusal {
      @typed.push(Typed { ..entry, refusal })
    }
  }

  fn reset() {
    painting.reset()
    @typed = []
  }

  <section class="color-fields" aria-labelledby="colors-title">
    <h2 id="colors-title">"Colors"</h2>
    <p id="colors-note">
      <span role="status">
        if @refused.last() is some(entry) and entry.refusal is some(refusal) {
          <strong>
            "{ordinal(entry.color)} color is still #{painting.scheme.hex(entry.color)}. "
          </strong>
          {reason(refusal)}
        }
      </span>
      if @refused.is_empty() {
        <span class="muted">
          "Six hex digits each, for every drawing in this browser and for its SVG and TikZ."
        </span>
      }
    </p>
    <div class="fields">
      for color in Color.all {
        <OwnUndo id="color-{color.name}" text={text_in(color)} on.restore={set_text(color, value)}>
          <label>
            <span class="sample {color.name}" class.outlined={painting.is_faint(color)}></span>
            <input
              id="color-{color.name}"
              aria-label="{ordinal(color)} color"
              spellcheck="false"
              autocapitalize="off"
              autocomplete="off"
              enterkeyhint="done"
              aria-describedby="colors-note"
              aria-invalid={@refused.any(entry => entry.color == color)}
              value={text_in(color)}
              on.input={@typed = [Typed { color, text: value }]}
              on.keydown.enter={apply(color)}
              on.blur={apply(color)}
            />
          </label>
        </OwnUndo>
      }
    </div>
    <button class="small" on.click={reset()}>"Reset colors"</button>
  </section>
}

fn reason(refusal: Refusal) -> Text {
  match refusal {
    :empty => "The field is empty. Give six hex digits, as in #7B3294."
    :not_hex => "A value is six hex digits, 0 to 9 or A to F, as in #7B3294."
    :looks_like(other, theme) => {
      place = if theme is :dark { " in the dark theme" } else { "" }
      "That looks like the {ordinal(other).lower_ascii()} color{place}."
    }
  }
}
