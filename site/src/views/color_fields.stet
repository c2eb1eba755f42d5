import ../drawing/scheme { Refusal }
import ../knot/coloring { Color }
import ../painting

// Text that has been typed in a field, and hasn't taken effect.
data Typed { color: Color, text: Text, refusal: Refusal? = none }

table ordinal(color: Color) -> Str {
  :blue => "First"
  :red  => "Second"
  :gold => "Third"
}

pub view ColorFields() {
  var typed: Typed? = none
  live refused: Color? = if @typed?.refusal is none { none } else { @typed?.color }

  fn text_in(color: Color) -> Text {
    if @typed is some(typed) and typed.color == color { return typed.text }
    "#{painting.scheme.hex(color)}"
  }

  fn apply(color: Color) {
    entry = @typed else return
    if entry.color != color { return }
    painting.choose(color, scheme.parse(entry.text)) catch refusal {
      @typed = Typed { ..entry, refusal }
      return
    }

    @typed = none
  }

  fn reset() {
    painting.reset()
    @typed = none
  }

  <section class="color-fields" aria-labelledby="colors-title">
    <h2 id="colors-title">"Colors"</h2>
    <p id="colors-note">
      <span role="status">
        if @typed is some(typed) and typed.refusal is some(refusal) {
          <strong>
            "{ordinal(typed.color)} color is still #{painting.scheme.hex(typed.color)}. "
          </strong>
          {reason(refusal)}
        }
      </span>
      if @refused is none {
        <span class="muted">
          "Six hex digits each, for every drawing in this browser and for its SVG and TikZ."
        </span>
      }
    </p>
    <div class="fields">
      for color in Color.all {
        <label>
          <span class="sample {color.name}" class.outlined={painting.is_faint(color)}></span>
          <input
            aria-label="{ordinal(color)} color"
            spellcheck="false"
            autocapitalize="off"
            autocomplete="off"
            enterkeyhint="done"
            aria-describedby="colors-note"
            aria-invalid={@refused == color}
            value={text_in(color)}
            on.input={@typed = Typed { color, text: value }}
            on.keydown.enter={apply(color)}
            on.blur={apply(color)}
          />
        </label>
      }
    </div>
    <button class="small" on.click={reset()}>"Reset colors"</button>
  </section>
}

fn reason(refusal: Refusal) -> Text {
  match refusal {
    :empty => "The field is empty. Give six hex digits, as in #7B3294."
    :not_hex => "A value is six hex digits, 0 to 9 or A to F, as in #7B3294."
    :looks_like(other, theme) => {
      place = if theme is :dark { " in the dark theme" } else { "" }
      "That looks like the {ordinal(other).lower_ascii()} color{place}."
    }
  }
}
