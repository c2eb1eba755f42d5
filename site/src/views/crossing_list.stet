import extra/data_table { column }
import ../editor
import ../held_keys
import ../knot/gauss { Code, Visits }
import ../painting

pub view CrossingList(code: Code) {
  // The rows are in travel order, so they can't be sorted.
  live columns = [
    column("number", "No.", sortable: false, width: 48),
    column("is_positive", "Sign", sortable: false, width: 48),
    column("first_pass", "First pass", sortable: false, width: 76, has_data: false),
    column("colors", "Colors", sortable: false, width: 60, has_data: false),
    data_table.Column { ..data_table.actions_column("Flip"), width: 56 },
  ]
  live table =
    data_table.table(code.visits(), visits => "{visits.number}", @columns, is_paged: false)

  <section>
    <h2>"Crossings, in travel order"</h2>
    <data_table.Table
      table={@table}
      label="Crossings"
      class="crossing-list"
      cards={false}
      empty="None yet. Pull the rope across itself."
    >
      view row(index, row) {
        <data_table.TableRow
          table={@table}
          index={index}
          row={row}
          cell={Cell}
          class.lit={editor.highlighted == row.record.number}
          on.pointerenter={editor.highlight(row.record.number)}
          on.pointerleave={editor.highlight(none)}
        />
      }
    </data_table.Table>
  </section>
}

view Cell(visits: Visits, field: Text) {
  match field {
    "number" => <strong>"{visits.number}"</strong>
    "is_positive" => if visits.is_positive { "+1" } else { "−1" }
    "first_pass" => if visits.over < visits.under { "over" } else { "under" }
    "colors" => <Swatches visits={visits}/>
    else => <button
      class="ghost small"
      aria-label="Flip {visits.number}"
      on.click={editor.flip(visits.number)}
      on.keydown.enter={held_keys.guard_button(:edits, event)}
    >
      "Flip"
    </button>
  }
}

view Swatches(visits: Visits) {
  if editor.reading.coloring is some(coloring) {
    colors = coloring.around(visits)
    <span
      class="swatches"
      role="img"
      aria-label={colors.map(color => painting.scheme.name(color)).join(", ")}
    >
      for index, color in colors key index {
        <span class={color.name} class.outlined={painting.is_faint(color)}></span>
      }
    </span>
  } else {
    <span class="muted">"–"</span>
  }
}
