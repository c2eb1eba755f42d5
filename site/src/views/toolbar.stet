import icons { Icon }
import widgets/floating
import widgets/menus
import widgets/shortcuts
import ../pen
import ../commands { Command }
import ../drawing/reshape { Rope }
import ../editor

pub view Toolbar() {
  <div class="toolbar">
    <button class="primary" data-tip={Command.draw.label} on.click={commands.run(:draw)}>
      if pen.is_out { <Icon name={icons.x}/>"Stop" } else { <Icon name={icons.pencil}/>"Draw" }
    </button>
    <div class="segmented" role="group" aria-label="Where a dragged strand goes">
      <Side goes_over={true}>"Pull over"</Side>
      <Side goes_over={false}>"Pull under"</Side>
    </div>
    <label data-tip="Stop a drag before the rope passes through itself">
      <input
        type="checkbox"
        role="switch"
        checked={editor.rope.is_solid}
        on.change={commands.run(:solid)}
      />
      {Command.solid.label}
    </label>
    <div class="edits">
      <EditMenu/>
      <IconButton command={:undo}><Icon name={icons.undo_2}/></IconButton>
      <IconButton command={:redo}><Icon name={icons.redo_2}/></IconButton>
    </div>
  </div>
}

view Side(goes_over: Bool, children: view()) {
  <button
    aria-pressed={editor.rope.goes_over == goes_over}
    on.click={editor.set_rope(Rope { ..editor.rope, goes_over })}
  >
    children()
  </button>
}

view EditMenu() {
  <menus.Menu class="ghost" placement={floating.Placement { align: :end }}>
    view label() { "Edit" <Icon name={icons.chevron_down}/> }
    <Items choices={[:mirror, :alternate, :reverse, :renumber]}/>
    <hr/>
    <Items choices={[:start_here, :add_point, :remove_point]}/>
  </menus.Menu>
}

view Items(choices: [Command]) {
  for command in choices {
    <menus.MenuItem
      disabled={not commands.is_enabled(command)}
      aria-keyshortcuts={command.keys}
      on.click={commands.run(command)}
    >
      {command.label}
      <span class="keys" aria-hidden="true"><shortcuts.KeyCaps keys={command.keys}/></span>
    </menus.MenuItem>
  }
}

view IconButton(command: Command, children: view()) {
  <button
    class="ghost icon"
    aria-label={command.label}
    data-tip={command.label}
    disabled={not commands.is_enabled(command)}
    on.click={commands.run(command)}
  >
    children()
  </button>
}
