// One list of commands serves the buttons, the keys and the help.
import widgets/shortcuts
import ./pen
import ./drawing/reshape { Rope }
import ./editor

pub table Command | label: Str                      | keys: Str {
  undo            | "Undo"                          | "mod+z"
  redo            | "Redo"                          | "mod+shift+z"
  draw            | "Draw a new knot"               | "d"
  switch_side     | "Switch between over and under" | "u"
  solid           | "Solid rope"                    | "s"
  mirror          | "Flip every crossing"           | "m"
  alternate       | "Make it alternate"             | "a"
  reverse         | "Reverse the direction"         | "r"
  renumber        | "Renumber in travel order"      | "n"
  start_here      | "Start at this point"           | "h"
  add_point       | "Add a point after this one"    | "i"
  remove_point    | "Remove this point"             | "delete"
  cancel          | "Cancel a drag or a stroke"     | "escape"
}

pub live all_shortcuts =
  Command.all.map(id => shortcuts.Command { id, label: id.label, keys: id.keys })

var listener = shortcuts.Listener()

pub fn press(event: KeyEvent) {
  // The key that a Mac calls Delete is Backspace.
  backspace = shortcuts.Command { id: Command.remove_point, label: "", keys: "backspace" }
  command = @listener.press(event, @all_shortcuts + [backspace]) else return
  if not event.repeat or repeats(command) { run(command) }
}

// A key that's held down makes one edit, however often it repeats.
fn repeats(command: Command) -> Bool { command is :undo | :redo | :draw | :switch_side | :solid }

pub fn is_enabled(command: Command) -> Bool {
  match command {
    :undo => editor.history.can_undo()
    :redo => editor.history.can_redo()
    :start_here | :add_point | :remove_point => editor.selected is not none
    else => true
  }
}

pub fn run(command: Command) {
  match command {
    :undo => editor.undo()
    :redo => editor.redo()
    :draw => if pen.is_out { pen.put_away() } else { pen.take_out() }
    :switch_side => editor.set_rope(Rope { ..editor.rope, goes_over: not editor.rope.goes_over })
    :solid => editor.set_rope(Rope { ..editor.rope, is_solid: not editor.rope.is_solid })
    :mirror => editor.change_to(editor.diagram.mirrored())
    :alternate => editor.change_to(editor.diagram.alternating())
    :reverse => editor.change_to(reshape.reversed(editor.diagram))
    :renumber => editor.change_to(editor.diagram.renumbered())
    :start_here =>
      editor.change_to(reshape.starting_at(editor.diagram, editor.selected else return))
    :add_point =>
      editor.add_point(editor.diagram.curve.at_parameter(F64(editor.selected else return) + 0.5))
    :remove_point => editor.remove_point(editor.selected else return)
    :cancel => {
      pen.put_away()
      editor.cancel_drag()
      editor.select(none)
    }
  }
}
