// One list of commands serves the buttons, the keys and the help.
import widgets/shortcuts
import ./pen
import ./drawing/reshape { Rope }
import ./editor
import ./held_keys { Effect }

pub table Command | label: Str                      | keys: Str     | effect: Effect {
  undo            | "Undo"                          | "mod+z"       | :steps
  redo            | "Redo"                          | "mod+shift+z" | :steps
  draw            | "Draw a new knot"               | "d"           | :switches
  switch_side     | "Switch between over and under" | "u"           | :switches
  solid           | "Solid rope"                    | "s"           | :switches
  mirror          | "Flip every crossing"           | "m"           | :edits
  alternate       | "Make it alternate"             | "a"           | :edits
  reverse         | "Reverse the direction"         | "r"           | :edits
  renumber        | "Renumber in travel order"      | "n"           | :edits
  start_here      | "Start at this point"           | "h"           | :edits
  add_point       | "Add a point after this one"    | "i"           | :edits
  remove_point    | "Remove this point"             | "delete"      | :edits
  cancel          | "Cancel a drag or a stroke"     | "escape"      | :cancels
}

fn Command.shortcut(self, keys: Str) -> shortcuts.Command<Command> {
  shortcuts.Command { id: self, label: @label, keys }
}

// The help lists one shortcut for each command.
pub const listed_shortcuts = Command.all.map(command => command.shortcut(command.keys))

// The key that a Mac calls Delete is Backspace, so that works too.
const all_shortcuts = listed_shortcuts + [Command.remove_point.shortcut("backspace")]

var listener = shortcuts.Listener()

pub fn press(event: KeyEvent) {
  command = @listener.press(event, all_shortcuts) else return
  if held_keys.should_act(command.effect, event) { run(command) }
}

pub fn is_enabled(command: Command) -> Bool {
  match command {
    :undo => editor.history.can_undo()
    :redo => editor.history.can_redo()
    :start_here | :add_point | :remove_point => editor.selected is not none
    else => true
  }
}

pub fn run(command: Command) {
  match command {
    :undo => editor.undo()
    :redo => editor.redo()
    :draw => if pen.is_out { pen.put_away() } else { pen.take_out() }
    :switch_side => editor.set_rope(Rope { ..editor.rope, goes_over: not editor.rope.goes_over })
    :solid => editor.set_rope(Rope { ..editor.rope, is_solid: not editor.rope.is_solid })
    :mirror => editor.change_to(editor.diagram.mirrored())
    :alternate => editor.change_to(editor.diagram.alternating())
    :reverse => editor.change_to(reshape.reversed(editor.diagram))
    :renumber => editor.change_to(editor.diagram.renumbered())
    :start_here =>
      editor.change_to(reshape.starting_at(editor.diagram, editor.selected else return))
    :add_point =>
      editor.add_point(editor.diagram.curve.at_parameter(F64(editor.selected else return) + 0.5))
    :remove_point => editor.remove_point(editor.selected else return)
    :cancel => {
      pen.put_away()
      editor.cancel_drag()
      editor.select(none)
    }
  }
}
