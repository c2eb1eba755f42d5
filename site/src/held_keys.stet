// What a key does while it's held down. The rule is that it makes one edit, however often it
// repeats. Most keys keep to that by ignoring their repeats. The arrow keys go on moving a point,
// and `editor.nudge` adds those motions to the edit that the press began.

// What a key is for, and whether each repeat does that again. Holding Undo or Redo is the way to go
// many steps. A switch only changes a setting, so its repeats make no edits.
pub table Effect | repeats: Bool {
  edits          | false
  cancels        | false
  steps          | true
  switches       | true
}

pub fn should_act(effect: Effect, event: KeyEvent) -> Bool { effect.repeats or not event.repeat }

// For Enter on a real button. The browser clicks that again at each repeat, and a click doesn't say
// whether it's one, so it has to be stopped here. Space needs nothing, as it clicks on release.
pub fn guard_button(effect: Effect, event: KeyEvent) {
  if not should_act(effect, event) { event.prevent_default() }
}
