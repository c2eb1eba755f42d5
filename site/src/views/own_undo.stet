// The browser has one Undo for all of a page's fields, which goes on from one to another. So that's
// turned off, and each field is given its own.
import browser
import extra/undo { History }
import widgets/shortcuts

type Request = undo | redo

// This also covers the browser's menus, while the focus is in no field.
task stop_browser_undo {
  document.on_beforeinput(input => if request_in(input.input_type) is not none {
    input.prevent_default()
  })

  await sleep(forever)
}

table request_in(input_type: Str) -> Request? {
  "historyUndo" => some(:undo)
  "historyRedo" => some(:redo)
  else          => none
}

fn kind_of(input: EventHandle) -> Text {
  browser.event_of(input)?.as<InputEvent>()?.input_type else ""
}

// This goes round the field that has this id and text.
pub view OwnUndo(id: Str, text: Str, on.restore: Text, children: view()) {
  var history = History<Text>.new()
  var before: Text = text

  // The kind of input that the latest step is made of, for as long as more of it can be added.
  var run: Text? = none

  fn step(request: Request) {
    @run = none
    var restored: Text = text
    has_step = if request is :undo {
      @history.undo(edit restored)
    } else {
      @history.redo(edit restored)
    }

    if not has_step { return }
    Window.place_caret(id, up_to_end_of_change(text, restored))
    on.restore(restored)
  }

  fn press(key: KeyEvent) {
    if key.ctrl or key.meta or key.key is "Enter" | "Home" | "End" or key.key.starts_with("Arrow") {
      @run = none
    }

    request: Request = match shortcuts.keys_of(key) else "" {
      "mod+z" => :undo
      "mod+shift+z" | "mod+y" => :redo
      else => return
    }

    key.prevent_default()
    step(request)
  }

  fn before_input(handle: EventHandle) {
    @before = text

    // The browser sends its Undo to the field that was typed in last, wherever the focus is.
    if request_in(kind_of(handle)) is some(request) and document.active_element?.id == id {
      step(request)
    }
  }

  fn after_input(handle: EventHandle) {
    if @run != kind_of(handle) { @history.record(@before) }
    @run = kind_of(handle)
  }

  <div
    style.display="contents"
    on.keydown={press(event)}
    on.beforeinput={before_input(event.handle)}
    on.input={after_input(event.handle)}
    on.pointerdown={@run = none}
    on.focusout={@run = none}
  >
    children()
  </div>
}

// `after`, less the ending that it shares with `before`.
fn up_to_end_of_change(before: Str, after: Str) -> Text {
  var shared = 0
  while shared < min(before.size, after.size)
      and before[before.size - 1 - shared] == after[after.size - 1 - shared] {
    shared += 1
  }

  after.first_bytes(after.size - shared)
}

expect up_to_end_of_change("4 2", "4 6 2") == "4 6"
expect up_to_end_of_change("4 6 2", "") == ""
