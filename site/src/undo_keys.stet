// The browser has an undo of its own, which goes to whichever field was last typed in and takes
// back a part of that typing. The sheet's Undo and Redo take its place, except in a dialog.
import browser
import page
import widgets/shortcuts
import ./desk

// `shortcuts.Listener` won't do here, since it leaves these keys to a text field.
pub fn on_key(event: KeyEvent) {
  if is_dialog_open() { return }
  match shortcuts.keys_of(event) else "" {
    "mod+z" => desk.step_back()
    "mod+shift+z" => desk.step_forward()
    "mod+y" if event.ctrl => desk.step_forward()
    else => return
  }

  event.prevent_default()
}

// The browser's menus reach its undo with no key.
pub fn before_input(handle: EventHandle) {
  event = browser.event_of(handle)?.as<InputEvent>() else return
  if event.input_type is not ("historyUndo" | "historyRedo") { return }
  if event.target_element?.closest("dialog") is not none { return }
  event.prevent_default()
  if is_dialog_open() { return }
  if event.input_type == "historyUndo" { desk.step_back() } else { desk.step_forward() }
}

fn is_dialog_open() -> Bool { page.exists("dialog[open]") }
