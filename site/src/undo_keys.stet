// Ctrl+Z is the Undo of the part of the page that has the focus. The browser's own Undo would take
// back the last key in any field, and the page would take that for new typing.
import json { Json }
import widgets/shortcuts
import ./saved_part { saved_part }

// For a part's `on.keydown`.
pub fn press<T: Json + Copy + Owned + Equal, Place: Copy + Owned + Equal>(
  event: KeyEvent,
  part: saved_part<T, Place>,
) {
  match shortcuts.keys_of(event) else return {
    "mod+z" => part.undo()
    "mod+shift+z" | "mod+y" => part.redo()
    else => return
  }

  event.prevent_default()
}

// For the `on.beforeinput` round all the fields. It stops the browser's menus as well as its keys.
pub fn refuse_browser_undo(event: TextEvent) {
  if event.input_type is "historyUndo" | "historyRedo" { event.prevent_default() }
}
