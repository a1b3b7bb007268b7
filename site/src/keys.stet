// The keyboard's shortcuts.
import widgets/shortcuts { Command }
import ./studio
import ./tapping
import ./undoing

pub type Shortcut = play | step | rewind | tap | undo | redo

pub const commands: List<Command<Shortcut>> = [
  Command { id: :play, label: "Play or pause", keys: "p" },
  Command { id: :step, label: "One beat", keys: "b" },
  Command { id: :rewind, label: "Rewind", keys: "r" },
  Command { id: :tap, label: "Tap a rhythm", keys: "t" },
  Command { id: :undo, label: "Undo", keys: "mod+z" },
  Command { id: :redo, label: "Redo", keys: "mod+shift+z" },
]

var listener = shortcuts.Listener()

pub fn press(key: KeyEvent) {
  // A field for a number keeps its keys, or a slip in typing could change the song or the rhythm.
  if key.selection is not none { return }

  // The other "text fields" are drop-downs, where a stray letter would change the choice.
  if key.in_text_field and is_typed(key) { key.prevent_default() }
  shortcut = @listener.press(KeyEvent { ..key, in_text_field: false }, commands) else return
  if key.repeat and shortcut is :play | :rewind | :tap { return }
  match shortcut {
    :play => studio.toggle_playing()
    :step => studio.step()
    :rewind => studio.rewind()
    :tap => tapping.tap(key.time_stamp)
    :undo => undoing.undo_change()
    :redo => undoing.redo_change()
  }
}

// Space is left out, since it opens a drop-down.
fn is_typed(key: KeyEvent) -> Bool {
  key.key.char_count() == 1 and key.key != " " and not (key.ctrl or key.alt or key.meta)
}
