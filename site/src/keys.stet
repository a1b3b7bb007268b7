// The keyboard's shortcuts.
import browser
import widgets/shortcuts { Command }
import ./studio
import ./tapping
import ./undoing

pub type Shortcut = play | step | rewind | tap | undo | redo

pub const commands: List<Command<Shortcut>> = [
  Command { id: :play, label: "Play or pause", keys: "p" },
  Command { id: :step, label: "One beat", keys: "b" },
  Command { id: :rewind, label: "Rewind", keys: "r" },
  Command { id: :tap, label: "Tap a rhythm", keys: "t" },
  Command { id: :undo, label: "Undo", keys: "mod+z" },
  Command { id: :redo, label: "Redo", keys: "mod+shift+z" },
]

var listener = shortcuts.Listener()

// While nothing has the focus, `press` is given a copy of a key's event, which has the time of the
// copying. On a busy page that's well after the press, so the original's time is kept here.
var pressed_ms: F64? = none

task time_presses {
  window.on_keydown(key => if key.is_trusted { @pressed_ms = key.time_stamp }, capture: true)
}

fn time_of(key: KeyEvent) -> F64 {
  // A page test times keys by a clock of its own, which the browser's events don't follow.
  if browser.event_of(key.handle)?.time_stamp != key.time_stamp { return key.time_stamp }
  @pressed_ms.take() else key.time_stamp
}

pub fn press(key: KeyEvent) {
  // A field for a number keeps its keys, or a slip in typing could change the song or the rhythm.
  if key.selection is not none { return }

  // The other "text fields" are drop-downs, where a stray letter would change the choice.
  if key.in_text_field and is_typed(key) { key.prevent_default() }
  shortcut = @listener.press(KeyEvent { ..key, in_text_field: false }, commands) else return
  if key.repeat and shortcut is :play | :rewind | :tap { return }
  match shortcut {
    :play => studio.toggle_playing()
    :step => studio.step()
    :rewind => studio.rewind()
    :tap => tapping.tap(time_of(key))
    :undo => undoing.undo_change()
    :redo => undoing.redo_change()
  }
}

// Space is left out, since it opens a drop-down.
fn is_typed(key: KeyEvent) -> Bool {
  key.key.char_count() == 1 and key.key != " " and not (key.ctrl or key.alt or key.meta)
}
