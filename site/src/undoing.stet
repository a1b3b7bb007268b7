// One history for the song and the rhythm, in the order that they were changed.
import extra/undo
import ./keeping { OpenSong }
import ./studio
import ./tapping

// Every move of the slider in a row is part of one change, and so is every tap of a run.
pub type Change = song(SongChange) | rhythm(RhythmChange)
pub type SongChange = press | slide | listening
pub type RhythmChange = press | run(began_ms: F64)

// `reached_by` is the change that led here, which says whether Undo takes back the song or the
// rhythm. It never takes back both, since a build can give the rhythm a tempo that has to stay.
data Snapshot { song: OpenSong, rhythm: tapping.Entry, reached_by: Change? }

// No change is ever forgotten, since it may have replaced the rhythm that the player wants.
var history = undo.History<Snapshot>.new(max_steps: Size.largest())
var reached_by: Change? = none

// Whether the latest change is still one that more can be added to.
var is_under_way = false

pub live can_undo = @history.can_undo()
pub live can_redo = @history.can_redo()

// Call this just before the change is made.
pub fn record(change: Change) {
  if @is_under_way and @reached_by == change { return }
  @history.record(snapshot())
  @reached_by = change
  @is_under_way = change is :song(:slide) | :rhythm(:run(_))
}

pub fn undo_change() {
  var earlier = snapshot()
  if @history.undo(edit earlier) { restore(earlier, across: @reached_by) }
}

pub fn redo_change() {
  var later = snapshot()
  if @history.redo(edit later) { restore(later, across: later.reached_by) }
}

fn snapshot() -> Snapshot {
  Snapshot { song: keeping.open_song, rhythm: tapping.entry, reached_by: @reached_by }
}

fn restore(other: Snapshot, across: Change?) {
  match across else panic("a change lies between any two snapshots") {
    :song(change) => restore_song(other.song, across: change)
    :rhythm(_) => tapping.restore(other.rhythm)
  }

  @reached_by = other.reached_by
  @is_under_way = false
}

fn restore_song(other: OpenSong, across: SongChange) {
  is_another_chain = other.song.chain != studio.start
  keeping.open_and_save_if_own(other, was_listening: across == :listening)
  if is_another_chain { studio.rewind() }
}
