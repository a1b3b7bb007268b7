// Knows whose song is open and when to save it, keeps the song and the rhythm in this browser, and
// passes the song to others in a link. Its `open` functions don't record for Undo, or play.
import browser
import json
import router
import widgets/toasts
import ./editing
import ./rules/draft { Draft, empty_draft }
import ./rules/song { Song }
import ./rules/song_code { decode, encode }
import ./rules/tunes
import ./studio

// Where the open song came from. A change makes any song the player's own, and no other is saved.
pub type Source = own | link | tune
pub data OpenSong { song: Song, source: Source }

var source: Source = if linked_song() is none { :own } else { :link }

// The last song of the player's own that was open here.
var own_song: Song? = if @source == :own { opening_song() } else { none }

// The player's song, while the browser won't save it.
var unsaved: Song? = none

// Whether the player has been told that saving the rhythm is failing.
var has_warned_of_draft = false

pub live open_song = OpenSong { song: studio.song, source: @source }

pub fn opening_song() -> Song { linked_song() else saved_song() else tunes.lantern_walk }

fn linked_song() -> Song? { decode(try router.query("song")) }

fn saved_song() -> Song? { decode(try Storage.get(:local, "song")) }

task report_damaged_link {
  if router.query("song") is not none and linked_song() is none {
    toasts.show(
      "That link is damaged, so its song couldn't be opened.",
      kind: :error,
      duration: 10s,
    )
  }
}

// The song becomes the player's own.
pub fn open_and_save(song: Song) {
  was_open = copy @open_song
  studio.set_song(song)
  @source = :own
  @own_song = song

  // After a link, a tune or a change in another tab, Undo wouldn't save the replaced song again.
  if save_song(song) is some(replaced) and was_open != OpenSong { song: replaced, source: :own } {
    offer_back(replaced)
  }
}

pub fn open_without_saving(other: OpenSong) {
  claim never uses Storage.set

  studio.set_song(other.song)
  @source = other.source
  update_address()
}

// This is for Undo and Redo. Another tab may have saved a song since, and just coming back from a
// tune mustn't replace it.
pub fn open_and_save_if_own(other: OpenSong, was_listening: Bool) {
  is_only_coming_back = was_listening and other.song == @own_song
  if other.source == :own and not is_only_coming_back {
    open_and_save(other.song)
  } else {
    open_without_saving(other)
  }
}

action offer_back(replaced: Song) {
  overlap if running

  if await toasts.show_with_button(
    "This song has replaced the one that was saved in this browser.",
    "Bring it back",
    duration: 0s,
  ) {
    editing.record_save_and_play(replaced)
  }
}

// Returns the other song that this one has replaced, if any.
pub fn save_song(song: Song) -> Song? {
  replaced = saved_song()
  is_saved = Storage.set(:local, "song", encode(song))
  if not is_saved and @unsaved is none { warn_unsaved() }
  @unsaved = if is_saved { none } else { song }
  update_address()
  if not is_saved or replaced == song { none } else { replaced }
}

// A reload opens any song that's in the address. That should be a link's, while it's open and
// unchanged, or else the player's own if there's nowhere else to keep it.
fn update_address() {
  if @source == :link {
    show_in_address(studio.song)
  } else if @unsaved is some(unsaved) {
    show_in_address(unsaved)
  } else if router.query("song") is not none {
    router.replace("?")
  }
}

fn warn_unsaved() {
  toasts.show(
    "This browser wouldn't save your song. Copy its link to keep it.",
    kind: :warning,
    duration: 10s,
  )
}

pub fn opening_draft() -> Draft { saved_draft() else empty_draft }

fn saved_draft() -> Draft? { json.try_decode<Draft>(try Storage.get(:local, "rhythm")) }

pub fn save_draft(draft: Draft) {
  // Entering a rhythm never replaces the saved song.
  claim before Storage.set(_, key, _) { key == "rhythm" }

  is_saved = Storage.set(:local, "rhythm", json.encode(draft))
  if not is_saved and not @has_warned_of_draft {
    toasts.show("This browser wouldn't save your rhythm.", kind: :warning, duration: 10s)
  }

  @has_warned_of_draft = not is_saved
}

pub action copy_link(song: Song) {
  skip if running

  if await Clipboard.write(
    "{window.location.origin}{window.location.pathname}?song={encode(song)}"
  ) {
    toasts.show("Copied a link to this song.", kind: :success)
  } else {
    show_in_address(song)
    toasts.show("This browser wouldn't copy the link. You can copy it from the address bar.")
  }
}

fn show_in_address(song: Song) { router.replace("?song={encode(song)}") }
