// Keeps the song and the rhythm in this browser, and passes the song to others in a link.
import browser
import json
import router
import widgets/toasts
import ./rules/draft { Draft, empty_draft }
import ./rules/song { Song }
import ./rules/song_code { decode, encode }
import ./rules/tunes

// Where the open song came from. A change makes any song the player's own, and no other is saved.
pub type Source = own | link | tune

// The player's song, while the browser won't save it.
var unsaved: Song? = none

// Whether the player has been told that saving the rhythm is failing.
var has_warned_of_draft = false

pub fn opening_song() -> Song { linked_song() else saved_song() else tunes.lantern_walk }

pub fn opening_source() -> Source {
  if linked_song() is none { :own } else { :link }
}

fn linked_song() -> Song? { decode(try router.query("song")) }

fn saved_song() -> Song? { decode(try Storage.get(:local, "song")) }

task report_damaged_link {
  if router.query("song") is not none and linked_song() is none {
    toasts.show(
      "That link is damaged, so its song couldn't be opened.",
      kind: :error,
      duration: 10s,
    )
  }
}

// Returns the other song that this one has replaced, if any.
pub fn save(song: Song) -> Song? {
  replaced = saved_song()
  is_saved = Storage.set(:local, "song", encode(song))
  if not is_saved and @unsaved is none { warn_unsaved() }
  @unsaved = if is_saved { none } else { song }
  update_address(song, :own)
  if not is_saved or replaced == song { none } else { replaced }
}

// A reload opens any song that's in the address. That should be a link's, while it's open and
// unchanged, or else the player's own if there's nowhere else to keep it.
pub fn update_address(song: Song, source: Source) {
  if source == :link {
    show_in_address(song)
  } else if @unsaved is some(unsaved) {
    show_in_address(unsaved)
  } else if router.query("song") is not none {
    router.replace("?")
  }
}

fn warn_unsaved() {
  toasts.show(
    "This browser wouldn't save your song. Copy its link to keep it.",
    kind: :warning,
    duration: 10s,
  )
}

pub fn opening_draft() -> Draft { saved_draft() else empty_draft }

fn saved_draft() -> Draft? { json.try_decode<Draft>(try Storage.get(:local, "rhythm")) }

pub fn save_draft(draft: Draft) {
  // Entering a rhythm never replaces the saved song.
  claim before Storage.set(_, key, _) { key == "rhythm" }

  is_saved = Storage.set(:local, "rhythm", json.encode(draft))
  if not is_saved and not @has_warned_of_draft {
    toasts.show("This browser wouldn't save your rhythm.", kind: :warning, duration: 10s)
  }

  @has_warned_of_draft = not is_saved
}

pub action copy_link(song: Song) {
  skip if running

  if await Clipboard.write(
    "{window.location.origin}{window.location.pathname}?song={encode(song)}"
  ) {
    toasts.show("Copied a link to this song.", kind: :success)
  } else {
    show_in_address(song)
    toasts.show("This browser wouldn't copy the link. You can copy it from the address bar.")
  }
}

fn show_in_address(song: Song) { router.replace("?song={encode(song)}") }
