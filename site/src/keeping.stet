// Keeps the song in this browser, and passes it to others in a link.
import browser
import router
import widgets/toasts
import ./rules/song { Song }
import ./rules/song_code { decode, encode }
import ./rules/tunes

pub fn opening_song() -> Song { linked_song() else saved_song() else tunes.lantern_walk }

fn linked_song() -> Song? { decode(try router.query("song")) }

fn saved_song() -> Song? { decode(try Storage.get(:local, "song")) }

task report_damaged_link {
  if router.query("song") is not none and linked_song() is none {
    toasts.show(
      "That link is damaged, so its song couldn't be opened.",
      kind: :error,
      duration: 10s,
    )
  }
}

// Only a change is saved, so just listening to a friend's link doesn't replace one's own song.
pub fn save(song: Song) {
  if not Storage.set(:local, "song", encode(song)) {
    // With no storage, the address can still carry the song through a reload.
    show_in_address(song)
  } else if router.query("song") is not none {
    // Otherwise a reload would bring back the link's song.
    router.replace("?")
  }
}

pub action copy_link(song: Song) {
  skip if running

  if await Clipboard.write(
    "{window.location.origin}{window.location.pathname}?song={encode(song)}"
  ) {
    toasts.show("Copied a link to this song.", kind: :success)
  } else {
    show_in_address(song)
    toasts.show("This browser wouldn't copy the link. You can copy it from the address bar.")
  }
}

fn show_in_address(song: Song) { router.replace("?song={encode(song)}") }
