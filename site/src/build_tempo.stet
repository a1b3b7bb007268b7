// Which tempo a build takes. The rest of the page only says what the player has done.
import ./keeping
import ./rules/song { Tempo }
import ./studio

// Whether the rhythm has been given a tempo since it was last built. One that comes back after a
// reload counts, and Undo puts this back along with the rhythm.
pub var is_rhythm_fresh = keeping.opening_draft().tempo is not none

// Where the player last put the slider, since a song was last built, picked or brought back.
var slid_to: Tempo? = none

pub data Choice { for_song: Tempo, for_rhythm: Tempo? }

// A build takes the rhythm's own tempo, or leaves the song's if the rhythm has none. But building
// again shouldn't change back a tempo that the player has just chosen with the slider, so that
// becomes the rhythm's own.
pub fn choose(own: Tempo?) -> Choice {
  does_slider_win = @slid_to == studio.song.tempo and not @is_rhythm_fresh
  for_rhythm = if does_slider_win { some(studio.song.tempo) } else { own }
  @is_rhythm_fresh = false
  Choice { for_song: for_rhythm else studio.song.tempo, for_rhythm }
}

// The player has tapped, or entered a rhythm that comes with a tempo.
pub fn note_fresh_rhythm() { @is_rhythm_fresh = true }

pub fn note_restored_rhythm(was_fresh: Bool) { @is_rhythm_fresh = was_fresh }

pub fn note_slide(tempo: Tempo) { @slid_to = tempo }

pub fn note_new_song() { @slid_to = none }
