// The player's changes to the song, and their choice of another. Each is recorded for Undo, and the
// names of the last few functions say which also save the song or start the music.
import ./build_tempo
import ./keeping { OpenSong }
import ./rules/band { Instrument, Part, Trigger }
import ./rules/chain { Chain }
import ./rules/cycle { with_longest_loop }
import ./rules/group { Headcount, Person, group_count }
import ./rules/song { Scale, Song, Tempo }
import ./studio
import ./undoing { SongChange }

pub fn toggle_squeeze(person: Person) { change_chain(studio.chain.with_squeeze_toggled(person)) }

pub fn toggle_string(person: Person) { change_chain(studio.chain.with_string_toggled(person)) }

pub fn add_people(count: Int) {
  size = Headcount.of(studio.chain.size + count) else return
  change_chain(studio.chain.resized(size))
}

pub fn tie_longest_loop() {
  change_chain(with_longest_loop(studio.chain, Random.below(group_count(studio.chain.size))))
}

// The player changes the chain that they can see, so that becomes the song's start, and no squeeze
// jumps to another place.
fn change_chain(chain: Chain) {
  record_and_save(Song { ..studio.song, chain })
  studio.rewind_without_a_break()
}

pub fn toggle_watched(instrument: Instrument, person: Person) {
  change_part(instrument, part => part.watched = part.watched.toggled(person))
}

pub fn toggle_muted(instrument: Instrument) {
  change_part(instrument, part => part.is_muted = not part.is_muted)
}

pub fn set_trigger(instrument: Instrument, trigger: Trigger) {
  change_part(instrument, part => part.trigger = trigger)
}

fn change_part(instrument: Instrument, change: fn(edit Part)) {
  var band = studio.song.band
  change(edit band[Int(instrument)])
  record_and_save(Song { ..studio.song, band })
}

pub fn set_scale(scale: Scale) { record_and_save(Song { ..studio.song, scale }) }

// A slider passes through many values, and one Undo takes them all back.
pub fn set_tempo(tempo: Tempo) {
  if tempo == studio.song.tempo { return }
  record_and_save(Song { ..studio.song, tempo }, by: :slide)
  build_tempo.note_slide(tempo)
}

fn record_and_save(changed: Song, by: SongChange = :press) {
  if changed == studio.song { return }
  undoing.record(:song(by))
  keeping.open_and_save(changed)
}

// This is for a song that the player has built or asked to have back. That makes it their own, even
// if a link or a tune has it open already.
pub fn record_save_and_play(song: Song) {
  if song != studio.song { undoing.record(:song(:press)) }
  if keeping.open_song != OpenSong { song, source: :own } { keeping.open_and_save(song) }
  play_from_start()
}

// This is for a tune or a surprise, which isn't the player's own until they change it.
pub fn record_and_play(tune: Song) {
  claim never uses Storage.set

  if tune != studio.song { undoing.record(:song(:listening)) }
  keeping.open_without_saving(OpenSong { song: tune, source: :tune })
  play_from_start()
}

fn play_from_start() {
  build_tempo.note_new_song()
  studio.rewind()
  studio.play()
}
