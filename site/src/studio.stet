// The song that's open, and the playing of it.
import widgets/toasts
import ./keeping { Source }
import ./rules/band { Instrument, Part, Trigger, notes_for }
import ./rules/beat_number { BeatNumber, last_beat_number }
import ./rules/chain { Chain }
import ./rules/cycle { with_longest_loop }
import ./rules/group { Headcount, Person, group_count }
import ./rules/metronome { Metronome }
import ./rules/passage { End }
import ./rules/performance { Performance }
import ./rules/song { Scale, Song, Tempo }
import ./sound/speaker { Speaker }
import ./undoing { SongChange }

const longest_wait_for_sound = 3s

// What Undo has to put back.
pub data Entry { song: Song, source: Source }

var performance = Performance(keeping.opening_song())
var source = keeping.opening_source()
pub var is_playing = false

// The last song of the player's own that was open here.
var own_song: Song? = if @source == :own { @performance.song } else { none }

// Whether the beat that's showing has still to be sounded.
var is_cued = true
var jump_count = 0

// Where the player last put the tempo's slider, since a song was opened.
var slid_to: Tempo? = none

pub live song = @performance.song
pub live entry = Entry { song: @song, source: @source }
pub live playhead = @performance.playhead
pub live beat_number = @playhead.beat + 1
pub live cycle = @performance.cycle
pub live passage = @performance.passage
pub live start = @song.chain
pub live chain = @playhead.now
pub live notes = notes_for(@song.band, @chain)
pub live is_tempo_chosen = @slid_to == @song.tempo

task keep_time {
  run while @is_playing
  restart on @jump_count

  await wait_for_sound()
  started = Clock.monotonic()
  var metronome = Metronome()
  loop {
    delay = metronome.tick(Clock.monotonic() - started, 1m / @song.tempo)
    if not @is_cued { @performance.advance() }

    // Beats that were kept until the sound woke would all come out at once.
    if Speaker.is_asleep() { @is_cued = false } else { sound_beat(delay) }
    await sleep(started + metronome.due - Clock.monotonic())
  }
}

// A rhythm's first steps would be lost if it began before the sound did. But the sound may never
// come, and the stage is still worth watching.
fn wait_for_sound() {
  deadline = Clock.monotonic() + longest_wait_for_sound
  while Speaker.is_asleep() and Clock.monotonic() < deadline { await sleep(10ms) }
}

fn sound_beat(delay: Duration) {
  @is_cued = false
  for note in @notes {
    Speaker.strike(note.instrument, @song.scale.semitones(note.degree), delay)
  }
}

pub fn play() {
  Speaker.wake()
  @is_playing = true
}

pub fn pause() { @is_playing = false }

pub fn toggle_playing() {
  if @is_playing { pause() } else { play() }
}

pub fn step() {
  pause()
  Speaker.wake()
  @performance.advance()
  sound_beat(0s)
}

pub fn rewind() {
  @performance.rewind()
  cue()
}

pub fn go_to(wanted: BeatNumber?) {
  claim never uses Storage.set

  number = wanted else return refuse_number()
  Speaker.wake()
  @performance.go_to(number)
  if not @is_playing { sound_beat(0s) }
  cue()
}

// Has the music begin afresh with the beat that's showing, now or when it's next played.
fn cue() {
  @is_cued = true
  @jump_count += 1
}

pub fn move_end(end: End, wanted: BeatNumber?) {
  claim never uses Storage.set

  number = wanted else return refuse_number()
  @performance.move_end(end, number)
}

fn refuse_number() {
  toasts.show(
    "A beat has to be a whole number from 1 to {last_beat_number.with_commas()}.",
    kind: :error,
  )
}

// Plays a tune or a surprise, which isn't the player's own until they change it.
pub fn listen_to(tune: Song) {
  claim never uses Storage.set

  if tune != @song { undoing.record(:song(:listening)) }
  show(Entry { song: tune, source: :tune })
  play_from_start()
}

// Plays a song that the player has built or asked to have back. That makes it their own, even if a
// link or a tune has it open already.
pub fn open(other: Song) {
  if other == @song and @source != :own { adopt(other) } else { change_to(other) }
  play_from_start()
}

fn play_from_start() {
  @slid_to = none
  rewind()
  play()
}

pub fn toggle_squeeze(person: Person) { go_on_from(@chain.with_squeeze_toggled(person)) }

pub fn toggle_string(person: Person) { go_on_from(@chain.with_string_toggled(person)) }

pub fn add_people(count: Int) {
  if Headcount.of(@chain.size + count) is some(size) { go_on_from(@chain.resized(size)) }
}

pub fn tie_longest_loop() {
  go_on_from(with_longest_loop(@chain, Random.below(group_count(@chain.size))))
}

// The player changes the chain that they can see, so that becomes the song's start, and no squeeze
// jumps to another place.
fn go_on_from(changed: Chain) {
  change_to(Song { ..@song, chain: changed })
  @performance.rewind()
  if not @is_playing { @is_cued = true }
}

pub fn toggle_watched(instrument: Instrument, person: Person) {
  change_part(instrument, part => part.watched = part.watched.toggled(person))
}

pub fn toggle_muted(instrument: Instrument) {
  change_part(instrument, part => part.is_muted = not part.is_muted)
}

pub fn set_trigger(instrument: Instrument, trigger: Trigger) {
  change_part(instrument, part => part.trigger = trigger)
}

fn change_part(instrument: Instrument, change: fn(edit Part)) {
  var band = @song.band
  change(edit band[Int(instrument)])
  change_to(Song { ..@song, band })
}

pub fn set_scale(scale: Scale) { change_to(Song { ..@song, scale }) }

// A slider passes through many values, and one Undo takes them all back.
pub fn set_tempo(tempo: Tempo) {
  if tempo == @song.tempo { return }
  undoing.record(:song(:slide))
  adopt(Song { ..@song, tempo })
  @slid_to = tempo
}

fn change_to(changed: Song) {
  if changed == @song { return }
  undoing.record(:song(:press))
  adopt(changed)
}

// Opens a song as the player's own, and saves it.
fn adopt(changed: Song) {
  was_open = copy @entry
  @performance.set_song(changed)
  @source = :own
  @own_song = changed

  // After a link, a tune or a change in another tab, Undo wouldn't save the replaced song again.
  if keeping.save(changed) is some(replaced)
      and was_open != Entry { song: replaced, source: :own } {
    offer_back(replaced)
  }
}

// Opens a song, and leaves the saved one alone.
fn show(shown: Entry) {
  claim never uses Storage.set

  @performance.set_song(shown.song)
  @source = shown.source
  keeping.update_address(shown.song, shown.source)
}

action offer_back(replaced: Song) {
  overlap if running

  if await toasts.show_with_button(
    "This song has replaced the one that was saved in this browser.",
    "Bring it back",
    duration: 0s,
  ) {
    open(replaced)
  }
}

// Puts back a song for Undo or Redo.
pub fn restore(restored: Entry, across: SongChange) {
  is_another_chain = restored.song.chain != @song.chain

  // Another tab may have saved a song since, and just coming back from a tune mustn't replace it.
  has_only_listened = across == :listening and restored.song == @own_song
  if restored.source != :own or has_only_listened { show(restored) } else { adopt(restored.song) }
  if is_another_chain { rewind() }
}
