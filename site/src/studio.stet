// Plays the song that's open, and keeps its time. Nothing here saves a song or records it for Undo.
import widgets/toasts
import ./keeping
import ./rules/band { notes_for }
import ./rules/beat_number { BeatNumber, last_beat_number }
import ./rules/metronome { Metronome }
import ./rules/passage { End }
import ./rules/performance { Performance }
import ./rules/song { Song, time_of_beats }
import ./sound/speaker { Speaker }

const longest_wait_for_sound = 3s

var performance = Performance(keeping.opening_song())
pub var is_playing = false

// Whether the beat that's showing has still to be sounded.
var is_cued = true
var jump_count = 0

pub live song = @performance.song
pub live playhead = @performance.playhead
pub live beat_number = @playhead.beat + 1
pub live cycle = @performance.cycle
pub live passage = @performance.passage
pub live start = @song.chain
pub live chain = @playhead.now
pub live notes = notes_for(@song.band, @chain)

task keep_time {
  run while @is_playing
  restart on @jump_count

  await wait_for_sound()
  started = Clock.monotonic()
  var metronome = Metronome()
  loop {
    delay = metronome.tick(Clock.monotonic() - started, time_of_beats(1, @song.tempo))
    if not @is_cued { @performance.advance() }

    // Beats that were kept until the sound woke would all come out at once.
    if Speaker.is_asleep() { @is_cued = false } else { sound_beat(delay) }
    await sleep(started + metronome.due - Clock.monotonic())
  }
}

// A rhythm's first steps would be lost if it began before the sound did. But the sound may never
// come, and the stage is still worth watching.
fn wait_for_sound() {
  deadline = Clock.monotonic() + longest_wait_for_sound
  while Speaker.is_asleep() and Clock.monotonic() < deadline { await sleep(10ms) }
}

fn sound_beat(delay: Duration) {
  @is_cued = false
  for note in @notes {
    Speaker.strike(note.instrument, @song.scale.semitones(note.degree), delay)
  }
}

// Only keeping.stet calls this, since it has to know whose song is open.
pub fn set_song(other: Song) { @performance.set_song(other) }

pub fn play() {
  Speaker.wake()
  @is_playing = true
}

pub fn pause() { @is_playing = false }

pub fn toggle_playing() {
  if @is_playing { pause() } else { play() }
}

pub fn step() {
  pause()
  Speaker.wake()
  @performance.advance()
  sound_beat(0s)
}

pub fn rewind() {
  @performance.rewind()
  cue()
}

// This is for a song whose start is now the beat that was showing. Music that's playing has sounded
// that beat already, so a full rewind would sound it twice, and put off the next one.
pub fn rewind_without_a_break() {
  if @is_playing { @performance.rewind() } else { rewind() }
}

pub fn go_to_beat(wanted: BeatNumber?) {
  claim never uses Storage.set

  number = wanted else return refuse_number()
  Speaker.wake()
  @performance.go_to(number)
  if not @is_playing { sound_beat(0s) }
  cue()
}

// Has the music begin afresh with the beat that's showing, now or when it's next played.
fn cue() {
  @is_cued = true
  @jump_count += 1
}

pub fn move_end(end: End, wanted: BeatNumber?) {
  claim never uses Storage.set

  number = wanted else return refuse_number()
  @performance.move_end(end, number)
}

fn refuse_number() {
  toasts.show(
    "A beat has to be a whole number from 1 to {last_beat_number.with_commas()}.",
    kind: :error,
  )
}
