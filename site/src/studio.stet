// The song that's open, and the playing of it.
import ./rules/chain { Chain }
import ./rules/group { Headcount, Person }
import ./rules/playhead { Playhead }
import ./rules/song { Tempo }
import ./rules/tunes

// If the page is held up for longer than this, it carries on from where it was, and doesn't rush
// through the beats that it missed.
const longest_catch_up = 50ms

pub var song = tunes.lantern_walk()
pub var playhead = Playhead(@song.chain)
pub var is_playing = false

pub live chain = @playhead.now

task keep_time {
  run while @is_playing

  var due = Clock.monotonic()
  loop {
    due += 1m / @song.tempo
    await sleep(due - Clock.monotonic())
    if Clock.monotonic() - due > longest_catch_up { due = Clock.monotonic() }
    @playhead.advance()
  }
}

pub fn toggle_playing() { @is_playing = not @is_playing }

pub fn step() {
  @is_playing = false
  @playhead.advance()
}

pub fn rewind() { @playhead = Playhead(@song.chain) }

pub fn toggle_squeeze(person: Person) { go_on_from(@chain.with_squeeze_toggled(person)) }

pub fn toggle_string(person: Person) { go_on_from(@chain.with_string_toggled(person)) }

pub fn add_people(count: Int) {
  if Headcount.of(@chain.size + count) is some(size) { go_on_from(@chain.resized(size)) }
}

pub fn set_tempo(tempo: Tempo) { @song.tempo = tempo }

// The player changes the chain that they can see, so that becomes the song's start, and no squeeze
// jumps to another place.
fn go_on_from(start: Chain) {
  @song.chain = start
  @playhead = Playhead(start)
}
