// The rhythm that the player is entering, and the chain that would play it.
import ./rules/arranging { Arrangement, arrange }
import ./rules/chain { Chain }
import ./rules/rhythm { Ending, Rhythm, max_steps }
import ./rules/song { Song }
import ./rules/taps { Taps, Transcript }
import ./sound/speaker { Speaker }
import ./studio

data Built { chain: Chain, steps: List<Bool> }

pub var draft = Transcript { steps: [] }
pub var ending = Ending.wander
var taps = Taps()
var built: Built? = none

// Whether the draft's tempo is newer than the last build.
var is_tempo_new = false

pub live found = Rhythm.of(@draft.steps).map(rhythm => arrange(rhythm, @ending))

// The rhythm that the chain on the stage was built from. It's empty once that chain is changed.
pub live staged_steps: List<Bool> = if @built is some(built) and built.chain == studio.start {
  built.steps
} else {
  []
}

// The draft's step that the stage is playing, if it's playing the draft.
pub live current_step: Int? = if @staged_steps == @draft.steps
    and studio.playhead.beat < @draft.steps.size {
  studio.playhead.beat
} else {
  none
}

pub fn tap(time_ms: F64) {
  // It's hard to tap one rhythm while hearing another.
  studio.pause()
  Speaker.wake()
  Speaker.strike(:woodblock, 0, 0s)
  @draft = @taps.add(time_ms)
  @is_tempo_new = true
}

// A step past the end lengthens the rhythm, with rests up to it.
pub fn toggle_step(step: Size) {
  stop_tapping()
  while @draft.steps.size <= step { @draft.steps.push(false) }
  @draft.steps[step] = not @draft.steps[step]
}

pub fn add_rest() {
  stop_tapping()
  if @draft.steps.size < max_steps { @draft.steps.push(false) }
}

pub fn remove_step() {
  stop_tapping()
  _ = @draft.steps.pop()
}

pub fn clear() {
  stop_tapping()
  @draft = Transcript { steps: [] }
}

pub fn enter_example() {
  stop_tapping()
  @draft = Transcript { steps: "x.xxx.x...x.x.".bytes.map(mark => mark == 'x'), tempo: 320 }
  @is_tempo_new = true
}

pub fn set_ending(choice: Ending) { @ending = choice }

pub fn build() {
  Arrangement { chain, band } = @found else return

  // If the player has changed the tempo since the last build, this one shouldn't change it back.
  if studio.is_tempo_chosen and not @is_tempo_new { @draft.tempo = studio.song.tempo }
  @is_tempo_new = false
  tempo = @draft.tempo else studio.song.tempo
  studio.open(Song { ..studio.song, chain, band, tempo })
  @built = Built { chain, steps: @draft.steps }
  stop_tapping()
}

// The next tap will start a new rhythm.
fn stop_tapping() {
  @taps = Taps()
  @draft.is_cut_short = false
}
