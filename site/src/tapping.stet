// The rhythm that the player is entering, and the chain that would play it.
import ./build_tempo
import ./editing
import ./keeping
import ./marking
import ./rules/arranging { Arrangement, arrange }
import ./rules/draft { Draft }
import ./rules/rhythm { Ending, Rhythm, max_steps, shortest_chain }
import ./rules/song { Song }
import ./rules/taps { Taps }
import ./sound/speaker { Speaker }
import ./studio
import ./undoing { RhythmChange }

// What Undo has to put back for the next build to be as it would have been.
pub data Entry { draft: Draft, is_fresh: Bool }

pub var draft = keeping.opening_draft()
var taps = Taps()

// Whether the run had taps that didn't fit.
pub var is_cut_short = false

pub live entry = Entry { draft: @draft, is_fresh: build_tempo.is_rhythm_fresh }
live rhythm = Rhythm.of(@draft.steps)

// This is none if the pad is empty, or if the draft needs more people than fit.
pub live found = if @rhythm is some(rhythm) { arrange(rhythm, @draft.ending) } else { none }

// Whether the draft has no chain only because it's made to repeat.
pub live fits_only_once = @found is none
  and @draft.ending == :repeat
  and @rhythm is some(rhythm)
  and shortest_chain(rhythm, :wander) is not none

pub fn tap(time_ms: F64) {
  // It's hard to tap one rhythm while hearing another.
  studio.pause()
  Speaker.wake()
  Speaker.strike(:woodblock, 0, 0s)
  heard = @taps.add(time_ms)
  tapped = Draft { ..@draft, steps: heard.steps, tempo: heard.tempo }
  record_and_save(tapped, by: :run(@taps.began_ms))
  @is_cut_short = heard.is_cut_short
  build_tempo.note_fresh_rhythm()
}

// A step past the end lengthens the rhythm, with rests up to it.
pub fn toggle_step(step: Size) {
  stop_tapping()
  var steps: List<Bool> = @draft.steps
  while steps.size <= step { steps.push(false) }
  steps[step] = not steps[step]
  record_and_save(Draft { ..@draft, steps })
}

pub fn add_rest() {
  stop_tapping()
  if @draft.steps.size < max_steps {
    record_and_save(Draft { ..@draft, steps: @draft.steps + [false] })
  }
}

pub fn remove_step() {
  stop_tapping()
  var steps: List<Bool> = @draft.steps
  _ = steps.pop()
  record_and_save(Draft { ..@draft, steps })
}

pub fn clear() {
  stop_tapping()
  record_and_save(Draft { ..@draft, steps: [], tempo: none })
}

pub fn enter_example() {
  stop_tapping()
  steps = "x.xxx.x...x.x.".bytes.map(mark => mark == 'x')
  record_and_save(Draft { ..@draft, steps, tempo: 320 })
  build_tempo.note_fresh_rhythm()
}

pub fn set_ending(ending: Ending) { record_and_save(Draft { ..@draft, ending }) }

fn record_and_save(changed: Draft, by: RhythmChange = :press) {
  if changed == @draft { return }
  undoing.record(:rhythm(by))
  set_and_save(changed)
}

fn set_and_save(changed: Draft) {
  if changed == @draft { return }
  @draft = changed
  keeping.save_draft(changed)
}

// Puts back a rhythm for Undo or Redo.
pub fn restore(restored: Entry) {
  claim before Storage.set(_, key, _) { key == "rhythm" }

  stop_tapping()
  set_and_save(restored.draft)
  build_tempo.note_restored_rhythm(restored.is_fresh)
}

pub fn build() {
  Arrangement { chain, band } = @found else return
  tempo = build_tempo.choose(@draft.tempo)
  set_and_save(Draft { ..@draft, tempo: tempo.for_rhythm })
  editing.record_save_and_play(Song { ..studio.song, chain, band, tempo: tempo.for_song })
  marking.note_build(chain, @draft.steps)
  stop_tapping()
}

// The next tap will start a new rhythm.
fn stop_tapping() {
  @taps = Taps()
  @is_cut_short = false
}
