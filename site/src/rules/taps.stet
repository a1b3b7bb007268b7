// Turns taps into steps. There's no metronome to follow, so this has to find the player's own beat.
import ./rhythm { max_steps }
import ./song { Tempo, beat_ms, fastest_tempo, slowest_tempo }

// A tap after a longer pause starts a new rhythm.
const longest_gap_ms = 2000.0

// Taps that are closer than this are two fingers landing together.
const shortest_gap_ms = 50.0

// A run of taps. The time when it began tells it from any other.
pub type Taps {
  pub readonly began_ms: F64 = 0.0,
  gaps_ms: List<F64> = [],
  latest_ms: F64? = none,
  heard: Transcript = Transcript { steps: [] },
}
  claim @heard.steps.size <= max_steps
  claim if @heard.is_cut_short { @heard.steps.size == max_steps }

// One tap has no tempo. `is_cut_short` says that a tap was left out, for falling after the last
// step.
pub data Transcript { steps: List<Bool>, tempo: Tempo? = none, is_cut_short: Bool = false }

pub fn Taps.new() -> Taps { Taps {} }

// Adds a tap, and returns the rhythm so far.
pub fn Taps.add(edit self, time_ms: F64) -> Transcript {
  claim result == @heard

  // A tap that's left out only fills the pad with rests.
  claim if result.is_cut_short {
    result.tempo == old @heard.tempo and every step in 0..max_steps {
      result.steps.get(step) == some((old @heard.steps).get(step) else false)
    }
  }

  // After that, the rhythm stays as it is until a pause starts a new one.
  claim if old @heard.is_cut_short and old @latest_ms is some(latest) {
    if time_ms - latest <= longest_gap_ms { result == old @heard }
  }

  if @latest_ms is some(latest) and time_ms - latest <= longest_gap_ms {
    gap = time_ms - latest
    if gap < shortest_gap_ms { return @heard }
    if @with_tap_after(gap) is some(longer) {
      @gaps_ms.push(gap)
      @heard = longer
    } else {
      @heard.steps.grow_by(max_steps - @heard.steps.size, false)
      @heard.is_cut_short = true
    }
  } else {
    self = Taps { began_ms: time_ms, heard: Transcript { steps: [true] } }
  }

  @latest_ms = time_ms
  @heard
}

// The rhythm with one more tap, if there's room for it. The tap may show that the beat is finer
// than it seemed, so the whole rhythm is worked out again, and has to fit at that beat too.
fn Taps.with_tap_after(self, gap_ms: F64) -> Transcript? {
  is_late = @heard.tempo is some(tempo) and @heard.steps.size + beats_in(gap_ms, tempo) > max_steps
  if is_late or @heard.is_cut_short { none } else { transcribe(@gaps_ms + [gap_ms]) }
}

// This is none if the taps take more steps than the pad has.
fn transcribe(gaps_ms: [F64]) -> Transcript? {
  claim if result is some(heard) {
    1 <= heard.steps.size <= max_steps and not heard.is_cut_short
  }

  var steps: List<Bool> = [true]
  tempo = likeliest_tempo(gaps_ms)
  for gap in gaps_ms {
    steps.grow_by(beats_in(gap, tempo) - 1, false)
    steps.push(true)
  }

  if steps.size > max_steps { none } else { Transcript { steps, tempo } }
}

fn likeliest_tempo(gaps_ms: [F64]) -> Tempo {
  var best: Tempo = slowest_tempo
  for tempo in slowest_tempo..=fastest_tempo {
    if misfit(gaps_ms, tempo) < misfit(gaps_ms, best) { best = tempo }
  }

  best
}

// A fast enough beat fits any taps, so each gap is charged for the beats that it takes as well as
// for its error. People time a long gap less exactly than a short one. The weights were chosen by
// trying well-known rhythms with random wobbles.
fn misfit(gaps_ms: [F64], tempo: Tempo) -> F64 {
  gaps_ms.sum(gap => {
    beats = F64(beats_in(gap, tempo))
    error = (gap - beats * beat_ms(tempo)) / (14.0 + 0.035 * gap)
    error * error + 3.0 * beats.ln()
  })
}

// Every tap gets a step of its own.
fn beats_in(gap_ms: F64, tempo: Tempo) -> Int {
  (gap_ms / beat_ms(tempo)).round().to_int_clamped(1, 2 * max_steps)
}
