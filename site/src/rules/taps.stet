// Turns taps into steps. There's no metronome to follow, so this has to find the player's own beat.
import ./rhythm { max_steps }
import ./song { Tempo, beat_ms, fastest_tempo, slowest_tempo }

// A tap after a longer pause starts a new rhythm.
const longest_gap_ms = 2000.0

// Taps that are closer than this are two fingers landing together.
const shortest_gap_ms = 50.0

// A run of taps. The time when it began tells it from any other.
pub type Taps { pub readonly began_ms: F64 = 0.0, gaps_ms: List<F64> = [], latest_ms: F64? = none }

// One tap has no tempo. `is_cut_short` says that there were taps after the last step.
pub data Transcript { steps: List<Bool>, tempo: Tempo? = none, is_cut_short: Bool = false }

pub fn Taps.new() -> Taps { Taps {} }

// Adds a tap, and returns the rhythm so far. A later tap may show that the beat is finer than it
// seemed, so the whole rhythm is worked out again.
pub fn Taps.add(edit self, time_ms: F64) -> Transcript {
  if @latest_ms is some(latest) and time_ms - latest <= longest_gap_ms {
    gap = time_ms - latest
    if gap < shortest_gap_ms { return transcribe(@gaps_ms) }
    if @gaps_ms.size < max_steps { @gaps_ms.push(gap) }
  } else {
    @began_ms = time_ms
    @gaps_ms.clear()
  }

  @latest_ms = time_ms
  transcribe(@gaps_ms)
}

fn transcribe(gaps_ms: [F64]) -> Transcript {
  claim 1 <= result.steps.size <= max_steps

  var steps: List<Bool> = [true]
  if gaps_ms.is_empty() { return Transcript { steps } }
  tempo = likeliest_tempo(gaps_ms)
  for gap in gaps_ms {
    steps.grow_by(beats_in(gap, tempo) - 1, false)
    steps.push(true)
  }

  Transcript {
    steps: steps[..min(steps.size, max_steps)],
    tempo,
    is_cut_short: steps.size > max_steps,
  }
}

fn likeliest_tempo(gaps_ms: [F64]) -> Tempo {
  var best: Tempo = slowest_tempo
  for tempo in slowest_tempo..=fastest_tempo {
    if misfit(gaps_ms, tempo) < misfit(gaps_ms, best) { best = tempo }
  }

  best
}

// A fast enough beat fits any taps, so each gap is charged for the beats that it takes as well as
// for its error. People time a long gap less exactly than a short one. The weights were chosen by
// trying well-known rhythms with random wobbles.
fn misfit(gaps_ms: [F64], tempo: Tempo) -> F64 {
  gaps_ms.sum(gap => {
    beats = F64(beats_in(gap, tempo))
    error = (gap - beats * beat_ms(tempo)) / (14.0 + 0.035 * gap)
    error * error + 3.0 * beats.ln()
  })
}

// Every tap gets a step of its own.
fn beats_in(gap_ms: F64, tempo: Tempo) -> Int {
  (gap_ms / beat_ms(tempo)).round().to_int_clamped(1, 2 * max_steps)
}
