import ./sketches { marks, sketch_of }

fn transcript_at(times_ms: [Int]) -> Transcript {
  var taps = Taps(), transcript = Transcript { steps: [] }
  for time in times_ms { transcript = taps.add(F64(time)) }
  transcript
}

fn steps_at(times_ms: [Int]) -> Text { sketch_of(transcript_at(times_ms).steps) }

test "well-known rhythms are recognized at any speed, though the taps wobble" {
  two_bars = "x..x..x...x.x...x..x...x..x.x"
  sketch = each("xxxx", "x.xxx.x...x.x", "x..x..x...x.x", "xxx.xxx", "x.xx.xx.x", two_bars)
  beat = each(140, 200, 260, 400)
  wobbles = [0, 14, -9, 6, -15, 11, -4]
  var times = List<Int>()
  for step, is_hit in marks(sketch) {
    if is_hit { times.push(step * beat + wobbles[times.size % wobbles.size]) }
  }

  expect steps_at(times) == sketch
}

test "the tempo is that of the taps" {
  expect transcript_at([0, 500, 750, 1000]).tempo == 240
  expect transcript_at([700]) == Transcript { steps: [true] }
}

test "a long pause starts again, and two fingers count once" {
  expect steps_at([0, 250, 500, 3000, 3500, 3750]) == "x.xx"
  expect steps_at([0, 10, 300, 300, 600]) == "xxx"
}

test "taps after step 32 are left out, and that's reported" {
  expect not transcript_at(List.filled_by(32, at => at * 200)).is_cut_short
  expect transcript_at(List.filled_by(each(33, 80), at => at * 200)).is_cut_short
  expect steps_at([0, 600, 1200, 2000, 2400, 3200, 3800, 4400, 5200, 5600, 6400])
    == "x..x..x...x.x...".repeat(2)
}

test "a tap on step 32 is kept, and one that's nearer to step 33 is late" {
  times = List.filled_by(29, at => at * 250)
  expect steps_at(times + [7750]) == "x".repeat(29) + "..x"
  expect not transcript_at(times + [7860]).is_cut_short
  expect transcript_at(times + [7890])
    == Transcript { steps: marks("x".repeat(29) + "..."), tempo: 240, is_cut_short: true }
}

test "a finer beat is taken only if every tap still fits on the pad" {
  times = List.filled_by(17, at => at * 500)
  expect steps_at(times[..16] + [7750]) == "x.".repeat(15) + "xx"
  expect transcript_at(times + [8250, 8750])
    == Transcript { steps: marks("x".repeat(17).pad_end(32, '.')), tempo: 120, is_cut_short: true }
}

type Gap = Int where 50 <= it <= 2000

test "no tap is lost without a word" (gaps: List<Gap>) {
  transcript = transcript_at(List.filled_by(gaps.size + 1, at => gaps[..at].sum(gap => Int(gap))))
  expect (transcript.steps.count(is_hit => is_hit) == gaps.size + 1) != transcript.is_cut_short
}

type Beat = Int where 100 <= it <= 500
type StepCount = Int where 1 <= it <= 4

// Whether a tap's nearest step is past 32, counting on from the last hit.
fn is_late(pad: Transcript, gap: Gap) -> Bool {
  tempo = pad.tempo else return false
  pad.steps.size + (gap * tempo + 29_999) / 60_000 > 32
}

test "each tap either adds a hit, or is left out and changes no hit and not the tempo" (
  beat: Beat,
  figure: [StepCount; 3],
  ending: List<Gap>,
) {
  // The player keeps to a beat for a while, and then taps anyhow.
  steady: List<Gap> = List.filled_by(each(0, 7, 14, 31), at => beat * figure[at % 3])
  var taps = Taps(), time = 0
  var pad = taps.add(0.0)
  for gap in steady + ending {
    time += gap
    before = replace(edit pad, taps.add(F64(time)))
    if before.is_cut_short or is_late(before, gap) { expect pad.is_cut_short }
    if pad.is_cut_short {
      expect sketch_of(pad.steps) == sketch_of(before.steps).pad_end(32, '.')
      expect pad.tempo == before.tempo
    } else {
      expect pad.steps.count(is_hit => is_hit) == before.steps.count(is_hit => is_hit) + 1
    }
  }
}

test "a pause of just two seconds is part of the rhythm, and a longer one isn't" {
  expect steps_at([0, 1000, 3000]) == "xx.x"
  expect steps_at([0, 1000, 3001]) == "x"
}
