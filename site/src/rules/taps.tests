import ./sketches { marks, sketch_of }

fn tap_at(times_ms: [Int]) -> Transcript {
  var taps = Taps(), transcript = Transcript { steps: [] }
  for time in times_ms { transcript = taps.add(F64(time)) }
  transcript
}

fn steps_at(times_ms: [Int]) -> Text { sketch_of(tap_at(times_ms).steps) }

test "well-known rhythms are recognized at any speed, though the taps wobble" {
  two_bars = "x..x..x...x.x...x..x...x..x.x"
  sketch = each("xxxx", "x.xxx.x...x.x", "x..x..x...x.x", "xxx.xxx", "x.xx.xx.x", two_bars)
  beat = each(140, 200, 260, 400)
  wobbles = [0, 14, -9, 6, -15, 11, -4]
  var times = List<Int>()
  for step, is_hit in marks(sketch) {
    if is_hit { times.push(step * beat + wobbles[times.size % wobbles.size]) }
  }

  expect steps_at(times) == sketch
}

test "the tempo is that of the taps" {
  expect tap_at([0, 500, 750, 1000]).tempo == 240
  expect tap_at([700]) == Transcript { steps: [true] }
}

test "a long pause starts again, and two fingers count once" {
  expect steps_at([0, 250, 500, 3000, 3500, 3750]) == "x.xx"
  expect steps_at([0, 10, 300, 300, 600]) == "xxx"
}

test "taps after step 32 are left out, and that's reported" {
  expect not tap_at(List.filled_by(32, at => at * 200)).is_cut_short
  expect tap_at(List.filled_by(each(33, 80), at => at * 200)).is_cut_short
  expect steps_at([0, 600, 1200, 2000, 2400, 3200, 3800, 4400, 5200, 5600, 6400])
    == "x..x..x...x.x...".repeat(2)
}

type Gap = Int where 50 <= it <= 2000

test "no tap is lost without a word" (gaps: List<Gap>) {
  transcript = tap_at(List.filled_by(gaps.size + 1, at => gaps[..at].sum(gap => Int(gap))))
  expect (transcript.steps.count(is_hit => is_hit) == gaps.size + 1) != transcript.is_cut_short
}

test "a pause of just two seconds is part of the rhythm, and a longer one isn't" {
  expect steps_at([0, 1000, 3000]) == "xx.x"
  expect steps_at([0, 1000, 3001]) == "x"
}
