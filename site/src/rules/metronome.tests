// When each of these half-second beats is heard, given when the timer woke for it.
fn heard_at(wakings: [Duration]) -> List<Duration> {
  var metronome = Metronome()
  wakings.map(now => now + metronome.tick(now, 500ms))
}

test "a timer that's a little early or late can't be heard" {
  expect heard_at([0ms, 499ms, 1060ms, 1510ms]) == [60ms, 560ms, 1060ms, 1560ms]
}

test "after a hold-up, the beats go on from then at their usual pace" {
  expect heard_at([0ms, 561ms, 1061ms]) == [60ms, 621ms, 1121ms]
  expect heard_at([0ms, 9000ms, 9000ms, 9000ms]) == [60ms, 9060ms, 9560ms, 10_060ms]
}
