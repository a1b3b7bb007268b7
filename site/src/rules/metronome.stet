// Decides when each beat is heard, however late the page's timer wakes it.

// Each beat is sounded this long after it's due, so a timer that's a little late can't be heard.
const sound_delay = 60ms

// `due` is when the next beat should be played, counting from when the music started.
pub type Metronome { pub readonly due: Duration }

pub fn Metronome.new() -> Metronome { Metronome { due: 0s } }

// Counts off a beat of this length, and returns how long from now it should be heard.
pub fn Metronome.tick(edit self, now: Duration, beat: Duration) -> Duration {
  // Durations are clamped at some 36,000 years, so the claims stop well short of that.
  spec is_in_range = [now, beat, old @due].all(time => 0s <= time <= 1_000_000h)
  spec heard_at = now + result

  // The next beat is planned for a whole beat after this one is heard, and no beat is heard before
  // it was planned. So a page that was held up can't rush through the beats that it missed.
  claim if is_in_range { @due + sound_delay == heard_at + beat }
  claim if is_in_range { heard_at >= old @due + sound_delay and heard_at >= now }

  // A timer that's only a little late doesn't move the beat at all.
  claim if is_in_range and now <= old @due + 60ms { heard_at == old @due + sound_delay }

  // However long the hold-up was, the music comes straight back after it.
  claim if is_in_range and now >= old @due { result <= 60ms }

  if now - @due > sound_delay { @due = now }
  delay = sound_delay - (now - @due)
  @due += beat
  delay
}
