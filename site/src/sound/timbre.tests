// How much of one frequency there is in a sound's first half second.
fn strength(samples: [F32], hertz: F64) -> F64 {
  var sines = 0.0, cosines = 0.0
  for at, sample in samples[..sample_rate / 2] {
    angle = tau * hertz * F64(at) / F64(sample_rate)
    sines += F64(sample) * angle.sin()
    cosines += F64(sample) * angle.cos()
  }

  sines.hypot(cosines)
}

test "each instrument can be heard, and neither clips nor clicks" {
  for instrument in Instrument.all {
    levels = strike(instrument).map(sample => F64(sample).abs())
    expect levels.any(level => level > 0.05) and levels.all(level => level < 0.6)
    expect levels[0] == 0.0 and levels[levels.size - 1] < 0.0001
  }
}

test "each bell is tuned to C" {
  (bell, hertz) =
    each((Instrument.chime, 523.3), (Instrument.handbell, 261.6), (Instrument.low_bell, 130.8))
  samples = strike(bell)
  for semitone in [0.944, 1.059] {
    expect strength(samples, hertz) > 5.0 * strength(samples, hertz * semitone)
  }
}
