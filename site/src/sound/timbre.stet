// Works out the sound of each instrument, a sample at a time. Nothing here is a recording.
import math { tau }
import random
import ../rules/band { Instrument }
import ../rules/wav { sample_rate }

// One of the pure tones that make up a struck sound. `ratio` multiplies the instrument's pitch, and
// `decay` is the seconds that it takes to fade to about a third.
data Overtone { ratio: F64, level: F64, decay: F64 }

fn Overtone.new(ratio: F64, level: F64, decay: F64) -> Overtone { Overtone { ratio, level, decay } }

// Two tones that are nearly the same beat against each other, which makes a bell shimmer.
const chime = [
  Overtone(1.0, 0.1, 0.55), Overtone(1.003, 0.04, 0.7), Overtone(2.76, 0.03, 0.12),
  Overtone(5.4, 0.012, 0.04),
]

const handbell = [
  Overtone(1.0, 0.2, 0.33),
  Overtone(1.004, 0.05, 0.5),
  Overtone(2.0, 0.06, 0.25),
  Overtone(3.0, 0.07, 0.16),
  Overtone(4.2, 0.025, 0.07),
  Overtone(6.8, 0.015, 0.03),
]

const low_bell = [
  Overtone(1.0, 0.2, 0.35), Overtone(2.0, 0.09, 0.3), Overtone(3.01, 0.03, 0.15),
  Overtone(5.04, 0.02, 0.06),
]

const woodblock = [
  Overtone(1.0, 0.32, 0.028), Overtone(1.58, 0.12, 0.016), Overtone(2.9, 0.07, 0.007),
]

table seconds_of(instrument: Instrument) -> F64 {
  :chime or :handbell or :low_bell => 2.0
  :woodblock or :shaker            => 0.2
  :bass_drum                       => 0.5
}

// The instrument's lowest note, which for each bell is a C. A higher note is this played faster.
pub fn strike(instrument: Instrument) -> List<F32> {
  var noise = random.new(1)
  render(seconds_of(instrument), time => match instrument {
    :chime => ring(chime, 523.25, time)
    :handbell => ring(handbell, 261.63, time)
    :low_bell => ring(low_bell, 130.81, time)
    :woodblock => ring(woodblock, 784.0, time)
    :shaker => (noise.float() - 0.5) * 0.2 * min(time / 0.008, 1.0) * fade(time, 0.028)
    :bass_drum => thump(time)
  })
}

// How a hall echoes a click. Each ear needs its own seed.
pub fn hall_echo(seed: Int) -> List<F32> {
  var noise = random.new(seed), level = 0.0
  render(1.8, time => {
    // Following the noise slowly takes off its hiss.
    level += (noise.float() - 0.5 - level) * 0.3
    level * fade(time, 0.4)
  })
}

// A sound begins and ends at silence, or else it would click.
fn render(seconds: F64, wave: fn(F64) -> F64) -> List<F32> {
  count = (seconds * F64(sample_rate)).to_int() else panic("a sound is a few seconds long")
  List.filled_by(count, at => {
    time = F64(at) / F64(sample_rate)
    F32(wave(time) * min(time / 0.002, 1.0) * min((1.0 - time / seconds) * 4.0, 1.0))
  })
}

fn ring(overtones: [Overtone], hertz: F64, time: F64) -> F64 {
  overtones.sum(
    tone => tone.level * fade(time, tone.decay) * (tau * hertz * tone.ratio * time).sin()
  )
}

// A drum's pitch drops as its skin slackens, here from 175 Hz to 55.
fn thump(time: F64) -> F64 {
  turns = 55.0 * time + 120.0 * 0.03 * (1.0 - fade(time, 0.03))
  0.45 * fade(time, 0.11) * (tau * turns).sin()
}

fn fade(time: F64, decay: F64) -> F64 { (-time / decay).exp() }
