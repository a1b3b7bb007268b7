// The instruments, set up in a hall. The speaker and the recorder each play one of these, which is
// why a file sounds like the page.
import browser
import ../rules/band { Instrument }
import ../rules/wav
import ./timbre

pub type Rig {
  context: BaseAudioContext,
  sounds: List<AudioBuffer>,
  panners: List<StereoPannerNode>,
}

type Samples { strikes: List<AudioBuffer>, echo: AudioBuffer }

// Working these out again would hold up music that's playing.
var kept_samples: Samples? = none

pub fn Rig.new(context: BaseAudioContext) -> Rig {
  Samples { strikes, echo } = samples()
  mixer = GainNode(context, gain: 0.7)
  hall = ConvolverNode(context, buffer: echo)
  echo_level = GainNode(context, gain: 0.3)
  limiter = DynamicsCompressorNode(context, threshold: -8, knee: 6, ratio: 16, attack: 0.002)
  panners = Instrument.all.map(it => StereoPannerNode(context, pan: pan_of(it)))
  for panner in panners { panner.connect(mixer) }
  mixer.connect(limiter)
  mixer.connect(hall)
  hall.connect(echo_level)
  echo_level.connect(limiter)
  limiter.connect(context.destination)
  Rig { context, sounds: strikes, panners }
}

// `seconds` is on the context's own clock.
pub fn Rig.strike(self, instrument: Instrument, semitones: Int, seconds: F64) {
  speed = 2.0.pow(F64(semitones) / 12.0)
  source = AudioBufferSourceNode(@context, buffer: @sounds[Int(instrument)], playback_rate: speed)
  source.connect(@panners[Int(instrument)])
  source.start(seconds)
}

table pan_of(instrument: Instrument) -> F64 {
  :chime                  => 0.4
  :handbell               => -0.1
  :woodblock              => -0.35
  :shaker                 => 0.3
  :low_bell or :bass_drum => 0.0
}

fn samples() -> Samples {
  if @kept_samples is some(kept) { return kept }
  made = Samples {
    strikes: Instrument.all.map(it => buffer_of([timbre.strike(it)])),
    echo: buffer_of([timbre.hall_echo(1), timbre.hall_echo(2)]),
  }

  @kept_samples = copy made
  made
}

fn buffer_of(channels: [List<F32>]) -> AudioBuffer {
  buffer = AudioBuffer(
    length: channels[0].size,
    number_of_channels: channels.size,
    sample_rate: wav.sample_rate,
  )
  for channel, samples in channels { buffer.copy_to_channel(samples, channel) }
  buffer
}
