// Plays the instruments through Web Audio. It's behind a port, so that tests can listen.
import browser
import ../rules/band { Instrument }
import ./timbre

const most_lateness = 100ms

pub port Speaker {
  // Gets ready to play. A browser only allows that after a click or a key press.
  wake()

  // Whether the browser has yet to start the sound, or has suspended it.
  is_asleep() -> Bool
  strike(instrument: Instrument, semitones: Int, delay: Duration)
}

pub data WebSpeaker {}

type Rig { context: AudioContext, mixer: GainNode, sounds: List<AudioBuffer> }

var rig: Rig? = none

pub WebSpeaker is Speaker {
  fn wake(self) { switch_on() }

  fn is_asleep(self) -> Bool { is_stopped() }

  fn strike(self, instrument: Instrument, semitones: Int, delay: Duration) {
    if is_suspended() {
      schedule_once_resumed(instrument, semitones, delay)
    } else {
      schedule(instrument, semitones, delay)
    }
  }
}

fn switch_on() {
  if @rig is none and window.supports("AudioContext") { @rig = build_rig() }
  if @rig is some(rig) and rig.context.state != :running { resume(rig.context) }
}

// A phone suspends the sound during a call, and doesn't bring it back by itself.
action resume(context: AudioContext) {
  restart if running

  await context.resume() catch _ {}
}

fn is_stopped() -> Bool { @rig is some(rig) and rig.context.state != :running }

// A context that has yet to start doesn't count, so that a first press is heard however late.
fn is_suspended() -> Bool {
  @rig is some(rig) and rig.context.state != :running and rig.context.current_time > 0.0
}

// The sound takes a moment to come back, which mustn't silence the press that woke it. But a note
// only waits briefly, or all those of a long suspension would come out at once.
action schedule_once_resumed(instrument: Instrument, semitones: Int, delay: Duration) {
  overlap if running

  due = Clock.monotonic() + delay
  while Clock.monotonic() - due <= most_lateness {
    if not is_suspended() {
      schedule(instrument, semitones, max(due - Clock.monotonic(), 0s))
      return
    }

    await sleep(10ms)
  }
}

fn schedule(instrument: Instrument, semitones: Int, delay: Duration) {
  Rig { context, mixer, sounds } = @rig else return
  speed = 2.0.pow(F64(semitones) / 12.0)
  source = AudioBufferSourceNode(context, buffer: sounds[Int(instrument)], playback_rate: speed)
  panner = StereoPannerNode(context, pan: pan_of(instrument))
  source.connect(panner)
  panner.connect(mixer)
  source.start(context.current_time + delay.float_seconds())
}

table pan_of(instrument: Instrument) -> F64 {
  :chime                  => 0.4
  :handbell               => -0.1
  :woodblock              => -0.35
  :shaker                 => 0.3
  :low_bell or :bass_drum => 0.0
}

fn build_rig() -> Rig {
  context = AudioContext(sample_rate: timbre.sample_rate)
  mixer = GainNode(context, gain: 0.7)
  hall = ConvolverNode(context, buffer: buffer_of([timbre.hall_echo(1), timbre.hall_echo(2)]))
  echo_level = GainNode(context, gain: 0.3)
  limiter = DynamicsCompressorNode(context, threshold: -8, knee: 6, ratio: 16, attack: 0.002)
  mixer.connect(limiter)
  mixer.connect(hall)
  hall.connect(echo_level)
  echo_level.connect(limiter)
  limiter.connect(context.destination)
  Rig { context, mixer, sounds: Instrument.all.map(it => buffer_of([timbre.strike(it)])) }
}

fn buffer_of(channels: [List<F32>]) -> AudioBuffer {
  buffer = AudioBuffer(
    length: channels[0].size,
    number_of_channels: channels.size,
    sample_rate: timbre.sample_rate,
  )
  for channel, samples in channels { buffer.copy_to_channel(samples, channel) }
  buffer
}
