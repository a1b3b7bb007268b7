// Plays the instruments through Web Audio. It's behind a port, so that tests can listen.
import browser
import ../rules/band { Instrument }
import ./rig { Rig }
import ./timbre

const most_lateness = 100ms

pub port Speaker {
  // Gets ready to play, for a new press. A browser only allows that after a gesture.
  wake()

  // Whether the browser has yet to start the sound, or has suspended it.
  is_asleep() -> Bool
  strike(instrument: Instrument, semitones: Int, delay: Duration)
}

pub data WebSpeaker {}

type Output { context: AudioContext, rig: Rig }

var output: Output? = none

pub WebSpeaker is Speaker {
  fn wake(self) {
    // An earlier touch's note that's still waiting would come out on top of this press's.
    schedule_once_started.stop()
    switch_on()
    if is_stopped() { switch_on_at_lift() }
  }

  fn is_asleep(self) -> Bool { is_stopped() }

  fn strike(self, instrument: Instrument, semitones: Int, delay: Duration) {
    if is_suspended() {
      schedule_once_resumed(instrument, semitones, delay)
    } else if is_stopped() and not has_gesture() {
      schedule_once_started(instrument, semitones, delay)
    } else {
      schedule(instrument, semitones, delay)
    }
  }
}

fn switch_on() {
  if @output is none and window.supports("AudioContext") { @output = open_output() }
  if @output is some(output) and output.context.state != :running { resume(output.context) }
}

// A key or a mouse button is a gesture as it goes down, but a finger only as it lifts. An older
// browser doesn't say.
fn has_gesture() -> Bool {
  not window.supports("UserActivation") or navigator.user_activation.is_active
}

action switch_on_at_lift() {
  restart if running

  await Window.wait_for(["pointerup", "pointercancel"])
  if has_gesture() { switch_on() } else { schedule_once_started.stop() }
}

// A phone suspends the sound during a call, and doesn't bring it back by itself.
action resume(context: AudioContext) {
  restart if running

  await context.resume() catch _ {}
}

fn is_stopped() -> Bool { @output is some(output) and output.context.state != :running }

// A context that has yet to start doesn't count, so that a first press is heard however late.
fn is_suspended() -> Bool {
  @output is some(output) and output.context.state != :running and output.context.current_time > 0.0
}

// The sound takes a moment to come back, which mustn't silence the press that woke it. But a note
// only waits briefly, or all those of a long suspension would come out at once.
action schedule_once_resumed(instrument: Instrument, semitones: Int, delay: Duration) {
  overlap if running

  due = Clock.monotonic() + delay
  while Clock.monotonic() - due <= most_lateness {
    if not is_suspended() {
      schedule(instrument, semitones, max(due - Clock.monotonic(), 0s))
      return
    }

    await sleep(10ms)
  }
}

// The context would keep a note until it started, even if that took another press. A note that
// waits here can be dropped.
action schedule_once_started(instrument: Instrument, semitones: Int, delay: Duration) {
  overlap if running

  Output { context, .. } = @output else return
  await context.resume() catch _ { return }
  schedule(instrument, semitones, delay)
}

fn schedule(instrument: Instrument, semitones: Int, delay: Duration) {
  Output { context, rig } = @output else return
  rig.strike(instrument, semitones, context.current_time + delay.float_seconds())
}

fn open_output() -> Output {
  context = AudioContext(sample_rate: timbre.sample_rate)
  Output { context, rig: Rig(context) }
}
