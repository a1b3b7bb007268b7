// Plays the instruments through Web Audio. It's behind a port, so that tests can listen.
import browser
import ../rules/band { Instrument }
import ../rules/wav
import ./rig { Rig }

const most_lateness = 100ms

pub port Speaker {
  // Gets ready to play, for a new press. A browser only allows that after a gesture.
  wake()

  // Whether the browser has yet to start the sound, or has suspended it.
  is_asleep() -> Bool
  strike(instrument: Instrument, semitones: Int, delay: Duration)
}

// The states that the sound can be in, and what becomes of a note that's struck in each.
table State | is_asleep: Bool | fate: Fate {
  // Nothing has asked for sound yet, or the browser has none.
  absent    | false           | :drop

  // The browser won't start it without a gesture, as while the first finger is still down.
  locked    | true            | :wait_for_start

  // It's on its way, and the browser keeps a note until it comes, however late that is.
  starting  | true            | :play

  running   | false           | :play

  // It has run and been stopped, as by a phone call.
  suspended | true            | :wait_briefly
}

type Fate = play | wait_for_start | wait_briefly | drop

type Output { context: AudioContext, rig: Rig }
type Strike { instrument: Instrument, semitones: Int, delay: Duration }

var output: Output? = none

fn state() -> State {
  Output { context, .. } = @output else return :absent
  if context.state == :running { return :running }
  if context.current_time > 0.0 { return :suspended }
  if has_gesture() { :starting } else { :locked }
}

// A key or a mouse button is a gesture as it goes down, but a finger only as it lifts. An older
// browser doesn't say.
fn has_gesture() -> Bool {
  not window.supports("UserActivation") or navigator.user_activation.is_active
}

pub data WebSpeaker {}

pub WebSpeaker is Speaker {
  fn wake(self) {
    give_up_on_last_press()
    ask_for_sound()
    if state().is_asleep { ask_again_at_lift() }
  }

  fn is_asleep(self) -> Bool { state().is_asleep }

  fn strike(self, instrument: Instrument, semitones: Int, delay: Duration) {
    note = Strike { instrument, semitones, delay }
    match state().fate {
      :play => play(note)
      :wait_for_start => wait_for_start(note)
      :wait_briefly => wait_briefly(note)
      :drop => {}
    }
  }
}

fn play(note: Strike) {
  Output { context, rig } = @output else return
  rig.strike(note.instrument, note.semitones, context.current_time + note.delay.float_seconds())
}

// The browser would keep this note too, but a note that waits here can still be dropped.
action wait_for_start(note: Strike) {
  overlap if running

  Output { context, .. } = @output else return
  await context.resume() catch _ { return }
  play(note)
}

// A note waits for the start only as long as its own press may bring that about. Once its touch is
// canceled, or another press has come, it would sound on top of a later note.
fn give_up_on_last_press() { wait_for_start.stop() }

// The sound takes a moment to come back, which mustn't silence the press that woke it. But a note
// that would be late is dropped, or all those of a long suspension would come out at once.
action wait_briefly(note: Strike) {
  overlap if running

  due = Clock.monotonic() + note.delay
  while Clock.monotonic() - due <= most_lateness {
    if state() != :suspended {
      return play(Strike { ..note, delay: max(due - Clock.monotonic(), 0s) })
    }

    await sleep(10ms)
  }
}

fn ask_for_sound() {
  if @output is none and window.supports("AudioContext") { @output = open_output() }
  if state().is_asleep and @output is some(output) { resume(output.context) }
}

action ask_again_at_lift() {
  restart if running

  await Window.wait_for(["pointerup", "pointercancel"])
  if has_gesture() { ask_for_sound() } else { give_up_on_last_press() }
}

// A browser doesn't bring back suspended sound by itself.
action resume(context: AudioContext) {
  restart if running

  await context.resume() catch _ {}
}

fn open_output() -> Output {
  context = AudioContext(sample_rate: wav.sample_rate)
  Output { context, rig: Rig(context) }
}
