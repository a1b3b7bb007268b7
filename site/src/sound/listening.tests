// A speaker for tests.
import ../rules/band { Instrument }
import ./speaker { Speaker }

pub data FakeSpeaker {}

pub FakeSpeaker is Speaker {
  fn wake(self) {}

  fn is_asleep(self) -> Bool { false }

  fn strike(self, _instrument: Instrument, _semitones: Int, _delay: Duration) {}
}

// All that has been played, in order, with each bell's pitch in semitones, as in "chime 7".
pub fn heard() -> List<Text> {
  Speaker.strike.calls.map(call => {
    instrument = call.args.instrument
    if instrument.is_bell() {
      "{instrument.name} {call.args.semitones}"
    } else {
      "{instrument.name}"
    }
  })
}
