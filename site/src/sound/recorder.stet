// Has the browser play some beats into a WAV file, as fast as it can and off the page's thread.
import browser
import worker
import ../rules/band { Note }
import ../rules/song { Scale, Tempo }
import ../rules/wav { Stereo, frame_count, frame_of, sample_rate }
import ./rig { Rig }

// The limiter starts out clamped, and would muffle the first beat. So it's given some silence
// first, which the file leaves out.
const warm_up_frames = sample_rate / 2

// Every note that's waiting for its time slows the browser down, so it's given a few at a time.
const beats_a_batch = 16

// The page's thread copies this many frames at once, which is too quick to hold up a beat.
const frames_a_piece = 2 * sample_rate

type WorkerMissing {}

pub data Take { beats: List<List<Note>>, scale: Scale, tempo: Tempo }

pub fn record(what: Take, name: Str) -> File { await file_of(await render(what), name) }

fn render(what: Take) -> AudioBuffer {
  context = OfflineAudioContext(
    length: warm_up_frames + frame_count(what.beats.size, what.tempo),
    number_of_channels: 2,
    sample_rate: sample_rate,
  )
  rig = Rig(context)

  // Firefox can't stop part way, and has to be given every note at once.
  if not context.supports("suspend") {
    what.strike(rig, 0, what.beats.size)
    return await context.start_rendering()
  }

  // The sides of `all` begin in order, so each stop is set before the rendering runs on.
  (_, sound) =
    await all(() => await feed(what, rig, context), () => await context.start_rendering())
  sound
}

fn feed(what: Take, rig: Rig, context: OfflineAudioContext) {
  await what.stop_before(0, context)
  for first in 0..what.beats.size by beats_a_batch {
    next = min(first + beats_a_batch, what.beats.size)
    what.strike(rig, first, next)
    _ = await all(() => await what.stop_before(next, context), () => await context.resume())
  }

  await context.resume()
}

// The browser rounds the time of a stop by up to 3 ms, so this leaves some room.
fn Take.stop_before(self, beat: Size, context: OfflineAudioContext) {
  await context.suspend(@seconds_at(beat) - 0.02)
}

fn Take.strike(self, rig: Rig, first: Size, end: Size) {
  for beat in first..end {
    for note in @beats[beat] {
      rig.strike(note.instrument, @scale.semitones(note.degree), @seconds_at(beat))
    }
  }
}

fn Take.seconds_at(self, beat: Size) -> F64 {
  F64(warm_up_frames + frame_of(beat, @tempo)) / F64(sample_rate)
}

fn file_of(sound: AudioBuffer, name: Str) -> File {
  var peak = 0.0
  for from in warm_up_frames..sound.length by frames_a_piece {
    piece = piece_of(sound, from)
    peak = max(peak, (await worker.run(() => piece.peak())) else fail WorkerMissing {})
  }

  var parts: List<Blob> = [Blob([wav.header(sound.length - warm_up_frames)])]
  for from in warm_up_frames..sound.length by frames_a_piece {
    piece = piece_of(sound, from)
    parts.push(Blob([(await worker.run(() => piece.bytes(peak))) else fail WorkerMissing {}]))
  }

  File(parts, name, type: "audio/wav")
}

fn piece_of(sound: AudioBuffer, from: Int) -> Stereo {
  Stereo { left: samples_of(sound, 0, from), right: samples_of(sound, 1, from) }
}

fn samples_of(sound: AudioBuffer, ear: Int, from: Int) -> List<F32> {
  samples = Float32Array(min(frames_a_piece, sound.length - from))
  sound.copy_from_channel(samples, ear, buffer_offset: from)
  samples.list()
}
