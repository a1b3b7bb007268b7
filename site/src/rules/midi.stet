// Writes a passage as a Standard MIDI File.
import ./band { Instrument, Note, times_struck }
import ./passage { Passage, is_silent, notes_in }
import ./song { Scale, Song, Tempo }

// A beat is an eighth note.
const ticks_a_quarter = 480
const ticks_a_beat = ticks_a_quarter / 2

// Channels and programs count from 0 in a file, so 9 is General MIDI's channel 10, for drums. The
// bells' programs are the glockenspiel, the celesta and tubular bells.
data Voice { channel: u8, program: u8?, lowest_key: Int }

table voice_of(instrument: Instrument) -> Voice {
  :chime     => Voice { channel: 0, program: 9, lowest_key: 72 }
  :handbell  => Voice { channel: 1, program: 8, lowest_key: 60 }
  :low_bell  => Voice { channel: 2, program: 14, lowest_key: 48 }
  :woodblock => Voice { channel: 9, program: none, lowest_key: 76 }
  :shaker    => Voice { channel: 9, program: none, lowest_key: 70 }
  :bass_drum => Voice { channel: 9, program: none, lowest_key: 36 }
}

const note_off: u8 = 0x80
const note_on: u8 = 0x90
const program_change: u8 = 0xc0
const velocity: u8 = 96

const meta_event: u8 = 0xff
const track_name: u8 = 0x03
const end_of_track: u8 = 0x2f
const set_tempo: u8 = 0x51

// There's no file of a passage that has no notes.
pub fn midi_file(song: Song, passage: Passage) -> List<u8>? {
  beats = notes_in(song, passage)
  if is_silent(beats) { return none }
  var tracks: List<List<u8>> = [tempo_track(song.tempo, beats.size)]
  for instrument in Instrument.all {
    keys = keys_of(instrument, beats, song.scale)
    if keys.any(key => key is not none) { tracks.push(instrument_track(instrument, keys)) }
  }

  var header = List<u8>(), file = List<u8>()
  format = 1
  for field in [format, tracks.size, ticks_a_quarter] { header.put_be16(u16(field)) }
  put_chunk(edit file, "MThd", header)
  for track in tracks { put_chunk(edit file, "MTrk", track) }
  file
}

// The key that an instrument plays on each beat, or none where it rests.
fn keys_of(instrument: Instrument, beats: [List<Note>], scale: Scale) -> List<Int?> {
  claim result.size == beats.size
  claim every at in 0..beats.size {
    if result[at] is some(key) {
      any note in beats[at] { note.instrument == instrument and key == key_of(note, scale) }
    } else {
      times_struck(beats[at], instrument) == 0
    }
  }

  beats.map(
    notes => notes
      .first_where(note => note.instrument == instrument)
      .map(note => key_of(note, scale))
  )
}

fn key_of(note: Note, scale: Scale) -> Int {
  // A drum never turns into another, and no key is past the end of MIDI's.
  spec is_in_range = 0 <= note.degree < note.instrument.note_count
  claim if is_in_range and not note.instrument.is_bell() {
    result == voice_of(note.instrument).lowest_key
  }

  claim if is_in_range { 0 <= result <= 127 }

  voice_of(note.instrument).lowest_key + scale.semitones(note.degree)
}

fn micros_a_quarter(tempo: Tempo) -> Int {
  // It's the nearest to two beats, and fits the three bytes that it's given.
  claim 2 * (result * tempo - 120_000_000).abs() <= tempo
  claim 0 < result < 1 << 24

  (120_000_000 + tempo / 2) / tempo
}

fn tempo_track(tempo: Tempo, beat_count: Size) -> List<u8> {
  var micros = List<u8>(), track = List<u8>()
  micros.put_be32(u32(micros_a_quarter(tempo)))
  put_meta(edit track, 0, set_tempo, micros[1..])
  put_meta(edit track, beat_count, end_of_track, [])
  track
}

fn instrument_track(instrument: Instrument, keys: [Int?]) -> List<u8> {
  Voice { channel, program, .. } = voice_of(instrument)
  var track = List<u8>(), rests: Size = 0
  put_meta(edit track, 0, track_name, instrument.label)
  if program is some(number) { put_event(edit track, 0, [program_change | channel, number]) }
  for played in keys {
    if played is some(key) {
      put_event(edit track, rests, [note_on | channel, u8(key), velocity])
      put_event(edit track, 1, [note_off | channel, u8(key), 0])
      rests = 0
    } else {
      rests += 1
    }
  }

  put_meta(edit track, rests, end_of_track, [])
  track
}

fn put_meta(edit track: List<u8>, beats_later: Size, kind: u8, body: [u8]) {
  put_event(edit track, beats_later, [meta_event, kind])
  put_quantity(edit track, body.size)
  track.extend(body)
}

// An event's time is counted from the one before it.
fn put_event(edit track: List<u8>, beats_later: Size, event: [u8]) {
  put_quantity(edit track, beats_later * ticks_a_beat)
  track.extend(event)
}

// Seven bits go in each byte, highest first, and the top bit says that more follow.
fn put_quantity(edit track: List<u8>, quantity: Int) {
  require 0 <= quantity < 1 << 28

  for shift in [21, 14, 7] {
    if quantity >> shift > 0 { track.push(0x80 | u8((quantity >> shift) & 0x7f)) }
  }

  track.push(u8(quantity & 0x7f))
}

fn put_chunk(edit file: List<u8>, tag: Str, body: [u8]) {
  file.extend(tag)
  file.put_be32(u32(body.size))
  file.extend(body)
}
