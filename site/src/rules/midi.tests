import ./arranging { random_song }
import ./band { Part, notes_for }
import ./beat_number { last_beat_number }
import ./midi_reading { read_quantity, summary_of, tracks_of }
import ./tunes

fn file_of(song: Song, from: Int, to: Int) -> List<u8> {
  midi_file(song, Passage { from, to }) else panic("the passage has notes")
}

test "a passage may cross the end of the loop, and the bells follow the scale" {
  four_friends = tunes.all[1].song
  expect summary_of(file_of(four_friends, 14, 17)) == [
    "500000 us, ends 960",
    "Handbell: 62@0 64@240 69@480 64@720, ends 960",
    "Low bell: 50@0, ends 960",
    "Shaker: 70@240, ends 960",
    "Bass drum: 36@480, ends 960",
  ]
  expect summary_of(file_of(Song { ..four_friends, scale: :dusky }, 14, 17))[1..3]
    == ["Handbell: 63@0 65@240 70@480 65@720, ends 960", "Low bell: 51@0, ends 960"]
}

test "each bell has its own channel and voice, and the drums are on channel 10" {
  tracks = tracks_of(file_of(tunes.lantern_walk, 1, 127))
  expect tracks[0].micros_a_quarter == 545_455
  expect tracks.map(track => track.channels)
    == [Set<Int>()] + [1, 2, 3, 10, 10, 10].map(channel => Set.of([channel]))
  expect tracks.map(track => track.program else 0) == [0, 10, 9, 15, 0, 0, 0]
}

test "the whole loop of All Night Long has every note" {
  set_time_limit(120s)
  tracks = tracks_of(file_of(tunes.all[5].song, 1, 65_535))
  expect tracks.map(track => track.notes.size) == [0, 16_384, 61_440, 16_384, 8192, 32_768, 16_384]
  expect tracks.all(track => track.end == 15_728_400)
}

test "a rest of any length is read back" {
  for rests in 0..=last_beat_number {
    var bytes = List<u8>(), at = 0
    put_event(edit bytes, rests, [])
    expect read_quantity(bytes, edit at) == rests * 240 and at == bytes.size
  }
}

test "a file has just the notes that playing from the start sounds in the passage" (
  seed: u16,
  skipped: u8,
  extra: u8,
  muted: [Bool; 6],
) {
  var song = random_song(seed)
  for at, is_muted in muted { song.band[at] = Part { ..song.band[at], is_muted } }
  (from, to) = (Int(skipped) + 1, Int(skipped) + 1 + extra)
  var played = List.filled(6, List<(Int, Int)>()), hands = song.chain
  for beat in 1..=to {
    for note in notes_for(song.band, hands) {
      key = [72, 60, 48, 76, 70, 36][Int(note.instrument)] + song.scale.semitones(note.degree)
      if beat >= from {
        played[Int(note.instrument)].push((key, (beat - from) * 240))
      }
    }

    hands = hands.next()
  }

  players = Instrument.all.filter(instrument => not played[Int(instrument)].is_empty())
  file = midi_file(song, Passage { from, to })
  expect (file is none) == players.is_empty()
  tracks = tracks_of(file else return)
  expect tracks.all(track => track.end == (to - from + 1) * 240) and tracks[0].notes == []
  expect tracks[1..].map(track => track.name) == players.map(instrument => "{instrument.label}")
  expect tracks[1..].map(track => track.notes) == played.filter(notes => not notes.is_empty())
}
