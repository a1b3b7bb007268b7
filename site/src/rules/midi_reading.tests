// Reads a MIDI file back, from the standard and with none of the writer's code.

pub data Track {
  name: Text = "",
  micros_a_quarter: Int? = none,
  program: Int? = none,
  channels: Set<Int> = Set(),
  // Each is a key and the tick that it starts on.
  notes: List<(Int, Int)> = [],
  end: Int = 0,
}

// Panics unless the file is format 1 with 480 ticks to a quarter, and each note lasts 240.
pub fn tracks_of(file: [u8]) -> List<Track> {
  if file[..10] != concat(["MThd", [0, 0, 0, 6, 0, 1]]) or file.load_be16(12) != 480 {
    panic("the header is wrong")
  }

  var tracks = List<Track>(), at = 14
  while at < file.size {
    if not file[at..].starts_with("MTrk") { panic("a chunk isn't a track") }
    end = at + 8 + Int(file.load_be32(at + 4))
    tracks.push(track_of(file[at + 8..end]))
    at = end
  }

  if tracks.size != file.load_be16(10) { panic("the header miscounts the tracks") }
  tracks
}

fn track_of(bytes: [u8]) -> Track {
  var track = Track {}, at = 0, tick = 0, held: (Int, Int)? = none
  loop {
    tick += read_quantity(bytes, edit at)
    (status, first) = (Int(bytes[at]), Int(bytes[at + 1]))
    at += 2
    if status != 0xff { track.channels.add(status % 16 + 1) }
    match status / 16 {
      0x8 | 0x9 => {
        if status / 16 == 0x9 and bytes[at] > 0 {
          if held is not none { panic("two notes overlap") }
          held = (first, tick)
          track.notes.push((first, tick))
        } else if held.take() != (first, tick - 240) {
          panic("a note doesn't last one beat")
        }

        at += 1
      }
      0xc => track.program = first + 1
      0xf => {
        size = read_quantity(bytes, edit at)
        body = bytes[at..at + size]
        at += size
        if first == 0x2f { break }
        if first == 0x03 { track.name = body.utf8_lossy() }
        if first == 0x51 and size == 3 and tick == 0 {
          track.micros_a_quarter = Int(body[0]) * 65_536 + Int(body.load_be16(1))
        }
      }
      else => panic("an event is unknown")
    }
  }

  if at != bytes.size or held is not none { panic("a track doesn't end cleanly") }
  Track { ..track, end: tick }
}

pub fn read_quantity(bytes: [u8], edit at: Int) -> Int {
  var quantity = 0
  for _ in 0..4 {
    byte = Int(bytes[at])
    at += 1
    quantity = quantity * 128 + byte % 128
    if byte < 128 { return quantity }
  }

  panic("a quantity has over four bytes")
}

// A line for each track, as in "Shaker: 70@240 70@480, ends 1200".
pub fn summary_of(file: [u8]) -> List<Text> {
  tracks_of(file).map(track => {
    notes = track.notes.map(((key, tick)) => " {key}@{tick}").join("")
    title = if track.micros_a_quarter is some(micros) { "{micros} us" } else { "{track.name}:" }
    "{title}{notes}, ends {track.end}"
  })
}
