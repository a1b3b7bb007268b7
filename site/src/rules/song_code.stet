// Writes a song as a line of numbers, for a link or the browser's storage. Instruments, triggers
// and scales go by their order in their tables, so reordering one would spoil people's links.
import ./band { Part, Trigger }
import ./chain { Chain }
import ./group { Group, Headcount }
import ./song { Scale, Song, Tempo }

pub fn encode(song: Song) -> Text {
  Chain { size, squeezing, tied } = song.chain
  head = "{size}.{squeezing.bits}.{tied.bits}.{Int(song.scale)}.{song.tempo}"
  "{head}-{song.band.map(encode_part).join("-")}"
}

fn encode_part(part: Part) -> Text {
  "{part.watched.bits}.{Int(part.trigger)}.{if part.is_muted { 1 } else { 0 }}"
}

pub fn decode(code: Str) -> Song? {
  sections = code.split('-').list()
  var band = [Part {}; 6]
  if sections.size != 1 + band.size { return none }
  for at in 0..band.size { band[at] = try decode_part(sections[at + 1]) }

  [size, squeezing, tied, scale, tempo] = (try numbers_in(sections[0])) else return none
  chain = Chain(try Headcount.of(size), try group_of(squeezing), try group_of(tied))
  Song { chain, band, scale: try Scale.all.get(scale), tempo: try Tempo.of(tempo) }
}

fn decode_part(section: Str) -> Part? {
  [watched, trigger, muted] = (try numbers_in(section)) else return none
  Part {
    watched: try group_of(watched),
    trigger: try Trigger.all.get(trigger),
    is_muted: muted != 0,
  }
}

fn group_of(bits: Int) -> Group? { Group { bits: try u16.of(bits) } }

fn numbers_in(section: Str) -> List<Int>? {
  var numbers = List<Int>()
  for digits in section.split('.') { numbers.push(try digits.to_int()) }
  numbers
}
