// The bells and drums, which turn the hands that they watch into notes.
import ./chain { Chain }
import ./group { Group, Person, max_people }

pub table Instrument | label: Str  | note_count: Int {
  chime              | "Chime"     | 10
  handbell           | "Handbell"  | 10
  low_bell           | "Low bell"  | 5
  woodblock          | "Woodblock" | 1
  shaker             | "Shaker"    | 1
  bass_drum          | "Bass drum" | 1
}

pub fn Instrument.is_bell(self) -> Bool { @note_count > 1 }

// Which of the watched hands have to be squeezing for an instrument to sound.
pub table Trigger | label: Str {
  anyone          | "any"
  just_one        | "just one"
  odd             | "odd"
  everyone        | "all"
  last            | "the last"
}

pub data Part { watched: Group = Group {}, trigger: Trigger = :anyone, is_muted: Bool = false }

// A part for each instrument, in the order of the table.
pub type Band = [Part; 6]

// A degree counts up the scale from 0, and a drum's is always 0.
pub data Note { instrument: Instrument, degree: Int }

// The watched hands are numbered from 1 down the row, and a bell adds up those that are squeezing.
pub fn Part.number_of(self, person: Person) -> Int {
  claim 0 <= result <= max_people

  @watched.members().count(other => other <= person)
}

// When a part should sound. Pegs that are past the end of the row don't count.
pub spec fn is_called_for(part: Part, chain: Chain) -> Bool {
  (watched, hands) = (part.watched, chain.squeezing)
  lit_pegs = (watched.bits & hands.bits).count_ones()
  if part.is_muted or lit_pegs == 0 { return false }
  match part.trigger {
    :anyone => true
    :just_one => lit_pegs == 1
    :odd => lit_pegs % 2 == 1
    :everyone => every person in 0..max_people {
      if person < chain.size and watched.has(person) { hands.has(person) }
    }
    :last => any person in 0..chain.size {
      watched.has(person)
        and hands.has(person)
        and every behind in person + 1..chain.size { not watched.has(behind) }
    }
  }
}

fn Part.sounds(self, chain: Chain) -> Bool {
  claim result == is_called_for(self, chain)
  claim if result {
    not @is_muted and not @watched.shared_with(chain.squeezing).is_empty()
  }

  watched = @watched.cut_to(chain.size)
  squeezes = watched.shared_with(chain.squeezing).count()
  if @is_muted or squeezes == 0 { return false }
  match @trigger {
    :anyone => true
    :just_one => squeezes == 1
    :odd => squeezes % 2 == 1
    :everyone => squeezes == watched.count()
    :last => watched.members().last() is some(person) and chain.squeezing.has(person)
  }
}

pub spec fn times_struck(notes: [Note], instrument: Instrument) -> Int {
  notes.count(note => note.instrument == instrument)
}

// What the band plays on one beat. It depends on the hands alone, so the music repeats with them.
pub fn notes_for(band: Band, chain: Chain) -> List<Note> {
  claim every instrument: Instrument {
    times_struck(result, instrument)
      == if is_called_for(band[Int(instrument)], chain) { 1 } else { 0 }
  }

  claim result.is_empty()
    == every instrument: Instrument { not is_called_for(band[Int(instrument)], chain) }
  claim every note in result { 0 <= note.degree < note.instrument.note_count }
  claim terminates
  claim never panics

  var notes = List<Note>()
  for at, instrument in Instrument.all {
    invariant every other: Instrument {
      times_struck(notes, other)
        == if Int(other) < at and is_called_for(band[Int(other)], chain) { 1 } else { 0 }
    }

    part = band[Int(instrument)]
    if not part.sounds(chain) { continue }
    total =
      part.watched.shared_with(chain.squeezing).members().sum(person => part.number_of(person))
    notes.push(Note { instrument, degree: (total - 1).floor_mod(instrument.note_count) })
  }

  notes
}
