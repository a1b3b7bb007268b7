// The bells and drums, which turn the hands that they watch into notes.
import ./chain { Chain }
import ./group { Group, Person }

pub table Instrument | label: Str  | note_count: Int {
  chime              | "Chime"     | 10
  handbell           | "Handbell"  | 10
  low_bell           | "Low bell"  | 5
  woodblock          | "Woodblock" | 1
  shaker             | "Shaker"    | 1
  bass_drum          | "Bass drum" | 1
}

pub fn Instrument.is_bell(self) -> Bool { @note_count > 1 }

// Which of the watched hands have to be squeezing for an instrument to sound.
pub table Trigger | label: Str {
  anyone          | "any"
  just_one        | "just one"
  odd             | "odd"
  everyone        | "all"
  last            | "the last"
}

pub data Part { watched: Group = Group {}, trigger: Trigger = :anyone, is_muted: Bool = false }

// A part for each instrument, in the order of the table.
pub type Band = [Part; 6]

// A degree counts up the scale from 0, and a drum's is always 0.
pub data Note { instrument: Instrument, degree: Int }

// The watched hands are numbered from 1 down the row, and a bell adds up those that are squeezing.
pub fn Part.number_of(self, person: Person) -> Int {
  @watched.members().count(other => other <= person)
}

fn Part.sounds(self, chain: Chain) -> Bool {
  claim if result {
    not @is_muted and not @watched.shared_with(chain.squeezing).is_empty()
  }

  watched = @watched.cut_to(chain.size)
  squeezes = watched.shared_with(chain.squeezing).count()
  if @is_muted or squeezes == 0 { return false }
  match @trigger {
    :anyone => true
    :just_one => squeezes == 1
    :odd => squeezes % 2 == 1
    :everyone => squeezes == watched.count()
    :last => watched.members().last() is some(person) and chain.squeezing.has(person)
  }
}

// What the band plays on one beat. It depends on the hands alone, so the music repeats with them.
pub fn notes_for(band: Band, chain: Chain) -> List<Note> {
  var notes = List<Note>()
  for instrument in Instrument.all {
    part = band[Int(instrument)]
    if not part.sounds(chain) { continue }
    total =
      part.watched.shared_with(chain.squeezing).members().sum(person => part.number_of(person))
    notes.push(Note { instrument, degree: (total - 1).floor_mod(instrument.note_count) })
  }

  notes
}
