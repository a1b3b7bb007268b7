// The stretch of a song that the player has chosen.
import ./band { Note, notes_for }
import ./beat_number { BeatNumber }
import ./chain { later }
import ./song { Song }

// Both ends are included.
pub data Passage { from: BeatNumber, to: BeatNumber } where from <= to

pub table End | label: Str {
  from        | "From"
  to          | "To"
}

pub fn Passage.length(self) -> Size { @to - @from + 1 }

pub fn Passage.has(self, number: Int) -> Bool { @from <= number <= @to }

pub fn Passage.at(self, end: End) -> BeatNumber {
  if end == :from { @from } else { @to }
}

pub fn Passage.moved(self, end: End, number: BeatNumber) -> Passage {
  // The other end stays where it is, unless it's passed, and then it follows.
  claim if end == :from {
    result.from == number and result.to == (if number > @to { number } else { @to })
  } else {
    result.to == number and result.from == (if number < @from { number } else { @from })
  }

  match end {
    :from => Passage { from: number, to: max(@to, number) }
    :to => Passage { from: min(@from, number), to: number }
  }
}

// What the band plays on each beat of the passage. Both kinds of file are made from this.
pub fn notes_in(song: Song, passage: Passage) -> List<List<Note>> {
  claim result.size == passage.to - passage.from + 1
  claim every at in 0..result.size {
    result[at] == notes_for(song.band, later(song.chain, passage.from - 1 + at))
  }

  hands = song.chain.beats(passage.to)
  List.filled_by(passage.length(), at => notes_for(song.band, hands[passage.from - 1 + at]))
}

pub fn is_silent(beats: [List<Note>]) -> Bool { beats.all(notes => notes.is_empty()) }
