// Makes up parts for the band, and whole songs.
import random
import ./band { Band, Instrument, Part, Trigger, is_called_for, notes_for, times_struck }
import ./chain { Chain, later }
import ./group { Group, Headcount, Person, max_people }
import ./rhythm { Ending, Rhythm, plays, shortest_chain }
import ./song { Scale, Song }

pub fn watching(trigger: Trigger, people: [Person]) -> Part {
  Part { watched: Group.of(people), trigger }
}

pub data Arrangement { chain: Chain, band: Band }

// The shortest chain for a rhythm, if it has one, and a band that makes it heard.
pub fn arrange(rhythm: Rhythm, ending: Ending) -> Arrangement? {
  claim result?.chain == shortest_chain(rhythm, ending)
  claim if result is some(found) {
    every beat in 0..rhythm.size {
      sounds_step(found.band, later(found.chain, beat), rhythm[beat])
    }
  }

  chain = try shortest_chain(rhythm, ending)
  Arrangement { chain, band: band_led_by_last(chain.size) }
}

// The woodblock sounds a hit, and nothing at all sounds in a rest.
spec fn sounds_step(band: Band, hands: Chain, is_hit: Bool) -> Bool {
  notes = notes_for(band, hands)
  if is_hit { times_struck(notes, :woodblock) == 1 } else { notes.is_empty() }
}

// Every instrument waits for the last person, so the band plays that person's rhythm and no other.
// The woodblock plays all of it.
fn band_led_by_last(size: Headcount) -> Band {
  claim every hands: Chain {
    if hands.size == size { sounds_step(result, hands, hands.squeezing.has(size - 1)) }
  }

  [
    following(size, :everyone, [0, 1, 3]),
    following(size, :last, [0, 1, 2, 3]),
    following(size, :everyone, [0, 2]),
    following(size, :anyone, [0]),
    following(size, :everyone, [0, 1]),
    following(size, :everyone, [0, 4]),
  ]
}

fn following(size: Headcount, trigger: Trigger, places_from_end: [Int]) -> Part {
  claim result.trigger == trigger and not result.is_muted
  claim every person in 0..max_people {
    result.watched.has(person) == places_from_end.has(size - 1 - person)
  }

  // These are the parts that have to wait for the last person.
  claim if (trigger is :everyone | :last and places_from_end.has(0)) or places_from_end == [0] {
    every hands: Chain {
      if hands.size == size and is_called_for(result, hands) { hands.squeezing.has(size - 1) }
    }
  }

  watching(trigger, places_from_end.filter_map(back => Person.of(size - 1 - back)))
}

// Someone is always squeezing and the last person is always tied, so the song never falls silent.
pub fn random_song(seed: Int) -> Song {
  var dice = random.new(seed)
  size: Headcount = 5 + dice.below(6)
  squeezing = Group.of(pick(edit dice, 3, size))
  tied = Group.of(pick(edit dice, 1, size - 1) + [size - 1])
  band = [
    watching(:just_one, pick(edit dice, 4, size)),
    watching(:anyone, pick(edit dice, 4, size)),
    watching(:just_one, pick(edit dice, 3, size)),
    watching(:everyone, pick(edit dice, 2, size)),
    watching(:odd, pick(edit dice, 2, size)),
    watching(:everyone, pick(edit dice, 2, size)),
  ]
  scale = Scale.all[dice.below(Scale.all.size)]
  Song { chain: Chain(size, squeezing, tied), band, scale, tempo: 180 + 20 * dice.below(10) }
}

fn pick(edit dice: random.Rng, count: Size, size: Headcount) -> List<Person> {
  everyone: List<Person> = List.filled_by(size, person => person)
  dice.sample(everyone, count)
}
