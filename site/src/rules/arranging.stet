// Makes up parts for the band, and whole songs.
import random
import ./band { Band, Part, Trigger }
import ./chain { Chain }
import ./group { Group, Headcount, Person }
import ./song { Scale, Song }

pub fn watching(trigger: Trigger, people: [Person]) -> Part {
  Part { watched: Group.of(people), trigger }
}

// Every instrument waits for the last person, so the band plays that person's rhythm and no other.
// The woodblock plays all of it.
pub fn band_led_by_last(size: Headcount) -> Band {
  [
    following(size, :everyone, [0, 1, 3]),
    following(size, :last, [0, 1, 2, 3]),
    following(size, :everyone, [0, 2]),
    following(size, :anyone, [0]),
    following(size, :everyone, [0, 1]),
    following(size, :everyone, [0, 4]),
  ]
}

fn following(size: Headcount, trigger: Trigger, places_from_end: [Int]) -> Part {
  watching(trigger, places_from_end.filter_map(back => Person.of(size - 1 - back)))
}

// Someone is always squeezing and the last person is always tied, so the song never falls silent.
pub fn random_song(seed: Int) -> Song {
  var dice = random.new(seed)
  size: Headcount = 5 + dice.below(6)
  squeezing = Group.of(pick(edit dice, 3, size))
  tied = Group.of(pick(edit dice, 1, size - 1) + [size - 1])
  band = [
    watching(:just_one, pick(edit dice, 4, size)),
    watching(:anyone, pick(edit dice, 4, size)),
    watching(:just_one, pick(edit dice, 3, size)),
    watching(:everyone, pick(edit dice, 2, size)),
    watching(:odd, pick(edit dice, 2, size)),
    watching(:everyone, pick(edit dice, 2, size)),
  ]
  scale = Scale.all[dice.below(Scale.all.size)]
  Song { chain: Chain(size, squeezing, tied), band, scale, tempo: 180 + 20 * dice.below(10) }
}

fn pick(edit dice: random.Rng, count: Size, size: Headcount) -> List<Person> {
  everyone: List<Person> = List.filled_by(size, person => person)
  dice.sample(everyone, count)
}
