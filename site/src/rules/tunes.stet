// The songs that come with the page.
import ./band { Band, Part, Trigger }
import ./chain { Chain }
import ./group { Group, Headcount, Person }
import ./song { Song }

fn watching(trigger: Trigger, people: [Person]) -> Part {
  Part { watched: Group.of(people), trigger }
}

pub fn lantern_walk() -> Song {
  Song {
    chain: Chain(7, Group.of([0, 3, 4]), Group.of([2, 6])),
    band: [
      watching(:everyone, [1, 4, 6]),
      watching(:anyone, [0, 1, 2, 3]),
      watching(:last, [2, 3, 4]),
      watching(:everyone, [2, 5]),
      watching(:odd, [5, 6]),
      watching(:everyone, [0, 4]),
    ],
    scale: :sunny,
    tempo: 220,
  }
}

// Every instrument waits for the last person, so the band plays that person's rhythm and no other.
// The woodblock plays all of it.
pub fn band_led_by_last(size: Headcount) -> Band {
  [
    following(size, :everyone, [0, 1, 3]),
    following(size, :last, [0, 1, 2, 3]),
    following(size, :everyone, [0, 2]),
    following(size, :anyone, [0]),
    following(size, :everyone, [0, 1]),
    following(size, :everyone, [0, 4]),
  ]
}

fn following(size: Headcount, trigger: Trigger, places_from_end: [Int]) -> Part {
  watching(trigger, places_from_end.filter_map(back => Person.of(size - 1 - back)))
}
