// The songs that come with the page.
import ./band { Part, Trigger }
import ./chain { Chain }
import ./group { Group, Person }
import ./song { Song }

fn watching(trigger: Trigger, people: [Person]) -> Part {
  Part { watched: Group.of(people), trigger }
}

pub fn lantern_walk() -> Song {
  Song {
    chain: Chain(7, Group.of([0, 3, 4]), Group.of([2, 6])),
    band: [
      watching(:everyone, [1, 4, 6]),
      watching(:anyone, [0, 1, 2, 3]),
      watching(:last, [2, 3, 4]),
      watching(:everyone, [2, 5]),
      watching(:odd, [5, 6]),
      watching(:everyone, [0, 4]),
    ],
    scale: :sunny,
    tempo: 220,
  }
}
