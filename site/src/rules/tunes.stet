// The songs that come with the page.
import ./arranging { watching }
import ./chain { Chain }
import ./group { Group }
import ./song { Song }

pub data Tune { key title: Text, blurb: Text, song: Song }

pub const all = [
  Tune {
    title: "Round and Round",
    blurb: "One squeeze and one string make 5 beats",
    song: round_and_round,
  },
  Tune {
    title: "Four Friends",
    blurb: "With two strings, four people make 15 beats",
    song: four_friends,
  },
  Tune {
    title: "Street Parade",
    blurb: "Nine people, and a groove of 16 beats",
    song: street_parade,
  },
  Tune { title: "Temple Rain", blurb: "Slow bells, for 63 beats", song: temple_rain },
  Tune {
    title: "Lantern Walk",
    blurb: "Seven people stroll through 127 beats",
    song: lantern_walk,
  },
  Tune {
    title: "All Night Long",
    blurb: "Everyone joins in, for 65,535 beats",
    song: all_night_long,
  },
]

const round_and_round = Song {
  chain: Chain(5, Group.of([0]), Group.of([4])),
  band: [
    watching(:anyone, []),
    watching(:anyone, [0, 1, 2, 3, 4]),
    watching(:anyone, [0]),
    watching(:anyone, [3]),
    watching(:anyone, [1, 2, 4]),
    watching(:anyone, [0]),
  ],
  scale: :sunny,
  tempo: 150,
}

const four_friends = Song {
  chain: Chain(4, Group.of([0, 3]), Group.of([2, 3])),
  band: [
    watching(:everyone, [0, 1, 2]),
    watching(:anyone, [0, 1, 2, 3]),
    watching(:just_one, [0, 1, 3]),
    watching(:everyone, [1, 3]),
    watching(:anyone, [2]),
    watching(:everyone, [0, 3]),
  ],
  scale: :sunny,
  tempo: 240,
}

const street_parade = Song {
  chain: Chain(9, Group.of([1, 3, 4, 8]), Group.of([0, 7, 8])),
  band: [
    watching(:everyone, [2, 4]),
    watching(:odd, [0, 2, 4, 5]),
    watching(:just_one, [0, 1, 2, 6]),
    watching(:odd, [3, 4, 5, 7]),
    watching(:odd, [2, 4, 6, 8]),
    watching(:odd, [1, 4, 5, 8]),
  ],
  scale: :dusky,
  tempo: 400,
}

const temple_rain = Song {
  chain: Chain(6, Group.of([0, 2, 5]), Group.of([4, 5])),
  band: [
    watching(:just_one, [0, 1, 3, 5]),
    watching(:odd, [0, 2, 3, 4]),
    watching(:everyone, [2, 5]),
    watching(:everyone, [0, 1, 3, 4]),
    watching(:anyone, []),
    watching(:anyone, []),
  ],
  scale: :misty,
  tempo: 130,
}

pub const lantern_walk = Song {
  chain: Chain(7, Group.of([0, 3, 4]), Group.of([2, 6])),
  band: [
    watching(:everyone, [1, 4, 6]),
    watching(:anyone, [0, 1, 2, 3]),
    watching(:last, [2, 3, 4]),
    watching(:everyone, [2, 5]),
    watching(:odd, [5, 6]),
    watching(:everyone, [0, 4]),
  ],
  scale: :sunny,
  tempo: 220,
}

const all_night_long = Song {
  chain: Chain(16, Group.of([0, 2, 3, 7, 10, 11, 14]), Group.of([10, 12, 13, 15])),
  band: [
    watching(:just_one, [8, 9, 10, 11]),
    watching(:anyone, [0, 1, 2, 3]),
    watching(:just_one, [4, 5, 6, 7]),
    watching(:everyone, [11, 13, 14]),
    watching(:odd, [12, 15]),
    watching(:everyone, [9, 15]),
  ],
  scale: :dreamy,
  tempo: 200,
}
