import ./band { Band, Instrument }

const code = "3.1.6.2.90-0.0.0-3.2.0-0.0.0-4.0.1-0.0.0-0.0.0"

test "any song comes back from its code" (
  size: Headcount,
  squeezing: Group,
  tied: Group,
  band: Band,
  scale: Scale,
  tempo: Tempo,
) {
  song = Song { chain: Chain(size, squeezing, tied), band, scale, tempo }
  expect decode(encode(song)) == song
}

// A round trip would still pass if a table were reordered, but links that people have kept
// wouldn't.
test "each number in a code keeps its meaning" {
  (number, scale) = each((0, Scale.sunny), (1, Scale.dusky), (2, Scale.misty), (3, Scale.dreamy))
  song = decode("3.1.6.{number}.90-1.0.0-2.1.0-3.2.0-4.3.0-5.4.0-6.0.1") else panic("it's valid")
  expect song.scale == scale
  parts = Instrument.all.map(instrument => {
    part = song.band[Int(instrument)]
    "{instrument.name} {part.watched.bits} {part.trigger.name}"
  })

  expect parts == [
    "chime 1 anyone",
    "handbell 2 just_one",
    "low_bell 3 odd",
    "woodblock 4 everyone",
    "shaker 5 last",
    "bass_drum 6 anyone",
  ]
}

test "a code with a number too many or too few is refused" {
  (good, bad) =
    each((".2.90", ".90"), (".90", ".90.1"), ("3.2.0", "3.2.0.0"), ("4.0.1", "4.0.1-0.0.0"))
  expect decode(code.replace(good, bad)) is none
}

test "a code that was cut short is refused" {
  expect decode(code) is not none
  expect decode(code[..each(0..code.size)]) is none
}

test "a number that's out of range is refused" {
  (good, bad) = each(
    ("3.1.", "0.1."),
    ("3.1.", "17.1."),
    (".6.", ".65536."),
    (".2.90", ".4.90"),
    (".90", ".0"),
    ("3.2.", "3.5."),
  )
  expect decode(code.replace(good, bad)) is none
}
