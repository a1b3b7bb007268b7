import ./band { Band }

const code = "3.1.6.2.90-0.0.0-3.2.0-0.0.0-4.0.1-0.0.0-0.0.0"

test "any song comes back from its code" (
  size: Headcount,
  squeezing: Group,
  tied: Group,
  band: Band,
  scale: Scale,
  tempo: Tempo,
) {
  song = Song { chain: Chain(size, squeezing, tied), band, scale, tempo }
  expect decode(encode(song)) == song
}

test "a code that was cut short is refused" {
  expect decode(code) is not none
  expect decode(code[..each(0..code.size)]) is none
}

test "a number that's out of range is refused" {
  (good, bad) = each(
    ("3.1.", "0.1."),
    ("3.1.", "17.1."),
    (".6.", ".65536."),
    (".2.90", ".4.90"),
    (".90", ".0"),
    ("3.2.", "3.5."),
  )
  expect decode(code.replace(good, bad)) is none
}
