import ./band { notes_for }
import ./cycle { find_cycle }

test "a band that's led by the last person plays on their squeezes, and never between" (
  size: Headcount,
  squeezing: Group,
) {
  notes = notes_for(band_led_by_last(size), Chain(size, squeezing, Group {}))
  if squeezing.has(size - 1) {
    expect notes.any(note => note.instrument == :woodblock)
  } else {
    expect notes.is_empty()
  }
}

test "a random song starts in its loop, and has a melody" (seed: Int) {
  song = random_song(seed)
  expect find_cycle(song.chain).lead_in == 0
  notes = song.chain.beats(10).flat_map(chain => notes_for(song.band, chain))
  expect notes.any(note => note.instrument == :handbell)
}
