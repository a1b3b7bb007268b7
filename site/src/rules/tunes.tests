import ./band { notes_for }

test "a band that's led by the last person plays on their squeezes, and never between" (
  size: Headcount,
  squeezing: Group,
) {
  notes = notes_for(band_led_by_last(size), Chain(size, squeezing, Group {}))
  if squeezing.has(size - 1) {
    expect notes.any(note => note.instrument == :woodblock)
  } else {
    expect notes.is_empty()
  }
}
