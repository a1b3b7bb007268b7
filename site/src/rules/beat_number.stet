// A beat as the player counts it, from 1 at the song's start. The playhead counts from 0.

pub const last_beat_number = 100_000

pub type BeatNumber = Int where 1 <= it <= last_beat_number

// The page writes "40,000", so that can be typed too. Any other comma may be a decimal mark.
pub fn read_beat_number(typed: Str) -> BeatNumber? {
  text = typed.trim()
  number = try text.replace(",", "").parse_digits(10)
  if text.has(',') and text != number.with_commas() { return none }
  BeatNumber.of(number)
}

test "a beat's number is whole, from 1 to 100,000" {
  for (typed, number) in [
    ("1", 1), (" 130 ", 130), ("007", 7), ("100000", 100_000), ("40,000", 40_000),
  ] {
    expect read_beat_number(typed) == BeatNumber.of(number)
  }

  for typed in [
    "",
    " ",
    "0",
    "-1",
    "100001",
    "2.5",
    "2,5",
    "1,",
    "1e3",
    "1 2",
    "ten",
    "9".repeat(30),
  ] {
    expect read_beat_number(typed) is none
  }
}
