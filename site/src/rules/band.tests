import ./group { Headcount }
import ./sketches { chain_of, group_of, sketch_of }

fn degrees(instrument: Instrument, part: Part, hands: Str) -> List<Int> {
  var band = [Part {}; 6]
  band[Int(instrument)] = part
  notes_for(band, chain_of(hands, "")).map(note => note.degree)
}

// Tries a drum that watches the first three of four people, with more and more of them squeezing.
fn hits(trigger: Trigger) -> Text {
  part = Part { watched: group_of("xxx"), trigger }
  rows = ["...x", "x...", "..x.", "xx.x", ".xx.", "xxx."]
  sketch_of(rows.map(hands => degrees(:shaker, part, hands) == [0]))
}

test "each trigger counts only the watched hands" {
  expect hits(:anyone) == ".xxxxx"
  expect hits(:just_one) == ".xx..."
  expect hits(:odd) == ".xx..x"
  expect hits(:everyone) == ".....x"
  expect hits(:last) == "..x.xx"
}

test "a bell adds up the numbers of the squeezing hands, and starts again above its top note" {
  part = Part { watched: group_of(".x.xx") }
  expect degrees(:handbell, part, "xxx..") == [0]
  expect degrees(:handbell, part, ".x..x") == [3]
  expect degrees(:handbell, part, "xxxxx") == [5]
  expect degrees(:low_bell, part, "xxxxx") == [0]
}

test "an instrument that's muted, or watches nobody, is silent" (trigger: Trigger) {
  expect degrees(:chime, Part { trigger }, "xxx") == []
  expect degrees(:chime, Part { watched: group_of("x"), trigger, is_muted: true }, "xxx") == []
}

test "an instrument doesn't wait for someone who has left the row" {
  part = Part { watched: group_of(".xx"), trigger: each(:everyone, :last) }
  expect degrees(:shaker, part, ".x") == [0]
}

test "each bell's note matches a walk along its pegs" (size: Headcount, hands: Group, band: Band) {
  for note in notes_for(band, Chain(size, hands, Group {})) {
    var number = 0, total = 0
    for person in 0..size {
      if not band[Int(note.instrument)].watched.has(person) { continue }
      number += 1
      if hands.has(person) { total += number }
    }

    expect note.degree == match note.instrument {
      :chime | :handbell => (total - 1) % 10
      :low_bell => (total - 1) % 5
      :woodblock | :shaker | :bass_drum => 0
    }
  }
}
