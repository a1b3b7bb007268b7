import random
import ./sketches { chain_of, marks, sketch_of }

fn last_hand(chain: Chain, count: Size) -> Text {
  sketch_of(chain.beats(count).map(now => now.squeezing.has(now.size - 1)))
}

// The Berlekamp-Massey algorithm finds the shortest chain's size by algebra, with no search.
fn berlekamp_massey(steps: [Bool]) -> Int {
  var strings: u64 = 1, earlier: u64 = 1, size = 0, grew_at = -1
  for beat in 0..steps.size {
    var is_wrong = false
    for back in 0..=size {
      if (strings >> back) & 1 == 1 and steps[beat - back] { is_wrong = not is_wrong }
    }

    if not is_wrong { continue }
    mended = strings ^ (earlier << (beat - grew_at))
    if 2 * size <= beat {
      size = beat + 1 - size
      earlier = strings
      grew_at = beat
    }

    strings = mended
  }

  size
}

test "eight steps are enough to recover a chain of four" {
  chain = shortest_chain(marks("...x..xx"), :wander)
  expect chain == chain_of("x...", "..xx")
  expect chain.map(found => last_hand(found, 15)) == "...x..xx.x.xxxx"
}

test "the plainest rhythms need one person" {
  expect shortest_chain(marks("xxxx"), :wander) == chain_of("x", "x")
  expect shortest_chain(marks("x..."), :wander) == chain_of("x", ".")
  expect shortest_chain(marks("...."), :wander)?.size == 1
}

test "a hit after fifteen rests needs everyone" {
  expect shortest_chain(marks("...............x"), each(:wander, :repeat))?.size == 16
}

test "a hit after more rests than that has no chain" {
  expect shortest_chain(marks(".".repeat(each(16, 31)) + "x"), each(:wander, :repeat)) is none
}

test "a seventeenth step can be played once by sixteen people, but not repeated" {
  rhythm = marks(".".repeat(15) + "x.")
  expect shortest_chain(rhythm, :wander)?.size == 16 and shortest_chain(rhythm, :repeat) is none
}

test "of two chains that are equally short, the one that keeps going is chosen" {
  expect shortest_chain(marks(".x."), :wander) == chain_of("x.", ".x")
}

test "a tied last person is worth more strings, and after that the fewest are chosen" {
  // Three people could also play this with no strings.
  expect shortest_chain(marks("xxx.."), :wander) == chain_of("xxx", ".xx")

  // They could play this with any strings at all, so long as the last person has one.
  expect shortest_chain(marks("x..x"), :wander) == chain_of("..x", "..x")
}

test "of chains with as many strings, the one whose strings are nearest the front is chosen" {
  // The other string could be from person 2 or 3.
  expect shortest_chain(marks("xxxx."), :wander) == chain_of("xxxx", "x..x")
}

// There has to be a chain just when the algebra's answer fits on the stage.
fn check_against_algebra(rhythm: Rhythm, ending: Ending) {
  played = sketch_of(rhythm).repeat(if ending == :repeat { 3 } else { 1 })
  needed = max(berlekamp_massey(if ending == :repeat { rhythm + rhythm } else { rhythm }), 1)
  found = shortest_chain(rhythm, ending)
  expect (found is none) == (needed > 16)
  if found is some(chain) {
    expect chain.size == needed and last_hand(chain, played.size) == played
  }
}

test "a wandering chain is as short as Berlekamp-Massey's" (rhythm: Rhythm) {
  check_against_algebra(rhythm, :wander)
}

test "a repeating chain is as short as Berlekamp-Massey's" (rhythm: Rhythm) {
  check_against_algebra(rhythm, :repeat)
}

test "so is the chain for a rhythm of each length over one bar" {
  size = each(17..=32)
  var dice = random.new(size + 100 * each(0..4))
  check_against_algebra(List.filled_by(size, _ => dice.below(2) == 0), each(:wander, :repeat))
}
