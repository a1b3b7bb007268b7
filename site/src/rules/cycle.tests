import ./sketches { chain_of }

type SmallCount = Int where 1 <= it <= 8

test "the strings that textbooks list give the longest loops" {
  expect find_cycle(chain_of("x...", "..xx")) == Cycle { lead_in: 0, length: 15 }
  expect find_cycle(chain_of("x......", ".....xx")) == Cycle { lead_in: 0, length: 127 }
  expect find_cycle(chain_of("x...............", "..........x.xx.x")).length == 65_535
}

test "the loop depends on the hands as well as the strings" {
  expect find_cycle(chain_of("x.....", ".....x")).length == 6
  expect find_cycle(chain_of("x..x..", ".....x")).length == 3
  expect find_cycle(chain_of("......", ".....x")).length == 1
}

test "beats that never come back aren't counted in the loop" {
  expect find_cycle(chain_of("x..", "...")) == Cycle { lead_in: 3, length: 1 }
  expect find_cycle(chain_of("x...", "xx..")) == Cycle { lead_in: 2, length: 3 }
}

test "two beats are alike just if they're at the same place in the loop" (
  size: SmallCount,
  squeezing: Group,
  tied: Group,
  beat: u8,
) {
  chain = Chain(size, squeezing, tied)
  cycle = find_cycle(chain)
  beats = chain.beats(600)
  expect beats[cycle.first_beat_like(beat)] == beats[beat]
  for other in beat + Int(1)..beats.size {
    is_same_place = cycle.position(beat) is some(place) and cycle.position(other) == place
    expect (beats[beat] == beats[other]) == is_same_place
  }
}

test "a row of any size can be retied for the longest loop" (
  luck: u16,
  squeezing: Group,
  size: Headcount,
) {
  chain = Chain(size, squeezing, Group {})
  retied = with_longest_loop(chain, luck)
  expect find_cycle(retied) == Cycle { lead_in: 0, length: 2.pow(size) - 1 }
  expect retied.squeezing == chain.squeezing or chain.squeezing.is_empty()
}
