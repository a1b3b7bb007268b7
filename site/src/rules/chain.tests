import ./sketches { chain_of, hands_of, marks, sketch_of }

test "with no strings, a squeeze walks off the end" {
  expect chain_of("x..", "...").beats(5).map(hands_of) == ["x..", ".x.", "..x", "...", "..."]
}

test "the first person squeezes after one tug or three, but not after two" {
  expect hands_of(chain_of(".x..", ".xxx").next()) == "x.x."
  expect hands_of(chain_of(".xx.", ".xxx").next()) == "..xx"
  expect hands_of(chain_of(".xxx", ".xxx").next()) == "x.xx"
}

test "someone who leaves takes their squeeze and their string with them" {
  expect chain_of("x.x", ".xx").resized(2).resized(3) == chain_of("x..", ".x.")
}

test "a beat matches a plain list of hands" (size: Headcount, squeezing: Group, tied: Group) {
  chain = Chain(size, squeezing, tied)
  var hands = marks(hands_of(chain))
  tugs = chain.tied.members().count(person => hands[person])
  hands.insert(0, tugs % 2 == 1)
  expect hands_of(chain.next()) == sketch_of(hands[..size])
}
