// Tests write a row of hands or a rhythm as a sketch such as "x..x", where an x is a squeeze.
import ./chain { Chain }
import ./group { Group }

pub fn marks(sketch: Str) -> List<Bool> { sketch.bytes.map(mark => mark == 'x') }

pub fn sketch_of(marks: [Bool]) -> Text {
  marks.map(is_on => if is_on { "x" } else { "." }).join("")
}

pub fn group_of(sketch: Str) -> Group {
  var group = Group {}
  for person, is_member in marks(sketch) {
    if is_member { group = group.toggled(person) }
  }

  group
}

pub fn chain_of(squeezing: Str, tied: Str) -> Chain {
  Chain(squeezing.size, group_of(squeezing), group_of(tied))
}

pub fn hands_of(chain: Chain) -> Text {
  sketch_of(List.filled_by(chain.size, person => chain.squeezing.has(person)))
}
