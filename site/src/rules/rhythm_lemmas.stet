part of rhythm

proof fn squeeze_travels(chain: Chain, from: Int, beats: Int) {
  require from >= 0 and beats >= 0 and from + beats < chain.size
  claim later(chain, beats).squeezing.has(from + beats) == chain.squeezing.has(from)

  if beats > 0 { squeeze_travels(chain, from, beats - 1) }
}

// What the first person does on any beat goes down the row too.
proof fn first_squeeze_travels(chain: Chain, beat: Int, person: Int) {
  require beat >= 0 and 0 <= person < chain.size
  claim later(chain, beat + person).squeezing.has(person) == later(chain, beat).squeezing.has(0)

  if person > 0 { first_squeeze_travels(chain, beat, person - 1) }
}

proof fn stays_silent(chain: Chain, beats: Int) {
  require chain.squeezing.is_empty() and beats >= 0
  claim later(chain, beats).squeezing.is_empty()

  if beats > 0 { stays_silent(chain, beats - 1) }
}

// Whatever its strings are, a chain begins by playing the hands that it starts with, back to front.
proof fn opening_is_played(chain: Chain) {
  claim every beat in 0..chain.size {
    later(chain, beat).squeezing.has(chain.size - 1) == chain.squeezing.has(chain.size - 1 - beat)
  } by {
    squeeze_travels(chain, chain.size - 1 - beat, beat)
  }
}

// So no other starting hands need to be tried.
proof fn opening_is_forced(chain: Chain, rhythm: [Bool], hands: Group) {
  require plays(chain, rhythm, :wander) and holds_opening(hands, chain.size, rhythm)
  claim chain.squeezing == hands

  prove every person in 0..chain.size { chain.squeezing.has(person) == hands.has(person) } by {
    squeeze_travels(chain, person, chain.size - 1 - person)
  }
}

proof fn same_members_are_equal(one: Group, other: Group, size: Headcount) {
  require one.fits(size) and other.fits(size)
  require every person in 0..max_people {
    if person < size { one.has(person) == other.has(person) }
  }

  claim one == other
}

spec fn is_ring(chain: Chain) -> Bool { chain.tied == Group {}.toggled(chain.size - 1) }

proof fn ring_feeds_back(ring: Chain) {
  require is_ring(ring)
  claim ring.next().squeezing.has(0) == ring.squeezing.has(ring.size - 1)
}

proof fn ring_turns(ring: Chain, person: Int, beats: Int) {
  require is_ring(ring) and 0 <= person < beats <= ring.size
  claim later(ring, beats).squeezing.has(person) == ring.squeezing.has(person + ring.size - beats)

  if person > 0 {
    ring_turns(ring, person - 1, beats - 1)
  } else {
    ring_feeds_back(later(ring, beats - 1))
    squeeze_travels(ring, ring.size - beats, beats - 1)
  }
}

proof fn ring_comes_round(ring: Chain) {
  require is_ring(ring)
  claim later(ring, ring.size) == ring

  turned = later(ring, ring.size)
  prove every person in 0..ring.size {
    turned.squeezing.has(person) == ring.squeezing.has(person)
  } by {
    ring_turns(ring, person, ring.size)
  }

  same_members_are_equal(turned.squeezing, ring.squeezing, ring.size)
}
