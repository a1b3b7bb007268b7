// Finds the shortest chain whose last person squeezes out a given rhythm.
//
// The rhythm's first steps decide who starts off squeezing, so only the strings have to be searched
// for. There are few enough ways to tie them to try them all, which also lets us choose among the
// chains that are equally short.
import json { Json }
import ./chain { Chain, later }
import ./group { Group, Headcount, group_count, max_people }

part rhythm_lemmas

// Each step is a hit or a rest.
pub type Rhythm = List<Bool> where 1 <= it.size <= max_steps

pub const steps_in_bar = 16
pub const max_steps = 2 * steps_in_bar

// After the rhythm, a chain may go wherever its strings lead, or it may have to start again.
pub type Ending = wander | repeat
Ending is Json

pub spec fn plays(chain: Chain, rhythm: [Bool], ending: Ending) -> Bool {
  (every beat in 0..rhythm.size {
    later(chain, beat).squeezing.has(chain.size - 1) == rhythm[beat]
  }) and (ending == :wander or later(chain, rhythm.size) == chain)
}

// Between chains of one size, a tied last person comes first, then having fewer strings, and then
// having them nearer the front. That leaves no ties, so these claims allow a rhythm just one chain.
spec fn is_tied_as_well(chain: Chain, other: Chain) -> Bool {
  keeps_going = chain.tied.has(chain.size - 1)
  if keeps_going != other.tied.has(other.size - 1) { return keeps_going }
  (strings, other_strings) = (chain.tied.bits.count_ones(), other.tied.bits.count_ones())
  if strings != other_strings { return strings < other_strings }
  chain.tied.bits <= other.tied.bits
}

// A rhythm never needs more people than it has steps, but a long one may need more than fit on the
// stage. It then has no chain.
pub fn shortest_chain(rhythm: Rhythm, ending: Ending) -> Chain? {
  claim if result is some(chain) { plays(chain, rhythm, ending) }
  claim if rhythm.size <= max_people { result is not none }
  claim every other: Chain {
    if plays(other, rhythm, ending) { result is some(chain) and other.size >= chain.size }
  }

  claim every other: Chain {
    if result is some(chain) and other.size == chain.size and plays(other, rhythm, ending) {
      is_tied_as_well(chain, other)
    }
  }

  claim terminates
  claim never panics

  for size in 1..=max_people {
    // Every smaller size has been ruled out, so the first chain that's found is the shortest.
    invariant size <= rhythm.size
    invariant every other: Chain {
      if plays(other, rhythm, ending) { other.size >= size }
    }

    if size == rhythm.size { return ring_of(rhythm) }
    if best_chain_of(size, rhythm, ending) is some(chain) { return chain }
  }

  none
}

fn best_chain_of(size: Headcount, rhythm: Rhythm, ending: Ending) -> Chain? {
  proved require size <= rhythm.size
  claim if result is some(chain) { chain.size == size and plays(chain, rhythm, ending) }
  claim every other: Chain {
    if other.size == size and plays(other, rhythm, ending) {
      result is some(chain) and is_tied_as_well(chain, other)
    }
  }

  squeezing = opening_hands(size, rhythm)
  var best: Chain? = none
  for strings in 0..group_count(size) {
    invariant if best is some(chain) { chain.tied.bits < strings }
    invariant every other: Chain {
      if other.size == size and other.squeezing == squeezing and other.tied.bits < strings {
        if plays(other, rhythm, ending) { best is some(chain) and is_tied_as_well(chain, other) }
      }
    }

    chain = Chain { size, squeezing, tied: Group { bits: u16(strings) } }
    if goes_astray(chain, rhythm) or not can_play(chain, rhythm, ending) { continue }
    if best is some(rival) and drawbacks(rival) <= drawbacks(chain) { continue }
    best = chain
  }

  prove every other: Chain {
    if other.size == size and plays(other, rhythm, ending) { other.squeezing == squeezing }
  } by {
    opening_is_forced(other, rhythm, squeezing)
  }

  best
}

// A chain whose last person is tied never falls silent, so that matters most. After that, one with
// fewer strings is easier to follow.
fn drawbacks(chain: Chain) -> (Bool, Int) {
  (not chain.tied.has(chain.last_person()), chain.tied.count())
}

// Each step after the opening begins with the first person, so most wrong strings show in a beat or
// two. Waiting for the mistake to reach the last person would hold up the music.
fn goes_astray(chain: Chain, rhythm: Rhythm) -> Bool {
  claim if result { not plays(chain, rhythm, :wander) }

  // Empty hands never play a hit, and a long run of rests would be slow to show that.
  if chain.squeezing.is_empty() {
    hit = rhythm.find(true) else return false
    proof stays_silent(chain, hit)
    return true
  }

  var now = chain
  for step in chain.size..rhythm.size {
    invariant now == later(chain, step - chain.size)

    now = now.next()
    proof first_squeeze_travels(chain, step - chain.size + 1, chain.size - 1)
    if now.squeezing.has(0) != rhythm[step] { return true }
  }

  false
}

fn can_play(chain: Chain, rhythm: Rhythm, ending: Ending) -> Bool {
  claim result == plays(chain, rhythm, ending)

  var now = chain
  for beat, is_hit in rhythm {
    invariant now == later(chain, beat)

    if now.squeezing.has(now.last_person()) != is_hit { return false }
    now = now.next()
  }

  ending == :wander or now == chain
}

// The last person holds the first step, the one before holds the second, and so on.
spec fn holds_opening(hands: Group, size: Headcount, rhythm: [Bool]) -> Bool {
  size <= rhythm.size
    and hands.fits(size)
    and every person in 0..size { hands.has(person) == rhythm[size - 1 - person] }
}

fn opening_hands(size: Headcount, rhythm: Rhythm) -> Group {
  proved require size <= rhythm.size
  claim holds_opening(result, size, rhythm)

  var hands = Group {}
  for person in 0..size {
    invariant every other in 0..max_people {
      hands.has(other) == (other < person and rhythm[size - 1 - other])
    }

    if rhythm[size - 1 - person] { hands = hands.toggled(person) }
  }

  hands.cut_to(size)
}

// One person for each step, who pass the rhythm round and round.
fn ring_of(rhythm: Rhythm) -> Chain {
  proved require rhythm.size <= max_people
  claim result.size == rhythm.size and plays(result, rhythm, :repeat)

  size = rhythm.size
  ring = Chain { size, squeezing: opening_hands(size, rhythm), tied: Group {}.toggled(size - 1) }
  proof ring_comes_round(ring)
  proof opening_is_played(ring)
  ring
}
