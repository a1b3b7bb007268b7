// Finds when a chain repeats itself.
import ./chain { Chain, later }
import ./group { group_count }

// A chain plays `lead_in` beats once, and then the same `length` beats for ever. It can only have a
// lead-in if the last person has no string.
pub data Cycle { lead_in: Size, length: Size } where length >= 1

// The hands come back at the end of the loop, and no two beats before that are alike.
pub spec fn is_true_repeat(chain: Chain, cycle: Cycle) -> Bool {
  end = cycle.lead_in + cycle.length
  later(chain, end) == later(chain, cycle.lead_in) and every second in 0..end {
    every first in 0..second { later(chain, first) != later(chain, second) }
  }
}

pub fn find_cycle(chain: Chain) -> Cycle {
  claim is_true_repeat(chain, result)
  claim terminates

  var first_seen: List<Size?> = List.filled(group_count(chain.size), none)
  var now = chain, beat: Size = 0
  loop {
    invariant now == later(chain, beat)
    invariant first_seen.size == group_count(chain.size)
    invariant every past in 0..beat { first_seen[later(chain, past).squeezing.bits] == past }
    invariant every hands in 0..first_seen.size {
      if first_seen[hands] is some(past) {
        past < beat and later(chain, past).squeezing.bits == hands
      }
    }

    decreases first_seen.count(seen => seen is none)

    if first_seen[now.squeezing.bits] is some(earlier) {
      return Cycle { lead_in: earlier, length: beat - earlier }
    }

    first_seen[now.squeezing.bits] = beat
    now = now.next()
    beat += 1
  }
}

// How far round the loop a beat is, counting from 0. It's none during the lead-in.
pub fn Cycle.position(self, beat: Size) -> Size? {
  if beat < @lead_in { none } else { (beat - @lead_in) % @length }
}
