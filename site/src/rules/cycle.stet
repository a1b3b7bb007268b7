// Finds when a chain repeats itself.
import ./chain { Chain, later }
import ./group { Group, Headcount, group_count }

part cycle_lemmas

// A chain plays `lead_in` beats once, and then the same `length` beats for ever. It can only have a
// lead-in if the last person has no string.
pub data Cycle { lead_in: Size, length: Size } where length >= 1

// The hands come back at the end of the loop, and no two beats before that are alike.
pub spec fn is_true_repeat(chain: Chain, cycle: Cycle) -> Bool {
  end = cycle.lead_in + cycle.length
  later(chain, end) == later(chain, cycle.lead_in) and every second in 0..end {
    every first in 0..second { later(chain, first) != later(chain, second) }
  }
}

pub fn find_cycle(chain: Chain) -> Cycle {
  claim is_true_repeat(chain, result)
  claim result.length <= longest_length(chain.size)
  claim result.lead_in + result.length <= group_count(chain.size)
  claim terminates
  claim never panics

  var first_seen: List<Size?> = List.filled(group_count(chain.size), none)
  var now = chain, beat: Size = 0
  loop {
    invariant now == later(chain, beat)
    invariant first_seen.size == group_count(chain.size)
    invariant every past in 0..beat { first_seen[later(chain, past).squeezing.bits] == past }
    invariant every hands in 0..first_seen.size {
      if first_seen[hands] is some(past) {
        past < beat and later(chain, past).squeezing.bits == hands
      }
    }

    invariant beat + first_seen.count(seen => seen is none) == first_seen.size
    decreases first_seen.count(seen => seen is none)

    if first_seen[now.squeezing.bits] is some(earlier) {
      // Empty hands stay empty, so they're in no loop that's longer than a beat.
      prove if first_seen[0] is some(past) { later(chain, past + 1) == later(chain, past) }
      return Cycle { lead_in: earlier, length: beat - earlier }
    }

    first_seen[now.squeezing.bits] = beat
    now = now.next()
    beat += 1
  }
}

// However long someone listens, the hands come back after just the reported number of beats, and
// never sooner.
pub proof fn repeats_for_ever(chain: Chain, cycle: Cycle, beat: Int) {
  require is_true_repeat(chain, cycle) and beat >= cycle.lead_in
  claim later(chain, beat + cycle.length) == later(chain, beat)
  claim every gap in 1..cycle.length { later(chain, beat + gap) != later(chain, beat) }

  prove every gap in 1..cycle.length { later(chain, beat + gap) != later(chain, beat) } by {
    never_sooner(chain, cycle, beat, gap)
  }
}

// How far round the loop a beat is, counting from 0. It's none during the lead-in.
pub fn Cycle.position(self, beat: Size) -> Size? {
  claim (result is none) == (beat < @lead_in)

  if beat < @lead_in { none } else { (beat - @lead_in) % @length }
}

// The earliest beat that has the same hands as this one.
pub fn Cycle.first_beat_like(self, beat: Size) -> Size {
  if @position(beat) is some(position) { @lead_in + position } else { beat }
}

// The score skips to a late page by way of that beat, and the report counts its place from it.
pub proof fn first_beat_is_alike(chain: Chain, cycle: Cycle, beat: Size) {
  require is_true_repeat(chain, cycle)
  claim later(chain, cycle.first_beat_like(beat)) == later(chain, beat)
  claim cycle.first_beat_like(beat) < cycle.lead_in + cycle.length
  decreases beat

  if beat >= cycle.lead_in + cycle.length { first_beat_is_alike(chain, cycle, beat - cycle.length) }
}

// A loop that has a squeeze in it can go through every pattern of hands but the empty one.
pub fn longest_length(size: Headcount) -> Int { group_count(size) - 1 }

// Reties the strings to make the longest loop. There are usually many ways, and `luck` picks one.
// If nobody is squeezing, the first person starts.
pub fn with_longest_loop(chain: Chain, luck: Size) -> Chain {
  claim result.size == chain.size and find_cycle(result).length == longest_length(chain.size)
  claim result.squeezing == chain.squeezing or chain.squeezing.is_empty()

  size = chain.size
  squeezing = if chain.squeezing.is_empty() { Group.of([0]) } else { chain.squeezing }
  for attempt in 0..group_count(size) {
    last_string = Group.of([chain.last_person()])
    tied = Group { bits: u16.wrap(luck + attempt) | last_string.bits }
    retied = Chain(size, squeezing, tied)
    if find_cycle(retied).length == longest_length(size) { return retied }
  }

  panic("a row of any size has a longest loop, as every degree has a primitive polynomial")
}

// Whether the last squeeze will drop off the end, and leave nobody squeezing.
pub fn falls_silent(chain: Chain, cycle: Cycle) -> Bool {
  claim if is_true_repeat(chain, cycle) {
    every beat: Int {
      if beat >= cycle.lead_in { later(chain, beat).squeezing.is_empty() == result }
    }
  }

  prove every beat: Int {
    if is_true_repeat(chain, cycle) and beat >= cycle.lead_in {
      later(chain, beat).squeezing.is_empty() == later(chain, cycle.lead_in).squeezing.is_empty()
    }
  } by {
    silent_throughout_or_never(chain, cycle, beat)
  }

  chain.after(cycle.lead_in).squeezing.is_empty()
}
