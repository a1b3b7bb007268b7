part of cycle

// Once the hands have come back after some gap, they go on doing so.
proof fn stays_alike(chain: Chain, from: Int, gap: Int, beat: Int) {
  require 0 <= from <= beat and gap >= 0 and later(chain, from + gap) == later(chain, from)
  claim later(chain, beat + gap) == later(chain, beat)

  if beat > from { stays_alike(chain, from, gap, beat - 1) }
}

// A shorter repeat anywhere would show up in the first time round the loop.
proof fn never_sooner(chain: Chain, cycle: Cycle, beat: Int, gap: Int) {
  require is_true_repeat(chain, cycle) and beat >= cycle.lead_in and 0 < gap < cycle.length
  claim later(chain, beat + gap) != later(chain, beat)
  decreases beat

  Cycle { lead_in, length } = cycle
  end = lead_in + length
  if beat >= end {
    never_sooner(chain, cycle, beat - length, gap)
    stays_alike(chain, lead_in, length, beat - length)
    stays_alike(chain, lead_in, length, beat - length + gap)
  } else if later(chain, beat + gap) == later(chain, beat) {
    stays_alike(chain, beat, gap, end)
    stays_alike(chain, lead_in, length, lead_in + gap)
  }
}

// Empty hands repeat after one beat, so a loop that has them has nothing else.
proof fn silent_throughout_or_never(chain: Chain, cycle: Cycle, beat: Int) {
  require is_true_repeat(chain, cycle) and beat >= cycle.lead_in
  claim later(chain, beat).squeezing.is_empty() == later(chain, cycle.lead_in).squeezing.is_empty()

  if beat > cycle.lead_in {
    silent_throughout_or_never(chain, cycle, beat - 1)
    stays_alike(chain, cycle.lead_in, cycle.length, beat - 1)
    if cycle.length > 1 { never_sooner(chain, cycle, beat, 1) }
  }
}
