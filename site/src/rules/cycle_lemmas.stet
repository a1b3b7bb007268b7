part of cycle

// Once the hands have come back after some gap, they go on doing so.
proof fn stays_alike(chain: Chain, from: Int, gap: Int, beat: Int) {
  require 0 <= from <= beat and gap >= 0 and later(chain, from + gap) == later(chain, from)
  claim later(chain, beat + gap) == later(chain, beat)

  if beat > from { stays_alike(chain, from, gap, beat - 1) }
}

// A shorter repeat anywhere would show up in the first time round the loop.
proof fn never_sooner(chain: Chain, cycle: Cycle, beat: Int, gap: Int) {
  require is_true_repeat(chain, cycle) and beat >= cycle.lead_in and 0 < gap < cycle.length
  claim later(chain, beat + gap) != later(chain, beat)
  decreases beat

  Cycle { lead_in, length } = cycle
  end = lead_in + length
  if beat >= end {
    never_sooner(chain, cycle, beat - length, gap)
    stays_alike(chain, lead_in, length, beat - length)
    stays_alike(chain, lead_in, length, beat - length + gap)
  } else if later(chain, beat + gap) == later(chain, beat) {
    stays_alike(chain, beat, gap, end)
    stays_alike(chain, lead_in, length, lead_in + gap)
  }
}
