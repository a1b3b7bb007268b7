// Which of the player's rhythms the score marks, and which step the pad lights.
import ./rules/chain { Chain }
import ./rules/draft { Steps }
import ./studio
import ./tapping

// A rhythm, and the chain that Build gives for it.
data Build { chain: Chain, steps: Steps }

// Undo leaves this alone, and a reload forgets it.
var last_build: Build? = none

live pad_build =
  tapping.found.map(found => Build { chain: found.chain, steps: tapping.draft.steps })

// Either rhythm is marked while the stage has its chain, however that got there. It can be both,
// since a rhythm that's made shorter or longer may keep its chain.
live marked = [@pad_build, @last_build].filter_map(build => steps_if_on_stage(build, studio.start))

// How many of the song's first beats are marked.
pub live marked_count = @marked.map(steps => steps.size).max() else 0

// The pad follows the beat if it has the steps of a marked rhythm, but only the first time round.
live lit_count = if @marked.has(tapping.draft.steps) { tapping.draft.steps.size } else { 0 }

pub live lit_step: Int? = if studio.playhead.beat < @lit_count {
  studio.playhead.beat
} else {
  none
}

pub fn note_build(chain: Chain, steps: Steps) { @last_build = Build { chain, steps } }

fn steps_if_on_stage(build: Build?, on_stage: Chain) -> Steps? {
  if build is some(it) and it.chain == on_stage { it.steps } else { none }
}
