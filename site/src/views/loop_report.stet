// Says how long the chain takes to repeat.
import icons { Icon }
import ../editing
import ../rules/chain { Chain }
import ../rules/cycle { Cycle, falls_silent, longest_length }
import ../rules/song { time_of_beats }
import ../studio
import ./wheel { Wheel, most_threads }
import ./wording { rough_time }

pub view LoopReport() {
  cycle = studio.cycle
  number = cycle.length.with_commas()
  noun = cycle.length.with_noun("beat")[number.size..]

  <section class="panel report" aria-label="The loop">
    <div class="figures">
      <h2>"Repeats every"</h2>
      <p class="length"><strong>{number}</strong>{noun}</p>
      <p class="time">{rough_time(time_of_beats(cycle.length, studio.song.tempo))}</p>
      <p class="progress hint">{progress(cycle, studio.playhead.beat)}</p>
    </div>
    <Wheel start={studio.start} cycle={cycle} now={studio.chain}/>
    <p class="hint">
      "The thread joins each pattern of hands to the next"
      if cycle.lead_in + cycle.length > most_threads {
        ", for the first {most_threads.with_noun("beat")}."
      } else {
        ", until one comes round again."
      }
    </p>
    <p class="verdict" role="status">{verdict(studio.start, cycle)}</p>
    <button on.click={editing.tie_longest_loop()}>
      <Icon name={icons.infinity}/>"Tie the longest loop"
    </button>
  </section>
}

fn progress(cycle: Cycle, beat: Size) -> Text {
  position = cycle.position(beat) else return "Lead-in {beat + 1} of {cycle.lead_in}"
  "On beat {(position + 1).with_commas()}"
}

fn verdict(chain: Chain, cycle: Cycle) -> Text {
  if chain.squeezing.is_empty() {
    return "Nobody is squeezing. Press a person to start a squeeze."
  }

  lead_in = cycle.lead_in.with_noun("beat")
  if falls_silent(chain, cycle) {
    return "The squeezes run out after {lead_in}. A string from the last person keeps them going."
  }

  if cycle.lead_in > 0 {
    return "The loop begins after a lead-in of {lead_in}, which never comes back."
  }

  people = chain.size.with_noun("person", "people")
  longest = longest_length(chain.size)
  if cycle.length == longest { return "That's the longest loop that {people} can make." }
  "With other strings, {people} can go {longest.with_noun("beat")} without repeating."
}
