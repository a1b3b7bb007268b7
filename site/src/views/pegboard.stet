// A row for each instrument, with a peg under each person whom it could watch.
import icons { Icon }
import ../editing
import ../rules/band { Instrument, Part, Trigger }
import ../rules/group { Person }
import ../studio

pub view Pegboard() {
  <section class="pegboard" aria-label="The band">
    <header>
      <h2>"The band" <small class="hint">"plays on"</small></h2>
      <p class="hint">
        "Peg the hands that each one watches. A bell adds up its lit pegs to pick a note."
      </p>
    </header>
    for instrument in Instrument.all {
      <Player instrument={instrument} part={studio.song.band[Int(instrument)]}/>
    }
  </section>
}

view Player(instrument: Instrument, part: Part) {
  is_sounding = studio.notes.any(note => note.instrument == instrument)

  <div
    class="player {instrument.name}"
    class.sounding={is_sounding}
    class.silenced={part.is_muted}
    role="group"
    aria-label={instrument.label}
  >
    <div class="controls">
      <button
        class="plain name"
        aria-label="Mute {instrument.label}"
        data-tip={if part.is_muted { "Unmute" } else { "Mute" }}
        aria-pressed={part.is_muted}
        on.click={editing.toggle_muted(instrument)}
      >
        <Icon
          name={
            if part.is_muted {
              icons.volume_x
            } else if instrument.is_bell() {
              icons.bell
            } else {
              icons.drum
            }
          }
        />
        {instrument.label}
      </button>
      <select
        aria-label="{instrument.label} plays on"
        data-tip="Which of its hands have to squeeze"
        value={part.trigger}
        on.change={editing.set_trigger(instrument, value)}
      >
        for trigger in Trigger.all { <option value={trigger.name}>{trigger.label}</option> }
      </select>
    </div>
    <div class="places">
      for person in 0..studio.chain.size {
        <Peg instrument={instrument} part={part} person={person}/>
      }
    </div>
  </div>
}

view Peg(instrument: Instrument, part: Part, person: Person) {
  is_watched = part.watched.has(person)

  <button
    class="plain peg"
    class.lit={is_watched and studio.chain.squeezing.has(person)}
    aria-label="{instrument.label} watches person {person + 1}"
    aria-pressed={is_watched}
    on.click={editing.toggle_watched(instrument, person)}
  >
    <span>
      if is_watched and instrument.is_bell() { {part.number_of(person)} }
    </span>
  </button>
}
