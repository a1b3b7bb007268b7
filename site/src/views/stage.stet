// The row of people, their strings, and the lantern that counts the tugs.
import icons
import ../editing
import ../rules/chain { Chain }
import ../rules/group { Headcount, Person, max_people }
import ../rules/song { time_of_beats }
import ../studio
import ./figure { Figure }
import ./icon_button { IconButton }

pub view Stage() {
  <section
    id="stage"
    class="stage"
    aria-label="The chain"
    style.--beat="{time_of_beats(1, studio.song.tempo).ms()}ms"
  >
    <div class="wings">
      <p class="forecast">{forecast(studio.chain)}</p>
      <div class="headcount">
        <IconButton
          label="Remove the last person"
          icon={icons.minus}
          disabled={studio.chain.size == 1}
          on.click={editing.add_people(-1)}
        />
        <span>{studio.chain.size.with_noun("person", "people")}</span>
        <IconButton
          label="Add a person"
          icon={icons.plus}
          disabled={studio.chain.size == max_people}
          on.click={editing.add_people(1)}
        />
      </div>
    </div>
    <div class="troupe">
      <Strings chain={studio.chain}/>
      <div class="places">
        for person in 0..studio.chain.size { <Place chain={studio.chain} person={person}/> }
      </div>
    </div>
    <p class="hint">
      "Press a number to tie or untie its string. Press a person to start or stop their squeeze."
    </p>
  </section>
}

fn forecast(chain: Chain) -> Text {
  tugs = chain.tugging().count().with_noun("string tugs", "strings tug")
  if chain.next().squeezing.has(0) {
    "{tugs}. That's odd,\nso person 1 squeezes next."
  } else {
    "{tugs}. That's even,\nso person 1 rests next."
  }
}

view Strings(chain: Chain) {
  <div class="rigging">
    <svg viewBox="0 0 {chain.size * 100} 100" preserveAspectRatio="none" aria-hidden="true">
      for person in chain.tied.members() {
        <path
          class="string"
          class.tugging={chain.tugging().has(person)}
          d={string_path(person, chain.size)}
        />
      }
    </svg>
    <span class="lantern" class.lit={chain.next().squeezing.has(0)} aria-hidden="true">
      {chain.tugging().count()}
    </span>
  </div>
}

// Each place is 100 wide. A longer string arches higher, so that no two of them cross.
fn string_path(person: Person, size: Headcount) -> Text {
  knot = person * 100 + 50
  arch = 45 - 70 * (person + 1) / size
  "M 0 50 C {knot / 3} {arch} {knot} {arch} {knot} 100"
}

view Place(chain: Chain, person: Person) {
  <div class="place">
    <button
      class="plain knot"
      class.tugging={chain.tugging().has(person)}
      aria-label="String from person {person + 1}"
      aria-pressed={chain.tied.has(person)}
      on.click={editing.toggle_string(person)}
    >
      {person + 1}
    </button>
    <button
      class="plain person"
      aria-label="Person {person + 1} squeezes"
      aria-pressed={chain.squeezing.has(person)}
      on.click={editing.toggle_squeeze(person)}
    >
      <Figure person={person} is_squeezing={chain.squeezing.has(person)}/>
      if chain.squeezing.has(person) {
        // A new key on each beat restarts the glow's slide from the neighbor.
        <span
          key={studio.playhead.beat}
          class="glow"
          class.arriving={studio.playhead.beat > 0}
        ></span>
      }
    </button>
  </div>
}
