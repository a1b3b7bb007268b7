// Where the player finds a beat again, chooses a passage and takes it away.
import icons { Icon }
import ../downloading
import ../rules/beat_number { BeatNumber, read_beat_number }
import ../rules/passage { End }
import ../rules/song { time_of_beats }
import ../studio
import ./wording { rough_time }

pub view PassagePanel() {
  <section class="passage" aria-label="The passage">
    <GoTo/>
    <div class="line">
      <h2>"The passage"</h2>
      for end in End.all { <EndField end={end}/> }
      <p class="extent" role="status">
        length = studio.passage.length()
        "{length.with_noun("beat")}, {rough_time(time_of_beats(length, studio.song.tempo))}"
      </p>
    </div>
    <Downloads/>
  </section>
}

view GoTo() {
  var typed = ""

  <form class="line" on.submit={studio.go_to_beat(read_beat_number(@typed))}>
    <h2 class="showing">"Beat {studio.beat_number.with_commas()}"</h2>
    <div class="field">
      <label>
        "Go to beat"
        <input inputmode="numeric" enterkeyhint="go" autocomplete="off" value={edit @typed}/>
      </label>
      <button>"Go"</button>
    </div>
    <p class="hint">"Beats count from the song's start, on through every loop."</p>
  </form>
}

// It waits for the whole number, since the "2" of "210" would pull the other end down with it.
view EndField(end: End) {
  <div class="field">
    <label>
      <span class="end-name">{end.label}</span>
      <input
        inputmode="numeric"
        autocomplete="off"
        value="{studio.passage.at(end)}"
        on.change={studio.move_end(end, read_beat_number(value))}
      />
    </label>
    <button
      aria-label="{end.label} this beat"
      on.click={studio.move_end(end, BeatNumber.of(studio.beat_number))}
    >
      "This beat"
    </button>
  </div>
}

view Downloads() {
  <div class="line">
    <h2>"Take it away"</h2>
    <div class="field">
      <button on.click={downloading.download_midi(studio.song, studio.passage)}>
        <Icon name={icons.file_music}/>"Download MIDI"
      </button>
      // It isn't disabled while it's busy, or it would lose the focus.
      <button
        aria-disabled={downloading.download_sound.running}
        on.click={downloading.download_sound(studio.song, studio.passage)}
      >
        <Icon name={icons.audio_lines}/>"Download sound"
      </button>
    </div>
    <p class="field working" role="status">
      if downloading.download_sound.running {
        <span class="spinner" aria-hidden="true"></span>"Making {downloading.sound_name}…"
      }
    </p>
  </div>
}
