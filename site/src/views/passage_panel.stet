// Where the player finds a beat again.
import ../rules/beat_number { read_beat_number }
import ../studio

pub view PassagePanel() {
  <section class="passage" aria-label="The passage">
    <GoTo/>
  </section>
}

view GoTo() {
  var typed = ""

  <form class="line" on.submit={studio.go_to(read_beat_number(@typed))}>
    <h2 class="showing">"Beat {studio.beat_number.with_commas()}"</h2>
    <div class="field">
      <label>
        "Go to beat"
        <input inputmode="numeric" enterkeyhint="go" autocomplete="off" value={edit @typed}/>
      </label>
      <button>"Go"</button>
    </div>
    <p class="hint">"Beats count from the song's start, on through every loop."</p>
  </form>
}
