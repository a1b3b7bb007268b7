// The controls that play the song.
import icons { Icon }
import ../editing
import ../rules/song { Scale, fastest_tempo, slowest_tempo }
import ../studio

pub view Transport() {
  <div class="transport">
    <button class="primary play" on.click={studio.toggle_playing()}>
      if studio.is_playing {
        <Icon name={icons.pause}/>"Pause"
      } else {
        <Icon name={icons.play}/>"Play"
      }
    </button>
    <button class="ghost" on.click={studio.step()}>
      <Icon name={icons.step_forward}/>"One beat"
    </button>
    <button class="ghost" on.click={studio.rewind()}><Icon name={icons.skip_back}/>"Rewind"</button>
    <span class="counter">"Beat {studio.beat_number.with_commas()}"</span>
    <div class="tempo">
      <input
        type="range"
        aria-label="Tempo"
        min={slowest_tempo}
        max={fastest_tempo}
        value={studio.song.tempo}
        on.input={editing.set_tempo(value)}
      />
      <span>"{studio.song.tempo} beats a minute"</span>
    </div>
    <select aria-label="Scale" value={studio.song.scale} on.change={editing.set_scale(value)}>
      for scale in Scale.all { <option value={scale.name}>"{scale.label} scale"</option> }
    </select>
  </div>
}
