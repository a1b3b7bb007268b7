// The buttons that act on the whole song, and Undo and Redo.
import icons { Icon }
import widgets/menus
import ../editing
import ../keeping
import ../rules/arranging { random_song }
import ../rules/tunes
import ../studio
import ../undoing
import ./help { Help }
import ./icon_button { IconButton }

pub view Toolbar() {
  var shows_help = false

  <div class="toolbar">
    <menus.Menu>
      view label() { <Icon name={icons.music}/> "Tunes" }
      for tune in tunes.all {
        <menus.MenuItem aria-label={tune.title} on.click={editing.record_and_play(tune.song)}>
          <span class="tune">{tune.title}<small class="hint">{tune.blurb}</small></span>
        </menus.MenuItem>
      }
    </menus.Menu>
    <button on.click={editing.record_and_play(random_song(Random.below(1_000_000_000)))}>
      <Icon name={icons.dices}/>"Surprise me"
    </button>
    <button aria-label="Copy link" on.click={keeping.copy_link(studio.song)}>
      <Icon name={icons.link}/><span class="wide-only">"Copy link"</span>
    </button>
    <IconButton
      label="Undo"
      icon={icons.undo_2}
      disabled={not undoing.can_undo}
      on.click={undoing.undo_change()}
    />
    <IconButton
      label="Redo"
      icon={icons.redo_2}
      disabled={not undoing.can_redo}
      on.click={undoing.redo_change()}
    />
    <IconButton
      label="How it works"
      icon={icons.circle_question_mark}
      on.click={@shows_help = true}
    />
  </div>
  if @shows_help { <Help on.close={@shows_help = false}/> }
}
