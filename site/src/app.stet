import widgets/toasts
import widgets/tooltips
import ./keeping
import ./keys
import ./sound/speaker { Speaker, WebSpeaker }
import ./studio
import ./views/loop_report { LoopReport }
import ./views/passage_panel { PassagePanel }
import ./views/pegboard { Pegboard }
import ./views/rhythm_pad { RhythmPad }
import ./views/score { Score }
import ./views/stage { Stage }
import ./views/toolbar { Toolbar }
import ./views/transport { Transport }

with Speaker = WebSpeaker {}

// Saving replaces someone's work, so there's just one place that does it for the song, and one for
// the rhythm.
claim never uses Storage.set except [keeping.save_song, keeping.save_draft]

// No song is opened without saying whose it is.
claim never uses studio.set_song except [keeping.open_and_save, keeping.open_without_saving]

view Page() {
  <div class="page" on.keydown={keys.press(event)}>
    <header>
      <hgroup>
        <h1>"Pass the Squeeze Along"</h1>
        <p>"Long melodies from a few people and some string."</p>
      </hgroup>
      <Toolbar/>
    </header>
    <main>
      <div class="panel machine" style.--people={studio.chain.size}>
        <Transport/>
        <Stage/>
        <Pegboard/>
        <Score/>
        <PassagePanel/>
      </div>
      <div class="sidebar">
        <LoopReport/>
        <RhythmPad/>
      </div>
    </main>
    <tooltips.Tooltips/>
    <toasts.ToastList/>
  </div>
}
