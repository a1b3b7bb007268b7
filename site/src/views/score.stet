// Writes out what the band plays, a page at a time.
import widgets/list_keys
import ../marking
import ../rules/band { Instrument, Note, notes_for }
import ../rules/beat_number { BeatNumber }
import ../studio

const page_size = 32

// How many columns a label needs on a phone.
const label_columns = 7

// Each instrument has a line, in pixels from the top, and a bell's higher notes climb above it.
table line_of(instrument: Instrument) -> Int {
  :chime     => 46
  :handbell  => 79
  :low_bell  => 98
  :woodblock => 110
  :shaker    => 120
  :bass_drum => 130
}

pub view Score() {
  live first = studio.playhead.beat.round_down(page_size)
  live beats = studio.start.after(studio.cycle.first_beat_like(@first)).beats(page_size)

  <section class="score" aria-label="The score">
    <svg
      height="140"
      role="img"
      aria-label="The notes of beats {@first + 1} to {@first + page_size}"
    >
      <rect
        class="cursor"
        x="{across(studio.playhead.beat % page_size)}%"
        width="{across(1)}%"
        height="100%"
      />
      if @first == 0 and marking.marked_count > 0 {
        <TappedPart step_count={marking.marked_count}/>
      }
      for instrument in Instrument.all {
        <line
          class="staff {instrument.name}"
          x2="100%"
          y1={line_of(instrument)}
          y2={line_of(instrument)}
        />
      }
      for column, chain in @beats key column {
        <svg
          class="column"
          x="{across(column)}%"
          width="{across(1)}%"
          data-beat={@first + column + 1}
        >
          <Barline beat={@first + column}/>
          for note in notes_for(studio.song.band, chain) key note.instrument {
            <Notehead note={note}/>
          }
        </svg>
      }
    </svg>
    <ColumnButtons first={@first}/>
  </section>
}

// These lie over the picture. They're one stop for Tab, and the arrows move among them.
view ColumnButtons(first: Size) {
  var tab_stop: Size = 0

  fn move_focus(key: KeyEvent) {
    move = list_keys.move_for(key.key, :row) else return
    column = list_keys.item_after(move, @tab_stop, page_size, :stop, _ => true) else return
    key.prevent_default()
    Window.focus("column-{column}")
  }

  <div class="buttons" role="toolbar" aria-label="The score's beats" on.keydown={move_focus(event)}>
    for column in 0..page_size {
      number = first + column + 1
      <button
        id="column-{column}"
        class="plain"
        class.chosen={studio.passage.has(number)}
        aria-label="Go to beat {number.with_commas()}"
        tabindex={if column == @tab_stop { 0 } else { -1 }}
        on.focus={@tab_stop = column}
        on.click={studio.go_to_beat(BeatNumber.of(number))}
      ></button>
    }
  </div>
}

fn across(columns: Int) -> F64 { 100.0 * F64(columns) / F64(page_size) }

view Notehead(note: Note) {
  <rect
    class="note {note.instrument.name}"
    x={if note.instrument.is_bell() { "8%" } else { "32%" }}
    width={if note.instrument.is_bell() { "84%" } else { "36%" }}
    y={line_of(note.instrument) - 3 * note.degree - 3}
    height="6"
    rx="3"
  />
}

view TappedPart(step_count: Int) {
  <rect class="tapped" width="{across(step_count)}%" height="100%"/>
  if step_count >= label_columns { <text class="yours" x="6" y="13">"Your rhythm"</text> }
  if page_size - step_count >= label_columns {
    <text class="yours" x="{across(step_count)}%" dx="6" y="13">"On its own"</text>
  }
}

// Marks the beats on which the loop starts.
view Barline(beat: Size) {
  if studio.cycle.position(beat) == 0 and studio.cycle.length > 1 {
    <line class="barline" y2="100%"/>
    // The label is left out where it would run into another.
    if studio.cycle.length >= 5 and (beat >= page_size or marking.marked_count == 0) {
      <text x="6" y="13">"Loop {(beat - studio.cycle.lead_in) / studio.cycle.length + 1}"</text>
    }
  }
}
