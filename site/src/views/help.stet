import widgets/dialog
import widgets/shortcuts
import ../keys

pub view Help(on.close) {
  <dialog.Dialog aria-label="How it works" on.close={on.close()}>
    <div class="stack">
      <h2 tabindex="-1" autofocus>"How it works"</h2>
      <p>
        <strong>"The chain. "</strong>
        "On every beat, each squeeze moves one person to the right. A string tugs while its "
        "person is squeezing, and the first person's lantern counts the tugs. If the count is "
        "odd, the lantern lights, and they squeeze on the next beat."
      </p>
      <p>
        <strong>"The band. "</strong>
        "An instrument watches the hands that you peg. It plays when any of them squeeze, just "
        "one, an odd number, all of them, or the last in the row. A bell adds up its lit pegs and "
        "counts that far up the scale, starting again when it runs out of notes."
      </p>
      <p>
        <strong>"The loop. "</strong>
        "Once a pattern of hands comes back, all that followed it comes back too. With the right "
        "strings, each extra person doubles the wait. The same trick, called a shift register, "
        "makes the codes of GPS satellites and the noise in old video games."
      </p>
      <p>
        <strong>"Your rhythm. "</strong>
        "Tap up to 32 steps, which is two bars, and the page finds the fewest people who can pass "
        "that rhythm to the last hand in the row. Building their chain sets the band to follow "
        "that hand. A rhythm of over one bar may need more than the 16 people who fit, above all "
        "if they have to repeat it, and then it can't be built."
      </p>
      <p>
        <strong>"Finding a passage. "</strong>
        "Beats count from 1 at the song's start, on through every loop. To go to one, type its "
        "number, up to 100,000, or press its column in the score, where the arrow keys and Enter "
        "work too. The passage runs From one beat To another, and is underlined in the score. "
        "Type each end, or set it to the beat that's showing. Changing the chain puts it back to "
        "the lead-in and one whole loop."
      </p>
      <p>
        <strong>"Taking it away. "</strong>
        "Download MIDI gives the passage's notes for a music program, with a track for each "
        "instrument and an eighth note for each beat. Download sound gives up to five minutes as "
        "a WAV file, and then four seconds for the notes to ring out. None of this changes your "
        "song."
      </p>
      <shortcuts.Sheet commands={keys.commands}/>
      <button class="primary" on.click={on.close()}>"Close"</button>
    </div>
  </dialog.Dialog>
}
