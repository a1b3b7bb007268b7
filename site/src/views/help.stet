import widgets/dialog
import widgets/shortcuts
import ../keys

pub view Help(on.close) {
  <dialog.Dialog aria-label="How it works" on.close={on.close()}>
    <div class="stack">
      <h2 tabindex="-1" autofocus>"How it works"</h2>
      <p>
        <strong>"The chain. "</strong>
        "On every beat, each squeeze moves one person to the right. A string tugs while its "
        "person is squeezing, and the first person's lantern counts the tugs. If the count is "
        "odd, the lantern lights, and they squeeze on the next beat."
      </p>
      <p>
        <strong>"The band. "</strong>
        "An instrument watches the hands that you peg. It plays when any of them squeeze, just "
        "one, an odd number, all of them, or the last in the row. A bell adds up its lit pegs and "
        "counts that far up the scale, starting again when it runs out of notes."
      </p>
      <p>
        <strong>"The loop. "</strong>
        "Once a pattern of hands comes back, all that followed it comes back too. With the right "
        "strings, each extra person doubles the wait. The same trick, called a shift register, "
        "makes the codes of GPS satellites and the noise in old video games."
      </p>
      <p>
        <strong>"Your rhythm. "</strong>
        "Tap up to 16 steps, and the page finds the fewest people who can pass that rhythm to "
        "the last hand in the row. Building their chain sets the band to follow that hand."
      </p>
      <shortcuts.Sheet commands={keys.commands}/>
      <button class="primary" on.click={on.close()}>"Close"</button>
    </div>
  </dialog.Dialog>
}
