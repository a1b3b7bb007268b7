// Where the player taps in a rhythm, corrects it, and has its chain built.
import icons
import ../marking
import ../rules/chain { Chain }
import ../rules/cycle { falls_silent, find_cycle }
import ../rules/group { max_people }
import ../rules/rhythm { max_steps, steps_in_bar }
import ../tapping
import ./icon_button { IconButton }

pub view RhythmPad() {
  <section class="panel rhythm" aria-label="Your rhythm">
    <h2>"Teach them a rhythm"</h2>
    <Pad/>
    <Steps/>
    <label class="ending">
      <input
        type="checkbox"
        role="switch"
        checked={tapping.draft.ending == :repeat}
        on.change={tapping.set_ending(if checked { :repeat } else { :wander })}
      />
      "Make them repeat it"
    </label>
    <p class="finding" role="status">
      if tapping.found is some(found) {
        {describe(found.chain)}
      } else if tapping.fits_only_once {
        "Repeating that takes more than the {max_people} people who fit. They can play it once."
      } else if not tapping.draft.steps.is_empty() {
        "That takes more than the {max_people} people who fit. Change or remove some steps."
      } else {
        "Tap at your own pace, press the steps, or try "
        <button class="link" on.click={tapping.enter_example()}>"Shave and a Haircut"</button>
        "."
      }
    </p>
    <button
      class.primary={tapping.found is not none}
      disabled={tapping.found is none}
      on.click={build_and_show()}
    >
      "Build the shortest chain"
    </button>
  </section>
}

// On a narrow screen, the stage is far above this panel.
fn build_and_show() {
  tapping.build()
  Window.scroll_into_view("stage")
}

// A tap is timed by its press, since a click only comes when the finger or key is lifted.
view Pad() {
  <button
    class="plain pad"
    aria-label="Tap"
    on.pointerdown={if event.button == 0 { tapping.tap(event.time_stamp) }}
    on.keydown={
      if event.key != " " and event.key != "Enter" { return }
      event.prevent_default()
      if not event.repeat { tapping.tap(event.time_stamp) }
    }
    // A screen reader may send a click with no press before it.
    on.click={if event.click_count == 0 { tapping.tap(event.time_stamp) }}
  >
    <strong>"Tap here"</strong>
    <small>
      if tapping.is_cut_short {
        "Only the first {max_steps} steps were kept."
      } else if tapping.draft.steps.is_empty() {
        "or on the T key"
      } else {
        "After a pause, tapping starts afresh."
      }
    </small>
  </button>
}

view Steps() {
  steps = tapping.draft.steps

  <div class="steps">
    for step in 0..max_steps {
      if step == steps_in_bar { <hr aria-label="The second bar"/> }
      <button
        class="plain step"
        class.entered={step < steps.size}
        class.current={marking.lit_step == step}
        aria-label="Step {step + 1}"
        aria-pressed={steps.get(step) == true}
        on.click={tapping.toggle_step(step)}
      >
        {step + 1}
      </button>
    }
  </div>
  <div class="step-count">
    <IconButton
      label="Remove the last step"
      icon={icons.minus}
      disabled={steps.is_empty()}
      on.click={tapping.remove_step()}
    />
    <span>{steps.size.with_noun("step", "steps")}</span>
    <IconButton
      label="Add a rest"
      icon={icons.plus}
      disabled={steps.size == max_steps}
      on.click={tapping.add_rest()}
    />
    <button class="ghost small clear" disabled={steps.is_empty()} on.click={tapping.clear()}>
      "Clear"
    </button>
  </div>
}

fn describe(chain: Chain) -> Text {
  people = chain.size.with_noun("person", "people")
  strings = chain.tied.count().with_noun("string", "strings")
  cycle = find_cycle(chain)
  sequel = if falls_silent(chain, cycle) {
    "ends in silence"
  } else {
    "loops every {cycle.length.with_noun("beat")}"
  }

  "That takes {people} and {strings}. Their chain {sequel}."
}
