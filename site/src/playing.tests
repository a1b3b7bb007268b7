// Helpers that use the page as a player would.
import test_tabs { BrowserTab, wait }
import ./rules/sketches { marks }

// A lead-in of 2 and a loop of 2, with only the woodblock, which plays on beats 1, 4, 6 and so on.
pub const lead_in_link = "/?song=4.9.2.0.240-0.0.0-0.0.0-0.0.0-8.0.0-0.0.0-0.0.0"

// A son clave and then a rumba clave.
pub const two_claves = "x..x..x...x.x...x..x...x..x.x..."

// Taps a rhythm such as "x..x" on the pad, at 240 beats a minute.
pub fn tap_out(tab: BrowserTab, sketch: Str) {
  for is_hit in marks(sketch) {
    if is_hit { tab.click("Tap") }
    wait(250ms)
  }
}

// Taps on the pad at each of these times, which count from the first.
pub fn tap_at(tab: BrowserTab, times_ms: [Int]) {
  for at, time in times_ms {
    if at > 0 { wait(Duration.from_ms(time - times_ms[at - 1])) }
    tab.click("Tap")
  }
}

// Enters a rhythm by hand, on an empty pad.
pub fn enter(tab: BrowserTab, sketch: Str) {
  for step, is_hit in marks(sketch) {
    tab.click(if is_hit { "Step {step + 1}" } else { "Add a rest" })
  }
}

pub fn pick(tab: BrowserTab, tune: Str) {
  for button in ["Tunes", tune] { tab.click(button) }
}

// Types in a field for a beat, and presses Enter.
pub fn submit(tab: BrowserTab, field: Str, typed: Str) {
  tab.type(field, typed)
  tab.press_in(field, "enter")
}

pub fn go_to(tab: BrowserTab, beat: Int) { submit(tab, "Go to beat", "{beat}") }

pub fn choose(tab: BrowserTab, from: Int, to: Int) {
  submit(tab, "From", "{from}")
  submit(tab, "To", "{to}")
}

// The pad doesn't show its tempo, but a build takes it.
pub fn built_tempo(tab: BrowserTab) -> Text {
  tab.click("Build the shortest chain")
  tab.value("Tempo")
}
